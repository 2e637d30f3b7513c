import ../testing/forms { mother_with_a_limit }
import ../testing/plans { finished_plan, person, share, signed_by, three_families }
import ./example { example_form }
import ./gap_words { gap_title }
import ./plan { SharePercent }

fn two_gaps(first: SharePercent, second: SharePercent) -> Plan {
  Plan { shares: [share(person("Ann"), first, :down), share(person("Bob"), second, :backups)] }
}

test "every gap has to be accepted, as it now stands" {
  plan = two_gaps(10, 90)
  expect signed_by("Zed", plan, gaps_in(plan)).designation.plan == plan
  expect signed_by("Zed", plan, gaps_in(plan)[..1]) fails Refusal.gap_not_accepted
  expect signed_by("Zed", two_gaps(20, 80), gaps_in(plan)) fails Refusal.gap_not_accepted
}

test "the signer needs a name that nobody on the form has" {
  expect signed_by("Zed", three_families(), []).accepted.is_empty()
  expect signed_by(each("  ", "\u{200b}"), three_families(), []) fails Refusal.no_name
  expect signed_by(each("ann", "Fay", " HAL"), three_families(), []) fails Refusal.signer_is_named
}

test "a period left off their name doesn't let the signer be a backup" {
  plan = Plan { shares: [share(person("Ann"), 100, :backups, backups: [person("Zed Lee Jr.")])] }
  expect signed_by("Zed Lee Jr", plan, []) fails Refusal.signer_is_named
}

test "a kept copy gives the signature back, but not once its acceptances have been taken out" {
  plan = finished_plan(example_form())
  signature = signed_by("Zed", plan, gaps_in(plan))
  kept = signature.copy_to_keep(example_form())
  expect kept.signature() == signature
  expect SignedCopy { ..kept, accepted: [] }.signature() is none
}

test "a share and its excess are accepted separately, and are kept so" {
  var form = mother_with_a_limit(bos_limit: "1")
  form.change_terms(form.entries[0].id, (edit terms) => terms.lapse = :backups)
  plan = finished_plan(form)
  gaps = gaps_in(plan)
  expect gaps.map(gap => gap_title(gap))
    == ["Mae Lee's share", "Mae Lee's excess", "Bo Lee's excess"]
  for unticked in gaps {
    expect signed_by(
      "Zed",
      plan,
      gaps.filter(gap => gap != unticked),
    ) fails Refusal.gap_not_accepted
  }

  signature = signed_by("Zed", plan, gaps)
  kept = signature.copy_to_keep(form)
  expect kept.signature() == signature
  expect SignedCopy { ..kept, accepted: [] }.signature() is none
  expect SignedCopy { ..kept, accepted_excesses: [] }.signature() is none
}
