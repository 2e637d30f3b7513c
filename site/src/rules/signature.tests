import ../testing/forms { mother_with_a_limit }
import ../testing/plans { finished_plan, person, share, three_families }
import ./example { example_form }
import ./plan { SharePercent }

fn signed(plan: Plan, name: Str, accepted: [Gap]) -> Signature {
  day = time.Date.of(2027, 1, 8) else panic("that's a date")
  sign(Designation { plan, sample: 100, signer: Signer { name } }, accepted, day)
}

fn two_gaps(first: SharePercent, second: SharePercent) -> Plan {
  Plan { shares: [share(person("Ann"), first, :down), share(person("Bob"), second, :backups)] }
}

test "every gap has to be accepted, as it now stands" {
  plan = two_gaps(10, 90)
  expect signed(plan, "Zed", gaps_in(plan)).designation.plan == plan
  expect signed(plan, "Zed", gaps_in(plan)[..1]) fails Refusal.gap_not_accepted
  expect signed(two_gaps(20, 80), "Zed", gaps_in(plan)) fails Refusal.gap_not_accepted
}

test "the signer needs a name that nobody on the form has" {
  expect signed(three_families(), "Zed", []).accepted.is_empty()
  expect signed(three_families(), each("  ", "\u{200b}"), []) fails Refusal.no_name
  expect signed(three_families(), each("ann", "Fay", " HAL"), []) fails Refusal.signer_is_named
}

test "a period left off their name doesn't let the signer be a backup" {
  plan = Plan { shares: [share(person("Ann"), 100, :backups, backups: [person("Zed Lee Jr.")])] }
  expect signed(plan, "Zed Lee Jr", []) fails Refusal.signer_is_named
}

test "a kept copy gives the signature back, but not once its acceptances have been taken out" {
  plan = finished_plan(example_form())
  signature = signed(plan, "Zed", gaps_in(plan))
  kept = signature.copy_to_keep(example_form())
  expect kept.signature() == signature
  expect SignedCopy { ..kept, accepted: [] }.signature() is none
}

test "a share and its excess are accepted separately, and are kept so" {
  var form = mother_with_a_limit(bos_limit: "1")
  form.change_terms(form.entries[0].id, (edit terms) => terms.lapse = :backups)
  plan = finished_plan(form)
  gaps = gaps_in(plan)
  expect gaps.map(gap => gap.title()) == ["Mae Lee's share", "Mae Lee's excess", "Bo Lee's excess"]
  for unticked in gaps {
    expect signed(plan, "Zed", gaps.filter(gap => gap != unticked)) fails Refusal.gap_not_accepted
  }

  signature = signed(plan, "Zed", gaps)
  kept = signature.copy_to_keep(form)
  expect kept.signature() == signature
  expect SignedCopy { ..kept, accepted: [] }.signature() is none
  expect SignedCopy { ..kept, accepted_excesses: [] }.signature() is none
}
