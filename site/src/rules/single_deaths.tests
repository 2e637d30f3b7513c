import ../testing/drawn { drawn_plan }
import ../testing/forms { mother_with_a_limit }
import ../testing/listener { hear }
import ../testing/plans { finished_plan, ids_of, person, share, three_families }
import ./consequences { explain }
import ./gap_words { gap_warning }
import ./gaps { gaps_in }
import ./prose { series }

test "every person's death is tried, and only a beneficiary's changes anything" {
  deaths = single_deaths(three_families(), 1000)
  expect deaths.size == 9 and not deaths.any(death => death.leaves_gap)
  expect deaths.filter(death => death.sentences.size > 0).map(death => death.name)
    == ["Ann", "Bob", "Cat"]
}

test "each single death is reported, and one that strands money has a warning of how much" (
  seed: u32,
) {
  plan = drawn_plan(seed, has_contingents: each(false, true))
  var warnings = List<Text>()

  // With a sample of $100, a dollar is one percent.
  for death in single_deaths(plan, 100) {
    payout = pay_out(plan, 100, ids_of([death.name]))
    expect death.sentences == explain(plan, payout) and death.unassigned == payout.unassigned()
    expect death.leaves_gap == (death.unassigned > 0)
    if not death.leaves_gap { continue }
    why = series(hear(death.sentences[0]).phrases)
    warnings.push(
      "If {death.name} dies first, {death.unassigned.text().without_trailing_zeros()}% of the payment has no recipient, because {why}."
    )
  }

  expect gaps_in(plan).map(gap => gap_warning(plan, gap)) == warnings
}

test "an excess isn't put down to a death that doesn't change it" {
  deaths = single_deaths(finished_plan(mother_with_a_limit()), 500_000)
  expect deaths.filter(death => death.sentences.is_empty()).map(death => death.name)
    == ["Sam Lee", "Cy Lee", "Di Lee"]

  plan = Plan {
    shares: [
      share(person("Ann"), 25, :down, limit: 10),
      share(person("Ben"), 25, :down, limit: 20),
      share(person("Cy"), 50, :down),
    ],
  }

  subjects =
    single_deaths(plan, 100).map(death => death.sentences.map(it => "{it.cut(' ').0}").join(" "))
  expect subjects == ["Ann's Ann's", "Ben's Ben's", "Ann's Ben's Cy's"]
}

test "a single death that strands an excess is marked, and is the death in a gap" (seed: u32) {
  plan = drawn_plan(seed, has_contingents: each(false, true), has_limits: true)
  for death in single_deaths(plan, 100) {
    expect death.sentences.sum(sentence => hear(sentence).stranded()) == death.unassigned
    expect death.leaves_gap == (death.unassigned > 0)
    if death.leaves_gap { expect gaps_in(plan).any(gap => gap.death_of.id == death.id) }
  }
}
