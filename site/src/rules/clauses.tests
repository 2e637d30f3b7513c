import ../testing/drawn { all_deaths, drawn_plan }
import ../testing/forms { mother_with_a_limit }
import ../testing/instructions { Section }
import ../testing/insurer { Insurer, estate }
import ../testing/plans {
  contingent, finished_plan, ids_of, paid_under, person, share, three_families,
}
import ./plan { Lapse }
import ./statement { Statement }

test "each choice has its clause, which names everyone who could take" {
  plan = three_families()
  expect plan.shares.map(it => lapse_clause(plan, it)) == [
    "If Ann dies before me, this share passes down to their children Dee and Eli, in equal parts. "
      + "If Dee also dies before me, that part passes down to their children Fay and Gus, in equal parts. "
      + "If nobody is living to take any of this share that way, it goes to Hal.",
    "If Bob dies before me, this share passes across to whichever of Ann and Cat survive me, "
      + "in proportion to their own shares. This share has no backup.",
    "If Cat dies before me, this share goes to whichever of Hal and Eli survive me, in equal parts.",
  ]
}

test "the backup's sentence can't be read as giving them one child's part" {
  plan = three_families()
  expect paid_under(plan, ["Ann", "Dee", "Fay", "Gus"], sample: 100)
    == "Eli 50.00, Bob 30.00, Cat 20.00"
  expect lapse_clause(plan, plan.shares[0])
    .ends_with("If nobody is living to take any of this share that way, it goes to Hal.")
}

test "a choice that leads to nobody isn't written as if it did" (lapse: Lapse) {
  alone = share(person("Ann"), 100, lapse)
  expect lapse_clause(Plan { shares: [alone] }, alone)
    == "If Ann dies before me, this share has no recipient."
  backed = share(person("Ann"), 100, lapse, backups: [person("Hal Jr.")])
  expect lapse_clause(Plan { shares: [backed] }, backed)
    == "If Ann dies before me, this share goes to Hal Jr."
}

test "every clause ends with the contingents, after its own choice and backups" {
  plan = Plan { ..three_families(), contingents: [contingent(person("Zoe"), 100, :across)] }
  failing_that = "If nobody is living to take any of this share that way"
  ending = "it goes to the contingent beneficiaries."
  written = plan.shares.map(it => lapse_clause(plan, it))
  expect written[0].ends_with("{failing_that}, it goes to Hal. {failing_that} either, {ending}")
  expect written[1].ends_with("in proportion to their own shares. {failing_that}, {ending}")
  expect written[2].ends_with("Hal and Eli survive me, in equal parts. {failing_that}, {ending}")
  expect not general_clauses(plan).any(clause => clause.contains("no recipient"))
}

test "a share isn't said to go to a contingent who has to have died for it to lapse" {
  wendy = share(person("Wendy"), 100, :down)
  plan = Plan { shares: [wendy], contingents: [contingent(person("Wendy"), 100, :across)] }
  expect lapse_clause(plan, wendy) == "If Wendy dies before me, this share has no recipient."
}

test "a limit's clause says where the excess goes, and where it goes after that" {
  plan = finished_plan(mother_with_a_limit(contingent: "Zoe"))
  expect plan.shares.filter_map(it => excess_clause(plan, it)) == [
    "If this share is worth more than $50,000.00, it is cut down to that, whether or not Mae Lee survives me. "
      + "The excess goes to whichever of Al Lee and Bo Lee survive me, in proportion to their percentages. "
      + "If nobody is living to take the excess that way, it goes to the contingent beneficiaries.",
  ]

  // Al and Bo are named under Mae's share, but don't keep what's left of it from Zoe.
  expect paid_under(plan, ["Mae Lee", "Sam Lee"])
    == "Al Lee 281250.00, Bo Lee 168750.00, Zoe 50000.00"
  expect contingents_opening(plan).contains("only if nobody who could take it under its clause")
}

test "a form with no limits never mentions them" (seed: u32) {
  plan = drawn_plan(seed, has_contingents: each(false, true))
  for words in general_clauses(plan) + [contingents_opening(plan)] {
    expect not words.contains("limit") and not words.contains("excess")
  }
}

test "an insurer who reads only the clauses pays what the rows show, whoever has died" (seed: u32) {
  set_time_limit(120s)
  plan = drawn_plan(seed, has_contingents: each(false, true), has_limits: each(false, true))
  shares = Section {
    gifts: plan.shares.map(gift_clause),
    lapses: plan.shares.map(it => lapse_clause(plan, it)),
    general: general_clauses(plan).join(" "),
    excesses: plan.shares.filter_map(it => excess_clause(plan, it)),
  }

  contingents = Section {
    opening: contingents_opening(plan),
    gifts: plan.contingents.map(contingent_gift_clause),
    lapses: plan.contingents.map(contingent_lapse_clause),
    general: contingent_general_clauses(plan).join(" "),
  }

  insurer = Insurer(shares, contingents)
  for dead in all_deaths() {
    statement = Statement(plan, 1_000_000.03, ids_of(dead))
    sample = statement.payout.sample
    for row in statement.rows {
      expect insurer.would_pay(row.member.name, row.amount, sample, dead)
    }

    expect insurer.would_pay(estate, statement.unassigned, sample, dead)
  }
}

test "the drawn forms have every kind of clause, and families deeper than a card" {
  plans = List.filled_by(100, seed => drawn_plan(u32(seed)))
  written = plans.flat_map(plan => plan.shares.map(it => lapse_clause(plan, it)))
  for words in [
    "their child ",
    "their children",
    "also dies",
    "across to whichever",
    "it goes to",
    "share goes to whichever",
    "no backup",
    "no recipient",
  ] {
    expect written.any(clause => clause.contains(words))
  }

  expect plans.any(
    plan => plan.shares.any(it => it.lapse == :down and generations(it.beneficiary) > 3)
  )
}

fn generations(head: Person) -> Int { 1 + (head.children.map(generations).max() else 0) }
