import ../testing/plans {
  contingent, mother_with_a_limit, person, share, three_families, wife_or_else_children,
}
import ./statement { Statement }

// Lists what $1,000 pays each person in the three families, leaving out those who get nothing.
fn paid_without(dead: [PersonId]) -> Text {
  payout = pay_out(three_families(), 1000, dead)
  names: List<Text> = ["Ann", "Bob", "Cat", "Dee", "Eli", "Fay", "Gus", "Hal", "Ivy"]
  paid = names.filter(name => payout.paid_to(name) > 0).map(name => "{name} {payout.paid_to(name)}")
  (paid + ["unassigned {payout.unassigned()}"]).join(", ")
}

test "with everyone living, each beneficiary gets their percentage" {
  expect paid_without([]) == "Ann 500.00, Bob 300.00, Cat 200.00, unassigned 0.00"
}

test "a share passes down by branch, and not by head" {
  expect paid_without(["Ann", "Dee"])
    == "Bob 300.00, Cat 200.00, Eli 250.00, Fay 125.00, Gus 125.00, unassigned 0.00"
}

test "a branch that has died out leaves its part to the other branches" {
  expect paid_without(["Ann", "Eli"]) == "Bob 300.00, Cat 200.00, Dee 500.00, unassigned 0.00"
}

test "a share passes across in proportion, and skips the beneficiary's children" {
  // Ann gets 5/7 of Bob's $300, which is $214.2857, and Cat gets 2/7.
  expect paid_without(["Bob"]) == "Ann 714.29, Cat 285.71, unassigned 0.00"
}

test "the living backups share equally, and one person's payments add up" {
  expect paid_without(["Ann", "Cat"])
    == "Bob 300.00, Dee 250.00, Eli 350.00, Hal 100.00, unassigned 0.00"
}

test "someone who is crossed out loses every place in which they're named" {
  expect paid_without(["Ann", "Cat", "Eli"])
    == "Bob 300.00, Dee 500.00, Hal 200.00, unassigned 0.00"
}

test "a share with nobody to go to is unassigned" {
  expect paid_without(["Cat", "Hal", "Eli"]) == "Ann 500.00, Bob 300.00, unassigned 200.00"
  expect paid_without(["Ann", "Bob", "Cat", "Dee", "Eli", "Fay", "Gus", "Hal"])
    == "unassigned 1000.00"
}

test "a single cent goes to one person" {
  plan = Plan { shares: [share(person("Ann"), 50, :across), share(person("Bob"), 50, :across)] }
  payout = pay_out(plan, 0.01, [])
  expect payout.paid_to("Ann") == 0.01 and payout.paid_to("Bob") == 0
}

// The rows that aren't $0.00, and the remainder if there is one.
fn paid_under(plan: Plan, dead: [PersonId], sample: Money = 500_000) -> Text {
  statement = Statement(plan, sample, dead)
  var paid =
    statement.rows.filter(row => row.amount > 0).map(row => "{row.member.name} {row.amount}")
  if statement.unassigned > 0 { paid.push("unassigned {statement.unassigned}") }
  paid.join(", ")
}

test "the contingents are paid only once a share has found nobody" {
  plan = wife_or_else_children()
  expect paid_under(plan, []) == "Wendy 500000.00"
  expect paid_under(plan, ["Al"]) == "Wendy 500000.00"
  expect paid_under(plan, ["Wendy"]) == "Al 300000.00, Bo 200000.00"
}

test "a dead contingent counts only if their part can pass down" {
  plan = wife_or_else_children()
  expect paid_under(plan, ["Wendy", "Al", "Cy"]) == "Gus 150000.00, Di 150000.00, Bo 200000.00"
  expect paid_under(plan, ["Wendy", "Al", "Bo"]) == "Cy 250000.00, Di 250000.00"
  expect paid_under(plan, ["Wendy", "Al", "Cy", "Di", "Gus"]) == "Bo 500000.00"
  expect paid_under(plan, ["Wendy", "Al", "Bo", "Cy", "Di", "Gus"]) == "unassigned 500000.00"
}

test "a backup comes before the contingents" {
  plan = wife_or_else_children(backups: [person("Sam")])
  expect paid_under(plan, ["Wendy"]) == "Sam 500000.00"
  expect paid_under(plan, ["Wendy", "Sam"]) == "Al 300000.00, Bo 200000.00"
}

test "each share is rounded among the contingents by itself, and a tie goes to the earlier" {
  plan = Plan {
    shares: [share(person("Ann"), 50, :down), share(person("Ben"), 50, :down)],
    contingents: [contingent(person("Cy"), 50, :across), contingent(person("Di"), 50, :across)],
  }

  expect paid_under(plan, ["Ann"], sample: 100.02) == "Ben 50.01, Cy 25.01, Di 25.00"
  expect paid_under(plan, ["Ann", "Ben"], sample: 100.02) == "Cy 50.02, Di 50.00"
}

test "a share is divided among the contingents in one step" {
  plan = Plan {
    shares: [share(person("Ann"), 100, :down)],
    contingents: [
      contingent(person("Bo"), 50, :across),
      contingent(person("Cy"), 25, :across),
      contingent(person("Di"), 25, :across),
    ],
  }

  // Setting Bo's three cents aside first, and then dividing those, would give Cy both odd cents.
  expect paid_under(plan, ["Ann", "Bo"], sample: 0.06) == "Cy 0.03, Di 0.03"
}

test "a share is cut down to its limit, and the excess goes to those who have none" {
  plan = mother_with_a_limit()
  expect paid_under(plan, []) == "Mae 50000.00, Al 281250.00, Bo 168750.00"
  expect paid_under(plan, [], sample: 100_000) == "Mae 20000.00, Al 50000.00, Bo 30000.00"
  expect paid_under(plan, [], sample: 250_000) == "Mae 50000.00, Al 125000.00, Bo 75000.00"
  expect paid_under(plan, [], sample: 250_000.05) == "Mae 50000.00, Al 125000.04, Bo 75000.01"
}

test "only what's left of a share passes down, and no child takes a part of an excess" {
  plan = mother_with_a_limit()
  expect paid_under(plan, ["Mae"]) == "Sam 50000.00, Al 281250.00, Bo 168750.00"
  expect paid_under(plan, ["Al"]) == "Mae 50000.00, Cy 125000.00, Di 125000.00, Bo 200000.00"
}

test "a beneficiary may receive more than their limit from another share" {
  expect paid_under(mother_with_a_limit(), ["Bo"]) == "Mae 92857.14, Al 407142.86"
}

test "each excess is rounded by itself, and a tie goes to the earlier" {
  plan = Plan {
    shares: [
      share(person("Ann"), 25, :across, limit: 10),
      share(person("Ben"), 25, :across, limit: 20),
      share(person("Cy"), 25, :across),
      share(person("Di"), 25, :across),
    ],
  }

  expect paid_under(plan, [], sample: 100.04) == "Ann 10.00, Ben 20.00, Cy 35.03, Di 35.01"

  // Ben is under his limit here, and still takes none of Ann's excess.
  expect paid_under(plan, [], sample: 60) == "Ann 10.00, Ben 15.00, Cy 17.50, Di 17.50"
}

test "an excess that no beneficiary can take goes to the contingents, or else is unassigned" {
  plan = Plan { ..mother_with_a_limit(), contingents: [contingent(person("Zoe"), 100, :across)] }
  others = "Mae 200000.00, Cy 125000.00, Di 125000.00"
  expect paid_under(plan, ["Al", "Bo"]) == "{others}, Zoe 50000.00"
  expect paid_under(plan, ["Al", "Bo", "Zoe"]) == "{others}, unassigned 50000.00"
  expect paid_under(mother_with_a_limit(), ["Al", "Bo"]) == "{others}, unassigned 50000.00"
}

test "as a contingent, a beneficiary has no limit, even on their own excess" {
  plan = Plan { ..mother_with_a_limit(), contingents: [contingent(person("Mae"), 100, :across)] }
  expect paid_under(plan, ["Al", "Bo"]) == "Mae 250000.00, Cy 125000.00, Di 125000.00"
}
