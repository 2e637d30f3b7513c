import ../testing/forms { mother_with_a_limit, wife_or_else_children }
import ../testing/plans { contingent, finished_plan, paid_under, person, share, three_families }

test "with everyone living, each beneficiary gets their percentage" {
  expect paid_under(three_families(), [], sample: 1000) == "Ann 500.00, Bob 300.00, Cat 200.00"
}

test "a share passes down by branch, and not by head" {
  expect paid_under(three_families(), ["Ann", "Dee"], sample: 1000)
    == "Fay 125.00, Gus 125.00, Eli 250.00, Bob 300.00, Cat 200.00"
}

test "a branch that has died out leaves its part to the other branches" {
  expect paid_under(three_families(), ["Ann", "Eli"], sample: 1000)
    == "Dee 500.00, Bob 300.00, Cat 200.00"
}

test "a share passes across in proportion, and skips the beneficiary's children" {
  // Ann gets 5/7 of Bob's $300, which is $214.2857, and Cat gets 2/7.
  expect paid_under(three_families(), ["Bob"], sample: 1000) == "Ann 714.29, Cat 285.71"
}

test "the living backups share equally, and one person's payments add up" {
  expect paid_under(three_families(), ["Ann", "Cat"], sample: 1000)
    == "Dee 250.00, Eli 350.00, Bob 300.00, Hal 100.00"
}

test "someone who is crossed out loses every place in which they're named" {
  expect paid_under(three_families(), ["Ann", "Cat", "Eli"], sample: 1000)
    == "Dee 500.00, Bob 300.00, Hal 200.00"
}

test "a share with nobody to go to is unassigned" {
  expect paid_under(three_families(), ["Cat", "Hal", "Eli"], sample: 1000)
    == "Ann 500.00, Bob 300.00, unassigned 200.00"
  expect paid_under(
    three_families(),
    ["Ann", "Bob", "Cat", "Dee", "Eli", "Fay", "Gus", "Hal"],
    sample: 1000,
  ) == "unassigned 1000.00"
}

test "a single cent goes to one person" {
  plan = Plan { shares: [share(person("Ann"), 50, :across), share(person("Bob"), 50, :across)] }
  expect paid_under(plan, [], sample: 0.01) == "Ann 0.01"
}

test "the contingents are paid only once a share has found nobody" {
  plan = finished_plan(wife_or_else_children())
  expect paid_under(plan, []) == "Wendy Lee 500000.00"
  expect paid_under(plan, ["Al Lee"]) == "Wendy Lee 500000.00"
  expect paid_under(plan, ["Wendy Lee"]) == "Al Lee 300000.00, Bo Lee 200000.00"
}

test "a dead contingent counts only if their part can pass down" {
  plan = finished_plan(wife_or_else_children())
  expect paid_under(plan, ["Wendy Lee", "Al Lee", "Cy Lee"])
    == "Gus Lee 150000.00, Di Lee 150000.00, Bo Lee 200000.00"
  expect paid_under(plan, ["Wendy Lee", "Al Lee", "Bo Lee"]) == "Cy Lee 250000.00, Di Lee 250000.00"
  expect paid_under(plan, ["Wendy Lee", "Al Lee", "Cy Lee", "Di Lee", "Gus Lee"])
    == "Bo Lee 500000.00"
  expect paid_under(plan, ["Wendy Lee", "Al Lee", "Bo Lee", "Cy Lee", "Di Lee", "Gus Lee"])
    == "unassigned 500000.00"
}

test "a backup comes before the contingents" {
  plan = finished_plan(wife_or_else_children(backups: ["Sam Lee"]))
  expect paid_under(plan, ["Wendy Lee"]) == "Sam Lee 500000.00"
  expect paid_under(plan, ["Wendy Lee", "Sam Lee"]) == "Al Lee 300000.00, Bo Lee 200000.00"
}

test "each share is rounded among the contingents by itself, and a tie goes to the earlier" {
  plan = Plan {
    shares: [share(person("Ann"), 50, :down), share(person("Ben"), 50, :down)],
    contingents: [contingent(person("Cy"), 50, :across), contingent(person("Di"), 50, :across)],
  }

  expect paid_under(plan, ["Ann"], sample: 100.02) == "Ben 50.01, Cy 25.01, Di 25.00"
  expect paid_under(plan, ["Ann", "Ben"], sample: 100.02) == "Cy 50.02, Di 50.00"
}

test "a share is divided among the contingents in one step" {
  plan = Plan {
    shares: [share(person("Ann"), 100, :down)],
    contingents: [
      contingent(person("Bo"), 50, :across),
      contingent(person("Cy"), 25, :across),
      contingent(person("Di"), 25, :across),
    ],
  }

  // Setting Bo's three cents aside first, and then dividing those, would give Cy both odd cents.
  expect paid_under(plan, ["Ann", "Bo"], sample: 0.06) == "Cy 0.03, Di 0.03"
}

test "a share is cut down to its limit, and the excess goes to those who have none" {
  plan = finished_plan(mother_with_a_limit())
  expect paid_under(plan, []) == "Mae Lee 50000.00, Al Lee 281250.00, Bo Lee 168750.00"
  expect paid_under(plan, [], sample: 100_000)
    == "Mae Lee 20000.00, Al Lee 50000.00, Bo Lee 30000.00"
  expect paid_under(plan, [], sample: 250_000)
    == "Mae Lee 50000.00, Al Lee 125000.00, Bo Lee 75000.00"
  expect paid_under(plan, [], sample: 250_000.05)
    == "Mae Lee 50000.00, Al Lee 125000.04, Bo Lee 75000.01"
}

test "only what's left of a share passes down, and no child takes a part of an excess" {
  plan = finished_plan(mother_with_a_limit())
  expect paid_under(plan, ["Mae Lee"]) == "Sam Lee 50000.00, Al Lee 281250.00, Bo Lee 168750.00"
  expect paid_under(plan, ["Al Lee"])
    == "Mae Lee 50000.00, Cy Lee 125000.00, Di Lee 125000.00, Bo Lee 200000.00"
}

test "a beneficiary may receive more than their limit from another share" {
  expect paid_under(finished_plan(mother_with_a_limit()), ["Bo Lee"])
    == "Mae Lee 92857.14, Al Lee 407142.86"
}

test "each excess is rounded by itself, and a tie goes to the earlier" {
  plan = Plan {
    shares: [
      share(person("Ann"), 25, :across, limit: 10),
      share(person("Ben"), 25, :across, limit: 20),
      share(person("Cy"), 25, :across),
      share(person("Di"), 25, :across),
    ],
  }

  expect paid_under(plan, [], sample: 100.04) == "Ann 10.00, Ben 20.00, Cy 35.03, Di 35.01"

  // Ben is under his limit here, and still takes none of Ann's excess.
  expect paid_under(plan, [], sample: 60) == "Ann 10.00, Ben 15.00, Cy 17.50, Di 17.50"
}

test "an excess that no beneficiary can take goes to the contingents, or else is unassigned" {
  plan = finished_plan(mother_with_a_limit(contingent: "Zoe"))
  others = "Mae Lee 200000.00, Cy Lee 125000.00, Di Lee 125000.00"
  expect paid_under(plan, ["Al Lee", "Bo Lee"]) == "{others}, Zoe 50000.00"
  expect paid_under(plan, ["Al Lee", "Bo Lee", "Zoe"]) == "{others}, unassigned 50000.00"
  expect paid_under(finished_plan(mother_with_a_limit()), ["Al Lee", "Bo Lee"])
    == "{others}, unassigned 50000.00"
}

test "as a contingent, a beneficiary has no limit, even on their own excess" {
  plan = finished_plan(mother_with_a_limit(contingent: "Mae Lee"))
  expect paid_under(plan, ["Al Lee", "Bo Lee"])
    == "Mae Lee 250000.00, Cy Lee 125000.00, Di Lee 125000.00"
}
