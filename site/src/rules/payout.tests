import ./families { person, share, three_families }

// Lists what $1,000 pays each person in the three families, leaving out those who get nothing.
fn paid_without(dead: [PersonId]) -> Text {
  payout = pay_out(three_families(), 1000, dead)
  names: List<Text> = ["Ann", "Bob", "Cat", "Dee", "Eli", "Fay", "Gus", "Hal", "Ivy"]
  paid = names.filter(name => payout.paid_to(name) > 0).map(name => "{name} {payout.paid_to(name)}")
  (paid + ["unassigned {payout.unassigned()}"]).join(", ")
}

test "with everyone living, each beneficiary gets their percentage" {
  expect paid_without([]) == "Ann 500.00, Bob 300.00, Cat 200.00, unassigned 0.00"
}

test "a share passes down by branch, and not by head" {
  expect paid_without(["Ann", "Dee"])
    == "Bob 300.00, Cat 200.00, Eli 250.00, Fay 125.00, Gus 125.00, unassigned 0.00"
}

test "a branch that has died out leaves its part to the other branches" {
  expect paid_without(["Ann", "Eli"]) == "Bob 300.00, Cat 200.00, Dee 500.00, unassigned 0.00"
}

test "a share passes across in proportion, and skips the beneficiary's children" {
  // Ann gets 5/7 of Bob's $300, which is $214.2857, and Cat gets 2/7.
  expect paid_without(["Bob"]) == "Ann 714.29, Cat 285.71, unassigned 0.00"
}

test "the living backups share equally, and one person's payments add up" {
  expect paid_without(["Ann", "Cat"])
    == "Bob 300.00, Dee 250.00, Eli 350.00, Hal 100.00, unassigned 0.00"
}

test "someone who is crossed out loses every place in which they're named" {
  expect paid_without(["Ann", "Cat", "Eli"])
    == "Bob 300.00, Dee 500.00, Hal 200.00, unassigned 0.00"
}

test "a share with nobody to go to is unassigned" {
  expect paid_without(["Cat", "Hal", "Eli"]) == "Ann 500.00, Bob 300.00, unassigned 200.00"
  expect paid_without(["Ann", "Bob", "Cat", "Dee", "Eli", "Fay", "Gus", "Hal"])
    == "unassigned 1000.00"
}

test "a single cent goes to one person" {
  plan = Plan { shares: [share(person("Ann"), 50, :across), share(person("Bob"), 50, :across)] }
  payout = pay_out(plan, 0.01, [])
  expect payout.paid_to("Ann") == 0.01 and payout.paid_to("Bob") == 0
}
