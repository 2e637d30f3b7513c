import ./families { person, share, three_families }

fn told(dead: [PersonId]) -> List<Text> {
  explain(three_families(), pay_out(three_families(), 1000, dead))
}

test "each way that a share can go has its sentence" {
  expect told([]).is_empty()
  expect told(["Ann", "Dee"])
    == ["Ann's $500.00 passes down the family: $125.00 to Fay, $125.00 to Gus and $250.00 to Eli."]
  expect told(["Bob"])
    == ["Bob's $300.00 passes across: $214.29 to Ann and $85.71 to Cat. None of it goes to Ivy."]
  expect told(["Cat", "Eli"]) == ["Cat's $200.00 goes to the backups: $200.00 to Hal."]
  expect told(["Ann", "Dee", "Eli", "Fay", "Gus"])
    == ["Ann's $500.00 has nobody to pass down to, so it goes to the backup: $500.00 to Hal."]
}

test "a stranded share says why" {
  expect told(["Ann", "Bob", "Cat", "Dee", "Eli", "Fay", "Gus", "Hal", "Ivy"])
      .map(sentence => sentence.replace("is left without a recipient, because", "…"))
    == [
      "Ann's $500.00 … no listed descendant is living and no backup is living.",
      "Bob's $300.00 … no other beneficiary is living and no backup is named.",
      "Cat's $200.00 … no backup is living.",
    ]
}

test "a child who gets part of the share as a beneficiary isn't said to be left out" {
  ann = person("Ann", children: [person("Bob"), person("Cat"), person("Dee")])
  plan = Plan { shares: [share(ann, 50, :across), share(person("Bob"), 50, :across)] }
  expect explain(plan, pay_out(plan, 10, ["Ann"]))
    == ["Ann's $5.00 passes across: $5.00 to Bob. None of it goes to Cat or Dee."]
}

test "every person's death is tried, and only a beneficiary's changes anything" {
  deaths = single_deaths(three_families(), 1000)
  expect deaths.size == 9 and not deaths.any(death => death.leaves_gap)
  expect deaths.filter(death => death.sentences.size > 0).map(death => death.name)
    == ["Ann", "Bob", "Cat"]
}
