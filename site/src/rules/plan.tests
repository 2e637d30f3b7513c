import ../testing/plans { ids_of, person, share, three_families }

fn routes(plan: Plan, dead: [Text]) -> List<Route> {
  plan.shares.map(each_share => plan.route(each_share, ids_of(dead)))
}

test "a living beneficiary keeps their share, whoever else has died" {
  expect routes(three_families(), ["Dee", "Eli", "Hal", "Ivy"]) == [:kept, :kept, :kept]
}

test "a lapsed share goes the way that was chosen for it" {
  expect routes(three_families(), ["Ann"]) == [:down, :kept, :kept]
  expect routes(three_families(), ["Bob", "Cat"]) == [:kept, :across, :backups]
}

test "one grandchild is enough to keep a share in the family" {
  expect routes(three_families(), ["Ann", "Dee", "Eli", "Fay"])[0] == :down
  expect routes(three_families(), ["Ann", "Dee", "Eli", "Fay", "Gus"])[0] == :backups
  expect routes(three_families(), ["Ann", "Dee", "Eli", "Fay", "Gus", "Hal"])[0] == :nobody
}

test "a share passes across only to beneficiaries who are living themselves" {
  expect routes(three_families(), ["Ann", "Bob", "Cat"]) == [:down, :nobody, :backups]
}

test "the only beneficiary's share can't pass across, so its backup has it" {
  plan = Plan { shares: [share(person("Ann"), 100, :across, backups: [person("Hal")])] }
  expect routes(plan, ["Ann"]) == [:backups]
}
