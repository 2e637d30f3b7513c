import ../testing/forms { wife_or_else_children }
import ../testing/plans { contingent, finished_plan, person, share, three_families }

fn outline(plan: Plan) -> List<Text> {
  roster(plan)
    .map(member => "{"-".repeat(member.generation)}{member.name}: {member.roles.join(", ")}")
}

test "everyone is listed once, by family, with all of their roles" {
  expect outline(three_families()) == [
    "Ann: beneficiary",
    "-Dee: child of Ann",
    "--Fay: child of Dee",
    "--Gus: child of Dee",
    "-Eli: child of Ann, backup for Cat",
    "Bob: beneficiary",
    "-Ivy: child of Bob",
    "Cat: beneficiary",
    "Hal: backup for Ann, backup for Cat",
  ]
}

test "a child who is also a beneficiary is listed as one" {
  bob = person("Bob", children: [person("Cat")])
  plan = Plan { shares: [share(person("Ann", children: [bob]), 50, :down), share(bob, 50, :down)] }
  expect outline(plan)
    == ["Ann: beneficiary", "Bob: beneficiary, child of Ann", "-Cat: child of Bob"]
}

test "a child who is listed only under a second mention of their parent still has a row" {
  fay = person("Fay", children: [person("Fay", children: [person("Eli")])])
  expect roster(Plan { shares: [share(fay, 100, :down)] }).map(member => member.name)
    == ["Fay", "Eli"]
}

test "the contingents' families come after the beneficiaries', and before the backups" {
  expect outline(finished_plan(wife_or_else_children(backups: ["Sam Lee", "Di Lee"]))) == [
    "Wendy Lee: beneficiary",
    "Al Lee: contingent, son",
    "-Cy Lee: child of Al Lee",
    "--Gus Lee: child of Cy Lee",
    "-Di Lee: child of Al Lee, backup for Wendy Lee",
    "Bo Lee: contingent",
    "-Eve Lee: child of Bo Lee",
    "Sam Lee: backup for Wendy Lee",
  ]
}

test "a contingent who is also a beneficiary or a child has one row" {
  wendy = person("Wendy", children: [person("Al")])
  son = Contingent { ..contingent(person("Al"), 50, :down), relationship: "son" }
  plan = Plan {
    shares: [share(wendy, 100, :down)],
    contingents: [son, contingent(wendy, 50, :down)],
  }

  expect outline(plan) == ["Wendy: beneficiary, contingent", "-Al: contingent, son, child of Wendy"]
}
