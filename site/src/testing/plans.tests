// Short ways for tests to build, pay and sign plans. Tests know people by name, and `ids_of` gives
// their ids.
import time
import ../rules/family { id_for }
import ../rules/form { Form }
import ../rules/gaps { Gap }
import ../rules/money { Money }
import ../rules/plan {
  Contingent, ContingentLapse, Lapse, Limit, Person, PersonId, Plan, Share, SharePercent,
}
import ../rules/planning { plan_from }
import ../rules/signature { Designation, Signature, Signer, sign }
import ../rules/statement { Statement }

pub fn finished_plan(form: Form) -> Plan { plan_from(form) else panic("the form is finished") }

pub fn ids_of(names: [Text]) -> List<PersonId> { names.map(name => id_for(name)) }

pub fn person(name: Str, children: List<Person> = []) -> Person {
  Person { id: id_for(name), name, children }
}

pub fn share(
  beneficiary: Person,
  percent: SharePercent,
  lapse: Lapse,
  backups: List<Person> = [],
  limit: Limit? = none,
) -> Share {
  Share { beneficiary, percent, limit, lapse, backups }
}

pub fn contingent(who: Person, percent: SharePercent, lapse: ContingentLapse) -> Contingent {
  Contingent { person: who, percent, lapse }
}

// Ann's share passes down two generations, Bob's passes across, and Cat's goes to her backups.
pub fn three_families() -> Plan {
  ann = person("Ann", children: [
    person("Dee", children: [person("Fay"), person("Gus")]),
    person("Eli"),
  ])
  Plan {
    shares: [
      share(ann, 50, :down, backups: [person("Hal")]),
      share(person("Bob", children: [person("Ivy")]), 30, :across),
      share(person("Cat"), 20, :backups, backups: [person("Hal"), person("Eli")]),
    ],
  }
}

// The rows that aren't $0.00, and the remainder if there is one.
pub fn paid_under(plan: Plan, dead: [Text], sample: Money = 500_000) -> Text {
  statement = Statement(plan, sample, ids_of(dead))
  var paid =
    statement.rows.filter(row => row.amount > 0).map(row => "{row.member.name} {row.amount}")
  if statement.unassigned > 0 { paid.push("unassigned {statement.unassigned}") }
  paid.join(", ")
}

pub fn signed_by(name: Str, plan: Plan, accepted: [Gap]) -> Signature {
  day = time.Date.of(2027, 1, 8) else panic("that's a date")
  sign(Designation { plan, sample: 100, signer: Signer { name } }, accepted, day)
}
