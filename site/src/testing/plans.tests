// Short ways for tests to build plans. A person's id is their name.
import ../rules/plan {
  Contingent, ContingentLapse, Lapse, Limit, Person, Plan, Share, SharePercent,
}

pub fn person(name: Str, children: List<Person> = []) -> Person {
  Person { id: name, name, children }
}

pub fn share(
  beneficiary: Person,
  percent: SharePercent,
  lapse: Lapse,
  backups: List<Person> = [],
  limit: Limit? = none,
) -> Share {
  Share { beneficiary, percent, limit, lapse, backups }
}

pub fn contingent(who: Person, percent: SharePercent, lapse: ContingentLapse) -> Contingent {
  Contingent { person: who, percent, lapse }
}

// Ann's share passes down two generations, Bob's passes across, and Cat's goes to her backups.
pub fn three_families() -> Plan {
  ann = person("Ann", children: [
    person("Dee", children: [person("Fay"), person("Gus")]),
    person("Eli"),
  ])
  Plan {
    shares: [
      share(ann, 50, :down, backups: [person("Hal")]),
      share(person("Bob", children: [person("Ivy")]), 30, :across),
      share(person("Cat"), 20, :backups, backups: [person("Hal"), person("Eli")]),
    ],
  }
}

// All goes to Wendy, or else to Al and Bo. Al's part passes down, and Bo's passes across.
pub fn wife_or_else_children(backups: List<Person> = []) -> Plan {
  al = person("Al", children: [person("Cy", children: [person("Gus")]), person("Di")])
  Plan {
    shares: [share(person("Wendy"), 100, :backups, backups: backups)],
    contingents: [
      contingent(al, 60, :down),
      contingent(person("Bo", children: [person("Eve")]), 40, :across),
    ],
  }
}

// Mae's 20% is at most $50,000. Her share and Al's pass down, and Bo's passes across.
pub fn mother_with_a_limit() -> Plan {
  Plan {
    shares: [
      share(person("Mae", children: [person("Sam")]), 20, :down, limit: 50_000),
      share(person("Al", children: [person("Cy"), person("Di")]), 50, :down),
      share(person("Bo"), 30, :across),
    ],
  }
}
