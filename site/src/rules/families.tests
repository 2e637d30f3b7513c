// Short ways for tests to build plans. A person's id is their name.
import ./plan { Lapse, Person, Plan, Share, SharePercent }

pub fn person(name: Str, children: List<Person> = []) -> Person {
  Person { id: name, name, children }
}

pub fn share(
  beneficiary: Person,
  percent: SharePercent,
  lapse: Lapse,
  backups: List<Person> = [],
) -> Share {
  Share { beneficiary, percent, lapse, backups }
}

// Ann's share passes down two generations, Bob's passes across, and Cat's goes to her backups.
pub fn three_families() -> Plan {
  ann = person("Ann", children: [
    person("Dee", children: [person("Fay"), person("Gus")]),
    person("Eli"),
  ])
  Plan {
    shares: [
      share(ann, 50, :down, backups: [person("Hal")]),
      share(person("Bob", children: [person("Ivy")]), 30, :across),
      share(person("Cat"), 20, :backups, backups: [person("Hal"), person("Eli")]),
    ],
  }
}
