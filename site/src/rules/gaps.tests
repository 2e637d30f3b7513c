import ../testing/forms { mother_with_a_limit, wife_or_else_children }
import ../testing/plans { contingent, finished_plan, person, share, three_families }
import ./gap_words { gap_title }
import ./plan { Lapse }

fn gap_names(shares: List<Share>) -> List<Text> {
  gaps_in(Plan { shares }).map(gap => gap.share.beneficiary.name)
}

test "a plan in which every share has somewhere to go has no gaps" {
  expect gaps_in(three_families()).is_empty()
}

test "a childless sole beneficiary with no backup is a gap, whatever was chosen" (lapse: Lapse) {
  expect gap_names([share(person("Ann"), 100, lapse)]) == ["Ann"]
  expect gap_names([share(person("Ann"), 100, lapse, backups: [person("Hal")])]).is_empty()
}

test "every gap is found, even one too small to be a cent of the sample" {
  shares: List<Share> = [
    share(person("Ann"), 0.01, :down),
    share(person("Bob"), 49.99, :across),
    share(person("Cat", children: [person("Dee")]), 50, :backups),
  ]
  expect gap_names(shares) == ["Ann", "Cat"]
}

test "a share that the contingents would catch isn't a gap" {
  expect gaps_in(finished_plan(wife_or_else_children())).is_empty()
  expect gap_names(finished_plan(wife_or_else_children()).shares) == ["Wendy Lee"]
}

test "being one's own contingent closes no gap, unless that part can pass down" {
  (childless, mother) = (person("Wendy"), person("Wendy", children: [person("Al")]))
  for (wendy, lapse, gaps) in [
    (childless, Lapse.across, 1),
    (childless, Lapse.down, 1),
    (mother, Lapse.across, 1),
    (mother, Lapse.down, 0),
  ] {
    plan = Plan {
      shares: [share(wendy, 100, :backups)],
      contingents: [contingent(wendy, 100, lapse)],
    }

    expect gaps_in(plan).size == gaps
  }
}

test "an excess isn't a gap while two beneficiaries have no limit" {
  expect gaps_in(finished_plan(mother_with_a_limit())).is_empty()
}

test "if only one has no limit, each excess is a gap, until a contingent would outlive that one" {
  shares: List<Share> = [
    share(person("Ann"), 20, :down, limit: 50_000),
    share(person("Bob"), 30, :backups, backups: [person("Hal")], limit: 999_999_999.99),
    share(person("Cat", children: [person("Dee")]), 50, :down, backups: [person("Hal")]),
  ]
  for (reserve, expected) in [
    ("", "Ann's share without Ann, Ann's excess without Cat, Bob's excess without Cat"),
    ("Cat", "Ann's excess without Cat, Bob's excess without Cat"),
    ("Ann", "Ann's share without Ann"),
    ("Zoe", ""),
  ] {
    contingents = [contingent(person(reserve), 100, :across)].filter(_ => reserve != "")
    gaps = gaps_in(Plan { shares, contingents })
    expect gaps.map(gap => "{gap_title(gap)} without {gap.death_of.name}").join(", ") == expected
  }
}
