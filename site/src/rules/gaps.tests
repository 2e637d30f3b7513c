import ./families { person, share, three_families }
import ./plan { Lapse }

fn gap_names(shares: List<Share>) -> List<Text> {
  gaps_in(Plan { shares }).map(gap => gap.beneficiary.name)
}

test "a plan in which every share has somewhere to go has no gaps" {
  expect gaps_in(three_families()).is_empty()
}

test "a childless sole beneficiary with no backup is a gap, whatever was chosen" (lapse: Lapse) {
  expect gap_names([share(person("Ann"), 100, lapse)]) == ["Ann"]
  expect gap_names([share(person("Ann"), 100, lapse, backups: [person("Hal")])]).is_empty()
}

test "every gap is found, even one too small to be a cent of the sample" {
  shares: List<Share> = [
    share(person("Ann"), 0.01, :down),
    share(person("Bob"), 49.99, :across),
    share(person("Cat", children: [person("Dee")]), 50, :backups),
  ]
  expect gap_names(shares) == ["Ann", "Cat"]
}
