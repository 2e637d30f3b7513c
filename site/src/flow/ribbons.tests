import ../rules/payout { pay_out }
import ../rules/plan { Limit, Plan }
import ../rules/roster { roster }
import ../testing/plans { ids_of, person, share }

fn drawn(dead: [Text], limit: Limit? = none) -> List<Text> {
  plan = Plan {
    shares: [share(person("Ann"), 75, :down, limit: limit), share(person("Bob"), 25, :across)],
  }

  layout = lay_out(pay_out(plan, 100, ids_of(dead)), roster(plan))
  layout.ribbons.filter(ribbon => not ribbon.is_empty()).map(ribbon => ribbon.outline())
}

// Three rows make 168 units, of which 72 are spare. So the slots are 102 and 66 high, and their
// bars run from 24 to 78 and from 126 to 144.
test "ribbons that reach one row are stacked, each as wide as its money" {
  expect drawn(["Bob"]) == [
    "M0 24.0 C50 24.0 50 4.0 100 4.0 L100 40.0 C50 40.0 50 78.0 0 78.0 Z",
    "M0 126.0 C50 126.0 50 40.0 100 40.0 L100 52.0 C50 52.0 50 144.0 0 144.0 Z",
  ]
}

test "a stranded share runs to the last row" {
  expect drawn(["Ann"])[0]
    == "M0 24.0 C50 24.0 50 122.0 100 122.0 L100 158.0 C50 158.0 50 78.0 0 78.0 Z"
}

test "an excess leaves from the foot of its share's bar, and is stacked where it arrives" {
  expect drawn([], limit: 50) == [
    "M0 24.0 C50 24.0 50 16.0 100 16.0 L100 40.0 C50 40.0 50 60.0 0 60.0 Z",
    "M0 60.0 C50 60.0 50 72.0 100 72.0 L100 84.0 C50 84.0 50 78.0 0 78.0 Z",
    "M0 126.0 C50 126.0 50 84.0 100 84.0 L100 96.0 C50 96.0 50 144.0 0 144.0 Z",
  ]
}
