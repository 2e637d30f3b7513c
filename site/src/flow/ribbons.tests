import ../rules/families { person, share }
import ../rules/payout { pay_out }
import ../rules/plan { Plan }
import ../rules/roster { roster }

fn drawn(dead: [Text]) -> List<Text> {
  plan = Plan { shares: [share(person("Ann"), 75, :down), share(person("Bob"), 25, :across)] }
  layout = lay_out(pay_out(plan, 100, dead), roster(plan))
  layout.ribbons.filter(ribbon => not ribbon.is_empty()).map(ribbon => ribbon.outline())
}

// Three rows make 168 units, of which 72 are spare. So the slots are 102 and 66 high, and their
// bars run from 24 to 78 and from 126 to 144.
test "ribbons that reach one row are stacked, each as wide as its money" {
  expect drawn(["Bob"]) == [
    "M0 24.0 C50 24.0 50 4.0 100 4.0 L100 40.0 C50 40.0 50 78.0 0 78.0 Z",
    "M0 126.0 C50 126.0 50 40.0 100 40.0 L100 52.0 C50 52.0 50 144.0 0 144.0 Z",
  ]
}

test "a stranded share runs to the last row" {
  expect drawn(["Ann"])[0]
    == "M0 24.0 C50 24.0 50 122.0 100 122.0 L100 158.0 C50 158.0 50 78.0 0 78.0 Z"
}
