import test_tabs { css }
import ../testing/steps { open_example }

with test_tabs

test "the table has each single death, with the gap first, whoever is crossed out above" {
  tab = open_example()
  tab.click("Review")
  tab.click("Cross out Zoe Lin")
  expect tab.texts(css(".deaths .person")).join(", ")
    == "Ruth Bell, Elena Marsh, Maya Lin, Daniel Marsh, Zoe Lin, Leo Lin, Ivy Marsh, Sam Okafor"
  expect tab.texts(css(".deaths .remainder")).join(" ") == "$50,000.00{" $0.00".repeat(7)}"
  expect tab.texts(css(".deaths .result"))[..5] == [
    "Ruth Bell's $50,000.00 is left without a recipient, because no children are listed and no backup is named.",
    "Elena Marsh's $250,000.00 passes across: $125,000.00 to Maya Lin, $75,000.00 to Daniel Marsh and $50,000.00 to Ruth Bell.",
    "Maya Lin's $125,000.00 passes down the family: $62,500.00 to Zoe Lin and $62,500.00 to Leo Lin.",
    "Daniel Marsh's $75,000.00 passes across: $44,117.65 to Elena Marsh, $22,058.82 to Maya Lin and $8,823.53 to Ruth Bell. None of it goes to Ivy Marsh.",
    "The payments stay the same.",
  ]
  tab.click("Show Daniel Marsh's death")
  expect tab.texts(css(".dead .name")) == ["Daniel Marsh"]
  tab.type("Sample payment", "80")
  expect tab.texts(css(".deaths .remainder"))[0] == "$8.00"
}
