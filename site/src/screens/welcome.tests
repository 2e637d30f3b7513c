import test_tabs { css, open_tab }

with test_tabs

test "the first screen's payment moves as people are crossed out and brought back" {
  tab = open_tab("/")
  expect tab.texts(css(".paid .amount"))
    == ["$250,000.00", "$125,000.00", "$75,000.00", "$50,000.00"]
  tab.click("Cross out Maya Lin")
  expect tab.texts(css(".paid .name"))
    == ["Elena Marsh", "Zoe Lin", "Leo Lin", "Daniel Marsh", "Ruth Bell"]
  expect tab.texts(css(".story p")) == [
    "Maya Lin's $125,000.00 passes down the family: $62,500.00 to Zoe Lin and $62,500.00 to Leo Lin.",
  ]
  tab.click("Cross out Maya Lin")
  expect tab.texts(css(".paid .name")) == ["Elena Marsh", "Maya Lin", "Daniel Marsh", "Ruth Bell"]
}
