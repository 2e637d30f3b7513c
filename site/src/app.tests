import test_tabs { BrowserTab, css, open_tab }
import ./rules/form { Form, Terms, Tier }
import ./rules/plan { Lapse }
import ./testing/forms { wife_or_else_children }
import ./testing/steps { is_signed, open_example, open_saved, rows_with_money, try_to_sign }

with test_tabs

// Twelve beneficiaries with long names, each with three children and the same backup, and as many
// contingents as are asked for.
fn open_large_family(contingents: Int) -> BrowserTab {
  var large = Form()
  for number in 1..=12 {
    terms = Terms { relationship: "second cousin once removed", lapse: Lapse.all[number % 3] }
    id = large.add(:beneficiary(terms), name: "Maximiliana Featherstonehaugh-Oyelaran {number}")
    for child in 1..=3 { large.add(:child_of(id), name: "Child {number}.{child}") }
    large.add(:backup_for(id), name: "Sam")
  }

  for number in 1..=contingents {
    terms = Terms { relationship: "second cousin twice removed", lapse: Lapse.all[number % 2] }
    id = large.add(:contingent(terms), name: "Bartholomew Cholmondeley-Adeyemi {number}")
    for child in 1..=3 { large.add(:child_of(id), name: "Heir {number}.{child}") }
  }

  for tier in Tier.all { large.split_equally(tier) }
  open_saved(large, "/", sample: 999_999_999.99)
}

test "the example in README.md runs as shown" {
  set_time_limit(120s)
  tab = open_example()
  tab.click("Review")
  expect rows_with_money(tab) == [
    "Elena Marsh $250,000.00",
    "Maya Lin $125,000.00",
    "Daniel Marsh $75,000.00",
    "Ruth Bell $50,000.00",
  ]

  others: List<Text> = [
    "Elena Marsh $250,000.00",
    "Zoe Lin $62,500.00",
    "Leo Lin $62,500.00",
    "Daniel Marsh $75,000.00",
  ]
  tab.click("Cross out Maya Lin")
  expect rows_with_money(tab) == others + ["Ruth Bell $50,000.00"]
  tab.click("Cross out Ruth Bell")
  expect rows_with_money(tab) == others + ["Unassigned $50,000.00"]
  expect tab.is_visible("1 gap to look at")

  tab.click("Read it and sign")
  tab.click(css("label", text: "I accept this gap"))
  try_to_sign(tab, "Tom Marsh")
  expect is_signed(tab) and tab.is_visible("Signed") and tab.is_visible("Print or save as PDF")
}

test "a large family with the largest sample adds up, and fits a phone on every screen" {
  set_time_limit(120s)
  contingents = each(0, 12)
  tab = open_large_family(contingents)
  tab.resize(360, 740)
  expect not tab.overflows_horizontally(css("html"))
  for step in ["Name", "Sign", "Review"] {
    tab.click(step)
    expect not tab.overflows_horizontally(css("html"))
  }

  tab.click("Cross out Maximiliana Featherstonehaugh-Oyelaran 1")
  expect tab.count(css("label.recipient")) == 49 + 4 * contingents
  expect tab.texts(css(".tally")) == ["$999,999,999.99 paid + $0.00 unassigned = $999,999,999.99"]

  // The second share goes straight to Sam, or else to the contingents.
  for name in ["Maximiliana Featherstonehaugh-Oyelaran 2", "Sam"] { tab.click("Cross out {name}") }
  expect tab.has_text(css(".tally"), " $0.00 unassigned") == (contingents > 0)
  expect not tab.overflows_horizontally(css("html"))
}

test "an unknown address says so, under the links to the steps" {
  tab = open_tab("/nowhere")
  expect tab.texts(css("nav a, h1"))
    == ["Name", "Review", "Sign", "There's nothing at this address."]
}

test "clicking and typing at random never breaks the page" {
  set_time_limit(120s)
  tab = if each(false, true) { open_saved(wife_or_else_children(), "/") } else { open_example() }
  tab.click(each("Name", "Review", "Sign"))
  tab.run_random_steps(40)
}
