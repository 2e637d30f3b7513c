import json
import test_tabs { BrowserTab, css, open_tab }
import ./rules/form { Form, Terms }
import ./rules/plan { Lapse }
import ./steps { open_example }

with test_tabs

// Twelve beneficiaries with long names, each with three children and the same backup.
fn open_large_family() -> BrowserTab {
  var large = Form()
  for number in 1..=12 {
    terms = Terms { relationship: "second cousin once removed", lapse: Lapse.all[number % 3] }
    id = large.add(:beneficiary(terms), name: "Maximiliana Featherstonehaugh-Oyelaran {number}")
    for child in 1..=3 { large.add(:child_of(id), name: "Child {number}.{child}") }
    large.add(:backup_for(id), name: "Sam")
  }

  large.split_equally(:beneficiary)
  tab = open_tab("/")
  tab.store(:local, "beneficiaries", "\{\"sample\":999999999.99,\"form\":{json.encode(large)}}")
  tab
}

test "a large family with the largest sample adds up, and fits a phone on every screen" {
  set_time_limit(120s)
  tab = open_large_family()
  tab.resize(360, 740)
  expect not tab.overflows_horizontally(css("html"))
  for step in ["Name", "Sign", "Review"] {
    tab.click(step)
    expect not tab.overflows_horizontally(css("html"))
  }

  tab.click("Cross out Maximiliana Featherstonehaugh-Oyelaran 1")
  expect tab.count(css("label.recipient")) == 49
  expect tab.texts(css(".tally")) == ["$999,999,999.99 paid + $0.00 unassigned = $999,999,999.99"]
}

test "clicking and typing at random never breaks the page" {
  set_time_limit(120s)
  tab = open_example()
  tab.click(each("Name", "Review", "Sign"))
  tab.run_random_steps(40)
}
