import test_tabs { BrowserTab, css, open_tab }
import ../testing/forms { wife_or_else_children }
import ../testing/steps { add_beneficiary, try_to_sign }

with test_tabs

test "Undo brings back a removed beneficiary with their children, and Redo removes them again" {
  tab = steps.open_example()
  tab.click("Remove beneficiary 2")
  expect tab.texts(css(".total")) == ["75% given out"]
  tab.click("Undo")
  expect tab.value("Full name of child 2 of Maya Lin") == "Leo Lin"
  tab.click("Redo")
  expect tab.texts(css(".total")) == ["75% given out"] and tab.is_disabled("Redo")
}

test "a run of typing in one field is undone in one step" {
  tab = steps.open_example()
  tab.type("Share of beneficiary 1", "4")
  tab.type("Share of beneficiary 1", "45")
  tab.type("Share of beneficiary 2", "30")
  tab.click("Undo")
  expect tab.texts(css(".total")) == ["95% given out"]
  tab.click("Undo")
  expect tab.value("Share of beneficiary 1") == "50"
}

test "a later slip in the same field is undone by itself" {
  tab = steps.open_example()
  tab.type("Full name of beneficiary 1", "Helen Marsh")
  for step in ["Sign", "Name"] { tab.click(step) }
  tab.type("Full name of beneficiary 1", "x")
  tab.click("Undo")
  expect tab.value("Full name of beneficiary 1") == "Helen Marsh"
}

test "Undo gives back what any field held when it was left, however it was left" {
  set_time_limit(120s)
  tab = steps.open_example()
  field = each(
    "Full name of beneficiary 1",
    "Relationship to you of beneficiary 1",
    "Share of beneficiary 1",
    "Full name of child 1 of Maya Lin",
    "Full name of backup 1 for Elena Marsh",
  )
  ways: List<Text> = ["by a key", "by a link", "by Back"]
  for way in ways {
    tab.type(field, way)
    match way {
      "by a key" => tab.press("tab")
      "by a link" => for step in ["Sign", "Name"] { tab.click(step) }
      else => {
        tab.back()
        tab.forward()
      }
    }
  }

  tab.type(field, "a slip")
  for way in reverse ways {
    tab.click("Undo")
    expect tab.value(field) == way
  }
}

test "two tabs work on one form, and neither can undo the other's change" {
  first = steps.open_example()
  second = open_tab("/name")
  first.type("Share of beneficiary 1", "40")
  second.type("Share of beneficiary 4", "20")
  expect first.texts(css(".legend .figure")) == ["40%", "25%", "15%", "20%"]
  expect first.is_disabled("Undo") and second.is_enabled("Undo")
}

// A browser tells a tab of another's save only a moment later.
fn rename_ruth_unheard(tab: BrowserTab) {
  saved = tab.stored(:local, "beneficiaries") else panic("the form was saved")
  tab.store(:local, "beneficiaries", saved.replace("Ruth Bell", "Ruth Quay"), is_heard: false)
}

test "Undo doesn't take back another tab's change that hadn't been heard of" {
  tab = steps.open_example()
  rename_ruth_unheard(tab)
  tab.type("Share of beneficiary 1", "40")
  tab.click("Undo")
  expect tab.value("Full name of beneficiary 4") == "Ruth Quay"
  expect tab.value("Share of beneficiary 1") == "50"
}

test "whatever comes next after an unheard change, no amount of Undo loses it" {
  set_time_limit(120s)
  tab = steps.open_example()
  tab.type("Share of beneficiary 2", "30")
  tab.type("Share of beneficiary 1", "4")
  next = each("more typing", "Make the shares equal", "Remove beneficiary 1", "Undo", "Redo")
  if next == "Redo" { tab.click("Undo") }
  rename_ruth_unheard(tab)
  if next == "more typing" { tab.type("Share of beneficiary 1", "45") } else { tab.click(next) }
  while tab.is_enabled("Undo") { tab.click("Undo") }
  expect tab.has_text(css(".legend"), "Ruth Quay")
}

test "erasing asks first, and then leaves no name behind" {
  tab = steps.open_example()
  tab.click("Erase the form")
  tab.click("Cancel")
  expect (tab.stored(:local, "beneficiaries") else "").contains("Marsh")
  tab.click("Erase the form")
  tab.click("Erase")
  expect not (tab.stored(:local, "beneficiaries") else "").contains("Marsh")
  expect tab.count(css(".beneficiary")) == 0 and tab.is_disabled("Undo")
}

test "once the storage is full, the page says so, and keeps each change and its Undo" {
  tab = steps.open_example()
  tab.set_storage_full(true)
  for number in 1..=3 { tab.type("Share of beneficiary {number}", "30.5") }
  expect tab.has_text(css("body"), "couldn't be saved")
  tab.click("Undo")
  expect tab.texts(css(".legend .figure")) == ["30.5%", "30.5%", "15%", "10%"]
  for _ in 0..2 { tab.click("Undo") }
  expect tab.texts(css(".legend .figure")) == ["50%", "25%", "15%", "10%"]
}

test "a form that couldn't be saved is erased too" {
  tab = open_tab("/name")
  tab.set_storage_full(true)
  add_beneficiary(tab, 1, "Ann", "100", "Down the family")
  tab.click("Erase the form")
  tab.click("Erase")
  expect tab.count(css(".beneficiary")) == 0
}

fn screens_of_a_new_example(tab: BrowserTab) -> List<Text> {
  if tab.is_visible("Dismiss") { tab.click("Dismiss") }
  tab.set_storage_full(false)
  tab.click("Fill it in with the example")
  ["Name", "Review", "Sign"].map(step => {
    tab.click(step)
    tab.screen()
  })
}

test "after Erase, every screen is as in a new browser, however much had been saved" {
  set_time_limit(120s)
  tab = open_tab("/name")
  steps_saved = each(0..4)
  tab.set_storage_full(steps_saved < 1)
  tab.click("Fill it in with the example")

  tab.set_storage_full(steps_saved < 2)
  tab.click("Review")
  tab.type("Sample payment", "1,234,567")
  tab.click("Cross out Maya Lin")

  tab.set_storage_full(steps_saved < 3)
  tab.click("Sign")
  tab.click("I accept this gap in Ruth Bell's share")
  try_to_sign(tab, "Tom Marsh")

  for button in ["Name", "Erase the form", "Erase"] { tab.click(button) }
  kept = tab.stored_keys(:local).filter_map(name => tab.stored(:local, name)).join("")
  for entered in ["Marsh", "Maya", "ruth", "1234567"] { expect not kept.contains(entered) }
  expect screens_of_a_new_example(tab)
    == screens_of_a_new_example(open_tab("/name", browser: "new"))
}

test "the example replaces someone's own form only if they agree" {
  tab = open_tab("/name")
  add_beneficiary(tab, 1, "Ann", "100", "Down the family")
  tab.visit("/")
  tab.click("Open the example")
  tab.click("Cancel")
  tab.click("Continue your form")
  expect tab.texts(css(".legend li")) == ["Ann 100%"]
  tab.back()
  tab.click("Open the example")
  tab.click("Replace")
  expect tab.value("Full name of beneficiary 1") == "Elena Marsh"
}

test "a saved form that can't be read is reported, and is erased with the rest" {
  tab = open_tab("/name")
  tab.store(:local, "beneficiaries", "Elena Marsh, cut sho")
  tab.reload()
  expect tab.has_text(css(".alert"), "can't be read")
  tab.click("Erase the form")
  tab.click("Erase")
  expect not tab.stored_keys(:local)
    .any(name => (tab.stored(:local, name) else "").contains("Marsh"))
}

test "Undo brings back a removed contingent with their family, and Erase removes them all" {
  tab = steps.open_saved(wife_or_else_children(), "/name")
  tab.click("Remove contingent 1")
  expect tab.texts(css(".total"))[1] == "40% among contingents"
  tab.click("Undo")
  expect tab.value("Full name of child 1 of child 1 of contingent Al Lee") == "Gus Lee"
  expect tab.count(css(".contingent")) == 2
  for button in ["Erase the form", "Erase"] { tab.click(button) }
  expect tab.count(css(".contingent")) == 0
  expect not (tab.stored(:local, "beneficiaries") else "").contains("Lee")
}

test "two tabs work on the same contingents, and neither can undo the other's change" {
  first = steps.open_saved(wife_or_else_children(), "/name")
  second = open_tab("/name")
  first.type("Share of contingent 1", "75")
  second.type("Share of contingent 2", "25")
  expect first.texts(css(".legend .figure")) == ["100%", "75%", "25%"]
  expect first.is_disabled("Undo") and second.is_enabled("Undo")
}
