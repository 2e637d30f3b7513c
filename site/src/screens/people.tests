import test_tabs { css, open_tab }
import ../testing/forms { mother_with_a_limit, wife_or_else_children }
import ../testing/steps { add_beneficiary, add_contingent, open_saved }

with test_tabs

test "the summary follows the shares, and says how far they are from 100%" {
  tab = open_tab("/name")
  expect tab.texts(css(".to-do li")) == ["Name at least one beneficiary."]
  add_beneficiary(tab, 1, "Ann", "62.5", "Across to the others")
  add_beneficiary(tab, 2, "Bob", "20", "Across to the others")
  expect tab.texts(css(".total")) == ["82.5% given out"]
  expect tab.texts(css(".legend li")) == ["Ann 62.5%", "Bob 20%"]
  expect (tab.attribute(css(".share-bar .tint-0"), "style") else "").contains("62.5%")
  expect tab.texts(css(".to-do li")) == ["The shares total 82.5%. Give out the other 17.5%."]
  tab.click("Make the shares equal")
  expect tab.value("Share of beneficiary 2") == "50" and tab.count(css(".to-do li")) == 0
}

test "a new beneficiary's blanks aren't marked as mistakes, and the list leads to each" {
  tab = open_tab("/name")
  tab.click("Add a beneficiary")
  expect tab.is_focused("Full name of beneficiary 1") and tab.count(css(".mistake")) == 0
  tab.click("Choose where the share goes if beneficiary 1 dies first.")
  expect tab.is_focused("Down the family, if beneficiary 1 dies")
  tab.type("Share of beneficiary 1", "half")
  expect tab.texts(css(".mistake"))
    == ["Give beneficiary 1 a share from 0.01% to 100%, with at most two decimals."]
}

test "a half-filled form is still there after a reload" {
  tab = open_tab("/name")
  add_beneficiary(tab, 1, "Ann", "1/3", "Straight to a backup")
  tab.type("Relationship to you of beneficiary 1", "niece")
  tab.reload()
  expect tab.value("Share of beneficiary 1") == "1/3"
  expect tab.value("Relationship to you of beneficiary 1") == "niece"
  expect tab.is_checked("Straight to a backup, if Ann dies")
}

test "removing one beneficiary leaves the next one's entries alone" {
  tab = open_tab("/name")
  add_beneficiary(tab, 1, "Ann", "60", "Down the family")
  add_beneficiary(tab, 2, "Bob", "40", "Across to the others")
  tab.click("Remove beneficiary 1")
  expect tab.texts(css(".legend li")) == ["Bob 40%"]
  expect tab.is_checked("Across to the others, if Bob dies")
}

test "the page says that a row is one person, and refuses no group" {
  tab = open_tab("/name")
  expect tab.has_text(css(".screen > hgroup"), "A row is one person")
  add_beneficiary(tab, 1, "my children", "100", "Down the family")
  expect tab.is_visible("See who would receive what")
}

test "the contingents have their own running total, and their own way to be made equal" {
  tab = open_tab("/name")
  add_beneficiary(tab, 1, "Ann", "70", "Down the family")
  add_beneficiary(tab, 2, "Bob", "30", "Down the family")
  add_contingent(tab, 1, "Ann", "60", "Down the family")
  add_contingent(tab, 2, "Cat", "30", "Across to the other contingents")
  expect tab.texts(css(".total")) == ["100% given out", "90% among contingents"]
  expect tab.texts(css(".to-do li"))
    == ["The contingents' shares total 90%. Give out the other 10%."]
  tab.click("Make the contingents equal")
  expect tab.texts(css(".legend li")) == ["Ann 70%", "Bob 30%", "Ann 50%", "Cat 50%"]
  expect tab.count(css(".to-do li")) == 0
}

test "a new contingent has two choices, neither of them made, and no backups" {
  tab = open_tab("/name")
  tab.click("Add a contingent")
  expect tab.is_focused("Full name of contingent 1") and tab.count(css(".mistake")) == 0
  expect tab.texts(css(".choice strong")) == ["Down the family", "Across to the other contingents"]
  expect tab.texts(css(".names p strong")) == ["Their children"]
  tab.click("Choose where the share goes if contingent 1 dies first.")
  expect tab.is_focused("Down the family, if contingent 1 dies")
}

test "a contingent's mistake is shown on their card, and stops the later steps" {
  tab = open_saved(wife_or_else_children(), "/name")
  tab.type("Full name of contingent 2", "none")
  mistake = "Contingent 2: “none” doesn't name anyone. Enter a name there, or remove it."
  expect tab.texts(css(`[aria-label="Contingent 2"] .mistake`)) == [mistake]
  for step in ["Review", "Sign"] {
    tab.click(step)
    expect tab.texts(css(".unfinished li")) == [mistake]
  }
}

test "a contingent and their family are still there after a reload" {
  set_time_limit(120s)
  tab = open_tab("/name")
  add_contingent(tab, 1, "Al", "60", "Down the family")
  tab.type("Relationship to you of contingent 1", "son")
  tab.click("Add a child of contingent Al")
  tab.type("Full name of child 1 of contingent Al", "Cy")
  tab.click("Add a child of Cy, child 1 of contingent Al")
  tab.type("Full name of child 1 of child 1 of contingent Al", "Gus")
  tab.reload()
  expect tab.value("Relationship to you of contingent 1") == "son"
  expect tab.value("Share of contingent 1") == "60"
  expect tab.is_checked("Down the family, if contingent Al dies")
  expect tab.value("Full name of child 1 of child 1 of contingent Al") == "Gus"
}

test "only a beneficiary has a limit, and their card says what it covers once it's typed" {
  tab = open_saved(mother_with_a_limit(limit: ""), "/name")
  add_contingent(tab, 1, "Zoe", "100", "Down the family")
  expect tab.count(css(".limit input")) == 3 and tab.count(css(".limit small")) == 0
  tab.type("At most, for beneficiary 1", "50000")
  tab.reload()
  expect tab.value("At most, for beneficiary 1") == "50000"
  expect tab.has_text(css("#contingents hgroup"), "They also divide any excess")
  expect tab.texts(css(".limit small")) == [
    "Any excess goes to the living beneficiaries who have no limit. "
      + "The limit is on this share alone, so Mae Lee may receive more from other shares.",
  ]
}

test "a limit that can't be read, or one on every card, leaves the form unfinished" {
  tab = open_saved(mother_with_a_limit(limit: "50k"), "/name")
  mistakes = tab.texts(css(`[aria-label="Beneficiary 1"] .mistake`))
  expect mistakes.size == 1 and tab.texts(css(".to-do li")) == mistakes
  tab.click(mistakes[0])
  expect tab.is_focused("At most, for beneficiary 1")

  for number in 1..=3 { tab.type("At most, for beneficiary {number}", "50,000") }
  tab.click("Review")
  expect tab.texts(css(".unfinished li")) == [
    "Every beneficiary has a limit. Leave “At most” blank for at least one, to receive any excess.",
  ]
}

test "at any width, a share and a limit show their longest values" {
  set_time_limit(120s)
  tab = open_saved(wife_or_else_children(), "/name")
  tab.type("Share of beneficiary 1", "100.00")
  tab.type("Share of contingent 1", "100.00%")
  tab.type("At most, for beneficiary 1", "$999,999,999.99")
  for width in [320, 390, 640, 1000, 1280] {
    tab.resize(width, 800)
    expect not tab.overflows_horizontally(css("html"))
    for field in ["Share of beneficiary 1", "Share of contingent 1", "At most, for beneficiary 1"] {
      expect not tab.overflows_horizontally(field)
    }
  }
}
