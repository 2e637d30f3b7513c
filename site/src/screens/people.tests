import test_tabs { css, open_tab }
import ../steps { add_beneficiary }

with test_tabs

test "the summary follows the shares, and says how far they are from 100%" {
  tab = open_tab("/name")
  expect tab.texts(css(".to-do li")) == ["Name at least one beneficiary."]
  add_beneficiary(tab, 1, "Ann", "62.5", "Across to the others")
  add_beneficiary(tab, 2, "Bob", "20", "Across to the others")
  expect tab.texts(css(".total")) == ["82.5% given out"]
  expect tab.texts(css(".legend li")) == ["Ann 62.5%", "Bob 20%"]
  expect (tab.attribute(css(".share-bar .tint-0"), "style") else "").contains("62.5%")
  expect tab.texts(css(".to-do li")) == ["The shares total 82.5%. Give out the other 17.5%."]
  tab.click("Make the shares equal")
  expect tab.value("Share of beneficiary 2") == "50" and tab.count(css(".to-do li")) == 0
}

test "a new beneficiary's blanks aren't marked as mistakes, and the list leads to each" {
  tab = open_tab("/name")
  tab.click("Add a beneficiary")
  expect tab.is_focused("Full name of beneficiary 1") and tab.count(css(".mistake")) == 0
  tab.click("Choose where the share goes if beneficiary 1 dies first.")
  expect tab.is_focused("Down the family, if beneficiary 1 dies")
  tab.type("Share of beneficiary 1", "half")
  expect tab.texts(css(".mistake"))
    == ["Give beneficiary 1 a share from 0.01% to 100%, with at most two decimals."]
}

test "a half-filled form is still there after a reload" {
  tab = open_tab("/name")
  add_beneficiary(tab, 1, "Ann", "1/3", "Straight to a backup")
  tab.type("Relationship to you of beneficiary 1", "niece")
  tab.reload()
  expect tab.value("Share of beneficiary 1") == "1/3"
  expect tab.value("Relationship to you of beneficiary 1") == "niece"
  expect tab.is_checked("Straight to a backup, if Ann dies")
}

test "removing one beneficiary leaves the next one's entries alone" {
  tab = open_tab("/name")
  add_beneficiary(tab, 1, "Ann", "60", "Down the family")
  add_beneficiary(tab, 2, "Bob", "40", "Across to the others")
  tab.click("Remove beneficiary 1")
  expect tab.texts(css(".legend li")) == ["Bob 40%"]
  expect tab.is_checked("Across to the others, if Bob dies")
}
