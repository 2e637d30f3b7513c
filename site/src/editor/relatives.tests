import test_tabs { css, open_tab, role }
import ../testing/forms { wife_or_else_children }
import ../testing/steps { add_beneficiary, open_saved }

with test_tabs

test "a gap is pointed out on its card until someone is named to fill it" {
  set_time_limit(120s)
  tab = open_tab("/name")
  add_beneficiary(tab, 1, "Ann", "100", "Down the family")
  expect tab.texts(css(".beneficiary .gap")) == [
    "If Ann dies first, 100% of the payment has no recipient, because no children are listed and no backup is named. "
      + "A contingent beneficiary would close this gap.",
  ]
  tab.click("Add a child of Ann")
  expect tab.count(css(".beneficiary .gap")) == 1
  tab.type("Full name of child 1 of Ann", "Bob")
  expect tab.count(css(".beneficiary .gap")) == 0
  tab.click("Across to the others, if Ann dies")
  expect tab.has_text(css(".beneficiary .gap"), "no other beneficiary is living")
  tab.click("Add a backup for Ann")
  tab.type("Full name of backup 1 for Ann", "Cat")
  expect tab.count(css(".beneficiary .gap")) == 0
  tab.click("Remove backup 1 for Ann")
  expect tab.count(css(".beneficiary .gap")) == 1
}

test "pressing Add twice makes one blank row" {
  tab = open_tab("/name")
  add_beneficiary(tab, 1, "Ann", "100", "Down the family")
  for _ in 0..2 { tab.click("Add a child of Ann") }
  expect tab.count(css(".name-row")) == 1 and tab.is_focused("Full name of child 1 of Ann")
}

test "someone who is already named is suggested, and brings their children along" {
  set_time_limit(120s)
  tab = open_tab("/name")
  add_beneficiary(tab, 1, "Ann", "50", "Down the family")
  add_beneficiary(tab, 2, "Bob Lee", "50", "Down the family")
  tab.click("Add a child of Ann")
  tab.type("Full name of child 1 of Ann", "bo")
  tab.click(role(:option, "Bob Lee"))
  tab.click("Add a child of Bob Lee, child 1 of Ann")
  tab.type("Full name of child 1 of child 1 of Ann", "Cat")
  expect tab.texts(css(".elsewhere")) == ["Also counted, from elsewhere on this form: Cat"]
  expect tab.count(css(".gap")) == 0
}

test "a son who has his father's name has to be told apart" {
  tab = open_tab("/name")
  add_beneficiary(tab, 1, "Bob Lee", "100", "Down the family")
  tab.click("Add a child of Bob Lee")
  tab.type("Full name of child 1 of Bob Lee", "Bob Lee")
  expect tab.has_text(css(".mistake"), "Bob Lee can't be their own descendant.")
  tab.type("Full name of child 1 of Bob Lee", "Bob Lee Jr.")
  expect tab.count(css(".mistake")) == 0
}

test "the hints say what the children and the backups are for under each choice" {
  tab = open_tab("/name")
  add_beneficiary(tab, 1, "Ann", "100", "Down the family")
  hints = css(".names p small")
  expect tab.texts(hints) == [
    "Only those that you list can take over.",
    "They step in if no listed descendant is living.",
  ]
  tab.click("Across to the others, if Ann dies")
  expect tab.texts(hints) == [
    "The share passes them by, unless they're also beneficiaries or backups.",
    "They step in if no other beneficiary is living.",
  ]
  tab.click("Straight to a backup, if Ann dies")
  expect tab.texts(hints)[1] == "Those who are living take equal parts."
}

test "a child who is also the backup isn't said to be passed by" {
  tab = open_tab("/name")
  add_beneficiary(tab, 1, "Ann", "100", "Straight to a backup")
  for (button, row) in [("child of", "child 1 of"), ("backup for", "backup 1 for")] {
    tab.click("Add a {button} Ann")
    tab.type("Full name of {row} Ann", "Bob")
  }

  expect tab.texts(css(".names p small"))[0]
    == "The share passes them by, unless they're also backups."
}

test "a card says when its share goes straight to the contingents" {
  set_time_limit(120s)
  tab = open_saved(wife_or_else_children(), "/name")
  notice = css(".beneficiary .alert")
  tab.click("Add a backup for Wendy Lee")
  expect tab.texts(notice) == [
    "No backup is named, so if Wendy Lee dies first, this share goes straight to the contingents.",
  ]
  tab.type("Full name of backup 1 for Wendy Lee", "Sam Roe")
  expect tab.count(notice) == 0
  for button in ["backup 1 for Wendy Lee", "contingent 2", "contingent 1"] {
    tab.click("Remove {button}")
  }

  expect tab.count(notice) == 0 and tab.count(css(".beneficiary .gap")) == 1
}

test "a contingent's card says whether their children take over" {
  expect open_saved(wife_or_else_children(), "/name").texts(css(".contingent .names p small"))
    == ["Only those that you list can take over.", "This share doesn't pass down to them."]
}
