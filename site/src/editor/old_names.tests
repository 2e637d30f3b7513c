import random
import test_tabs { BrowserTab, css, open_tab, role }
import unicode
import ../rules/form { EntryId, Form }
import ../testing/drawn { cast, drawn_form }
import ../testing/forms { entry_for, son_named_twice }
import ../testing/steps { is_signed, open_example, open_saved, try_to_sign }

with test_tabs

const als_card = "Full name of beneficiary 2"
const maes_child = "Full name of child 1 of Mae Lee"

fn notices(tab: BrowserTab) -> List<Text> { tab.texts(css(".old-name")) }

fn notice(name: Str, places: Str) -> Text {
  "{name} is still {places}, and now counts as a different person from this one. "
    + "If they're one person, give them the same name everywhere."
}

fn type_by_keys(tab: BrowserTab, field: Str, name: Str) {
  for size in 0..=name.size { tab.type(field, name[..size]) }
}

test "correcting a name on a card says where the old one is still used, until that's corrected" {
  set_time_limit(120s)
  tab = open_saved(son_named_twice(), "/name")
  for size in 0..="Albert Lee".size {
    tab.type(als_card, "Albert Lee"[..size])
    expect tab.texts(css("#card-3 .old-name")) == [notice("Al Lee", "named as a child of Mae Lee")]
  }

  expect tab.value(maes_child) == "Al Lee" and notices(tab).size == 1
  type_by_keys(tab, maes_child, "Albert Lee")
  expect notices(tab).is_empty()

  tab.click("Review")
  for name in ["Mae Lee", "Albert Lee"] { tab.click("Cross out {name}") }
  expect tab.texts(css(".paid .name, .paid .amount")) == ["Cy Lee", "$500,000.00"]
}

test "the notice blocks nothing, and isn't printed" {
  set_time_limit(120s)
  tab = open_saved(son_named_twice(), "/name")
  tab.type(als_card, "Albert Lee")
  expect tab.is_visible(css(".old-name"))
  tab.set_printing(true)
  expect not tab.is_visible(css(".old-name"))
  tab.set_printing(false)

  tab.click("See who would receive what")
  tab.click("Read it and sign")
  try_to_sign(tab, "Tom Lee")
  expect is_signed(tab) and not tab.screen().contains("different person")
}

test "a child's row has the notice too, and Undo takes it away" {
  set_time_limit(120s)
  tab = open_saved(son_named_twice(), "/name")
  type_by_keys(tab, maes_child, "Albert Lee")
  expect tab.texts(css("#card-1 .name-row + .old-name")) == [notice("Al Lee", "a beneficiary")]
  tab.click("Undo")
  expect notices(tab).is_empty() and tab.value(maes_child) == "Al Lee"
}

test "new capitals, a name that no other row had, or typing past someone's name brings no notice" {
  set_time_limit(120s)
  tab = open_saved(son_named_twice(), "/name")
  type_by_keys(tab, als_card, "AL LEE")
  expect notices(tab).is_empty()
  type_by_keys(tab, "Full name of child 1 of AL LEE", "Cyrus Lee")
  expect notices(tab).is_empty()

  tab.click("Add a backup for Mae Lee")
  for size in 1..="Al Leeson".size {
    tab.type("Full name of backup 1 for Mae Lee", "Al Leeson"[..size])
    expect notices(tab).is_empty()
  }
}

test "a notice outlasts more typing in its row, and goes when the old name is picked again" {
  set_time_limit(120s)
  tab = open_saved(son_named_twice(), "/name")
  tab.type(maes_child, "Albert")
  tab.type("Share of beneficiary 1", "40")
  tab.type(maes_child, "Al")
  expect notices(tab) == [notice("Al Lee", "a beneficiary")]
  tab.click(role(:option, "Al Lee"))
  expect notices(tab).is_empty()
}

test "a row has a notice for each name that it has left, until Undo or a reload" {
  set_time_limit(120s)
  var form = son_named_twice()
  form.add(:backup_for(entry_for(form, "Mae Lee")), name: "Bo Lee")
  tab = open_saved(form, "/name")
  tab.type(als_card, "Bo Lee")
  tab.press("tab")
  tab.type(als_card, "Di Lee")
  first = notice("Al Lee", "named as a child of Mae Lee")
  expect tab.texts(css("#card-3 .old-name p"))
    == [first, notice("Bo Lee", "named as a backup for Mae Lee")]
  tab.click("Undo")
  expect notices(tab) == [first]
  tab.reload()
  expect notices(tab).is_empty() and tab.value(als_card) == "Bo Lee"
}

test "the suggestions don't cover a notice" {
  set_time_limit(120s)
  tab = open_saved(son_named_twice(), "/name")
  tab.type(maes_child, "Al")
  option = tab.bounding_box(role(:option, "Al Lee"))
  expect option.y + option.height <= tab.bounding_box(css(".old-name")).y
}

test "a notice goes with the last row that has the old name, and only Undo brings it back" {
  set_time_limit(120s)
  tab = open_saved(son_named_twice(), "/name")
  tab.type(als_card, "Albert Lee")
  tab.click("Remove child 1 of Mae Lee")
  expect notices(tab).is_empty()
  tab.click("Undo")
  expect notices(tab).size == 1

  tab.click("Redo")
  tab.click("Add a child of Mae Lee")
  tab.type(maes_child, "Al Lee")
  expect notices(tab).is_empty()
}

test "a notice goes when another tab corrects the other row" {
  set_time_limit(120s)
  tab = open_saved(son_named_twice(), "/name")
  tab.type(als_card, "Albert Lee")
  other = open_tab("/name")
  other.type("Share of beneficiary 1", "40")
  expect notices(tab).size == 1 and notices(other).is_empty()
  other.type(maes_child, "Albert Lee")
  expect notices(tab).is_empty() and notices(other).is_empty()
}

test "the example doesn't take over a notice from the form that it replaces" {
  set_time_limit(120s)
  tab = open_example()
  tab.type("Full name of backup 1 for Elena Marsh", "Maya Lin")
  tab.press("tab")
  tab.type("Full name of backup 1 for Elena Marsh", "Maya Roe")
  expect notices(tab).size == 1
  for button in ["Naming Your Beneficiaries", "Open the example", "Replace"] { tab.click(button) }
  expect tab.value("Full name of backup 1 for Elena Marsh") == "Sam Okafor"
  expect notices(tab).is_empty()
}

// The form, and each row that's due a notice, with the name that it was taken from.
data Model { form: Form, due: List<(EntryId, Text)> = [] }

fn plain(name: Str) -> Text { unicode.lower(name.trim()) }

fn Model.after_typing(self, row: EntryId, name: Str) -> Model {
  var form = copy @form
  before = plain(@form.entry(row)?.name else panic("the row is on the form"))
  form.rename(row, name)
  due = (@due + [(row, before)]).filter(((id, old_name)) => {
    holders = form.entries.filter(entry => plain(entry.name) == old_name)
    old_name != "" and not holders.is_empty() and holders.all(entry => entry.id != id)
  })

  Model { form, due }
}

fn expect_notices(tab: BrowserTab, model: Model) {
  expect tab.count(css(".old-name p")) == model.due.size
  for (row, old_name) in model.due {
    beside = tab.texts(css(":is(.basics, .name-row):has(#name-{row}) + .old-name p"))
    expect beside.any(words => plain(words).starts_with("{old_name} is still "))
  }
}

test "after any edits, just the rows that were taken from a name in use have a notice" {
  set_time_limit(120s)
  seed = u32(each(0..6))
  var dice = random.new(seed), model = Model { form: drawn_form(seed, has_contingents: true) }
  tab = open_saved(model.form, "/name")
  names = cast + ["Zed", "ZED ", ""]
  for _ in 0..10 {
    before = copy model
    row = model.form.entries[dice.below(model.form.entries.size)].id

    // A name that's only passed through on the way is never the old name.
    tab.focus("Erase the form")
    for name in ["Z", names[dice.below(names.size)], names[dice.below(names.size)]] {
      tab.type(css("#name-{row}"), name)
      model = before.after_typing(row, name)
      expect_notices(tab, model)
    }

    if dice.below(3) == 0 {
      tab.click("Undo")
      expect_notices(tab, before)
      tab.click("Redo")
      expect_notices(tab, model)
    }
  }
}
