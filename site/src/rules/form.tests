import ../testing/forms { entry_for, wife_or_else_children }
import ./example { example_form }

fn percents(form: Form) -> List<Text> { form.entries.filter_map(entry => entry.terms()?.percent) }

test "a new beneficiary gets what's left, or a blank if nothing is" {
  var form = Form()
  first = form.add_card(:beneficiary)
  expect percents(form) == ["100"]
  form.change_terms(first, (edit terms) => terms.percent = "62.5")
  _ = form.add_card(:beneficiary)
  _ = form.add_card(:beneficiary)
  expect percents(form) == ["62.5", "37.5", ""]
}

test "equal shares total exactly 100" {
  var form = Form()
  form.split_equally(:beneficiary)
  for _ in 0..3 { _ = form.add_card(:beneficiary) }
  form.split_equally(:beneficiary)
  expect percents(form) == ["33.34", "33.33", "33.33"] and form.total_percent(:beneficiary) == 100
}

test "removing a beneficiary removes their children, grandchildren and backups, and nobody else" {
  var form = example_form()
  ann = form.add_card(:beneficiary)
  child = form.add(:child_of(ann))
  form.add(:backup_for(ann))
  form.add(:child_of(child))
  form.remove(ann)
  expect form.entries == example_form().entries
}

test "a change to an entry that has gone does nothing" {
  var form = example_form()
  form.rename(99, "Nobody")
  form.change_terms(99, (edit terms) => terms.percent = "1")
  form.remove(99)
  expect form == example_form()
}

test "the contingents have their own 100% to give out and to make equal" {
  var form = wife_or_else_children()
  form.change_terms(entry_for(form, "Bo Lee"), (edit terms) => terms.percent = "15")
  _ = form.add_card(:contingent)
  _ = form.add_card(:beneficiary)
  expect percents(form) == ["100", "60", "15", "25", ""]
  form.split_equally(:beneficiary)
  expect percents(form) == ["50", "60", "15", "25", "50"]
  form.split_equally(:contingent)
  expect percents(form) == ["50", "33.34", "33.33", "33.33", "50"]
}

test "typing goes into its own field of its own card" {
  var form = Form()
  other = form.add_card(:beneficiary)
  card = form.add_card(:beneficiary)
  before = form.entry(other)
  form.type_in(:name(card), "Ann")
  form.type_in(:relationship(card), "niece")
  form.type_in(:percent(card), "25")
  form.type_in(:limit(card), "900")
  terms = Terms { relationship: "niece", percent: "25", limit: "900" }
  expect form.entry(card) == Entry { id: card, name: "Ann", role: :beneficiary(terms) }
  expect form.entry(other) == before
}
