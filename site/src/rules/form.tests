import ./example { example_form }

fn percents(form: Form) -> List<Text> { form.entries.filter_map(entry => entry.terms()?.percent) }

test "a new beneficiary gets what's left, or a blank if nothing is" {
  var form = Form()
  first = form.add_beneficiary()
  expect percents(form) == ["100"]
  form.change_terms(first, (edit terms) => terms.percent = "62.5")
  _ = form.add_beneficiary()
  _ = form.add_beneficiary()
  expect percents(form) == ["62.5", "37.5", ""]
}

test "equal shares total exactly 100" {
  var form = Form()
  form.split_equally()
  for _ in 0..3 { _ = form.add_beneficiary() }
  form.split_equally()
  expect percents(form) == ["33.34", "33.33", "33.33"] and form.total_percent() == 100
}

test "removing a beneficiary removes their children, grandchildren and backups, and nobody else" {
  var form = example_form()
  ann = form.add_beneficiary()
  child = form.add(:child_of(ann))
  form.add(:backup_for(ann))
  form.add(:child_of(child))
  form.remove(ann)
  expect form.entries == example_form().entries
}

test "a change to an entry that has gone does nothing" {
  var form = example_form()
  form.rename(99, "Nobody")
  form.change_terms(99, (edit terms) => terms.percent = "1")
  form.remove(99)
  expect form == example_form()
}
