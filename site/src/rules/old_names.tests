import ./form { Terms }

test "a notice gives each place where the old name is still used, once" {
  var form = Form()
  mae = form.add(:beneficiary(Terms {}), name: "Mae")
  edited = form.add(:child_of(mae), name: "Albert")
  for _ in 0..2 { form.add(:backup_for(mae), name: "AL") }
  form.add(:child_of(form.add(:child_of(mae), name: "Bo")), name: " al ")
  form.add(:child_of(form.add(:child_of(mae))), name: "Al")
  form.add(:beneficiary(Terms {}), name: "Al")
  form.add(:child_of(form.add(:contingent(Terms {}))), name: "Al")
  form.add(:contingent(Terms {}), name: "Al")
  expect OldName { row: edited, name: "Al" }.notice(form).starts_with(
    "Al is still named as a backup for Mae, named as a child of Bo, named as a grandchild of Mae, "
      + "a beneficiary, named as a child of contingent 1 and a contingent, and now counts"
  )
}

test "two blank rows don't share a name" {
  var form = Form()
  first = form.add_card(:beneficiary)
  _ = form.add_card(:contingent)
  expect shared_name(form, first) is none
}

test "the places in a notice don't run together if a name in them has a comma" {
  var form = Form()
  mae = form.add(:beneficiary(Terms {}), name: "Lee, Mae")
  form.add(:child_of(mae), name: "Al")
  form.add(:contingent(Terms {}), name: "Al")
  expect OldName { row: mae, name: "Al" }.notice(form)
    .starts_with("Al is still named as a child of Lee, Mae; and a contingent, and now counts")
}
