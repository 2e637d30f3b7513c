// Adding the payments up by person gives the same total as adding them up by share.
part of statement

spec fn has_row(rows: [Row], id: PersonId) -> Bool {
  any row in rows { row.member.id == id }
}

spec fn cents_in_row(row: Row, payment: Payment) -> Int {
  if payment.to == row.member.id { payment.amount.units } else { 0 }
}

proof fn rows_hold_every_payment(rows: [Row], payments: [Payment]) {
  require rows.all_distinct(row => row.member.id)
  require every payment in payments { has_row(rows, payment.to) }
  claim rows.sum(row => cents_to(row.member.id, payments)) == cents_in(payments)

  sum_by_rows_or_columns(
    rows,
    payments,
    (row, payment) => cents_in_row(row, payment),
    row => cents_to(row.member.id, payments),
    payment => payment.amount.units,
  )
}

proof fn rows_hold_every_outcome(rows: [Row], outcomes: [Outcome]) {
  require rows.all_distinct(row => row.member.id)
  require every outcome in outcomes {
    every payment in outcome.payments { has_row(rows, payment.to) }
  }

  require every row in rows {
    row.amount.units == outcomes.sum(outcome => cents_to(row.member.id, outcome.payments))
  }

  claim rows.sum(row => row.amount.units) == outcomes.sum(outcome => cents_in(outcome.payments))

  prove every outcome in outcomes {
    rows.sum(row => cents_to(row.member.id, outcome.payments)) == cents_in(outcome.payments)
  } by {
    rows_hold_every_payment(rows, outcome.payments)
  }

  sum_by_rows_or_columns(
    rows,
    outcomes,
    (row, outcome) => cents_to(row.member.id, outcome.payments),
    row => row.amount.units,
    outcome => cents_in(outcome.payments),
  )
}
