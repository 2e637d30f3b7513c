import ../testing/plans { ids_of, three_families }

test "someone who inherits twice has one row, and those who get nothing have theirs" {
  statement = Statement(three_families(), 1000, ids_of(["Ann", "Bob", "Cat", "Dee"]))
  expect statement.rows.map(row => "{row.member.name} {row.amount}").join(", ")
    == "Ann 0.00, Dee 0.00, Fay 125.00, Gus 125.00, Eli 350.00, Bob 0.00, Ivy 0.00, Cat 0.00, Hal 100.00"
  expect statement.paid == 700 and statement.unassigned == 300
}
