import ../testing/plans { person, share }
import ./gaps { gaps_in }

test "a gap in a share with a limit is no larger than that" {
  plan = Plan {
    shares: [share(person("Ann"), 25, :backups, limit: 10), share(person("Ben"), 75, :across)],
  }

  expect gap_warning(plan, gaps_in(plan)[0])
    == "If Ann dies first, 25% of the payment, up to $10.00, has no recipient, because no backup is named."
}
