// The figures that the review page shows, which are a row for each person and the remainder.
import ./money { Money }
import ./payout { Outcome, Payment, Payout, cents_in, cents_to, pay_out }
import ./plan { PersonId, Plan }
import ./roster { Member, roster }

part proofs/statement

pub data Row { member: Member, amount: Money, is_dead: Bool }

pub type Statement {
  pub readonly payout: Payout,
  pub readonly rows: List<Row>,
  pub readonly paid: Money,
  pub readonly unassigned: Money,
}
  // The rows and the unassigned remainder add up to the sample, to the cent.
  claim @rows.sum(row => row.amount.units) == @paid.units
  claim @paid.units + @unassigned.units == @payout.sample.units
  // A row is crossed out just when its person is, and then it has nothing.
  claim every row in @rows { row.is_dead == @payout.dead.has(row.member.id) }
  claim every row in @rows {
    if row.is_dead { row.amount == 0 }
  }
  // A row has all that's paid to its person, who has no other.
  claim every row in @rows {
    row.amount.units
      == @payout.net_shares.sum(outcome => cents_to(row.member.id, outcome.payments))
        + @payout.excesses.sum(excess => cents_to(row.member.id, excess.payments))
  }
  claim @rows.all_distinct(row => row.member.id)

pub fn Statement.new(plan: Plan, sample: Money, dead: [PersonId]) -> Statement {
  require sample >= 0
  claim result.payout == pay_out(plan, sample, dead)
  claim every id: PersonId {
    if plan.names(id) {
      any row in result.rows { row.member.id == id }
    }
  }

  payout = pay_out(plan, sample, dead)
  members = roster(plan)
  rows = members.map(member => Row {
    member,
    amount: payout.paid_to(member.id),
    is_dead: dead.has(member.id),
  })

  proof rows_hold_every_outcome(rows, payout.net_shares + payout.excesses)
  paid = rows.sum(row => row.amount)
  unassigned = payout.unassigned()
  Statement { payout, rows, paid, unassigned }
}
