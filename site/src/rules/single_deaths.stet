// Tries each person's death by itself.
import ./consequences { explain_shares }
import ./money { Money }
import ./payout { Payout, pay_out }
import ./plan { PersonId, Plan }
import ./roster { roster }

// What one death would do. It has no sentences if the payments would stay as they are.
pub data SingleDeath {
  key id: PersonId,
  name: Text,
  sentences: List<Text>,
  unassigned: Money,
  leaves_gap: Bool,
}

pub fn single_deaths(plan: Plan, sample: Money) -> List<SingleDeath> {
  usual = pay_out(plan, sample, [])
  roster(plan).map(member => {
    payout = pay_out(plan, sample, [member.id])
    SingleDeath {
      id: member.id,
      name: member.name,
      sentences: explain_shares(plan, payout, at => has_moved(at, payout, usual)),
      unassigned: payout.unassigned(),
      leaves_gap: payout.net_shares.any(outcome => outcome.route == :nobody)
        or payout.excesses.any(excess => excess.route == :nobody),
    }
  })
}

// A living beneficiary's excess isn't put down to a death that doesn't change where it goes.
fn has_moved(at: Int, payout: Payout, usual: Payout) -> Bool {
  payout.net_shares[at].route != :kept or payout.excesses[at] != usual.excesses[at]
}
