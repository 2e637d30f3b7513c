// Finds the gaps in a plan. A gap is a share that one death would leave without a recipient.
import ./money { Money }
import ./payout { pay_out }
import ./plan { PersonId, Plan, Share }

// Only the beneficiary's own death has to be tried, as the second claim shows.
pub fn gaps_in(plan: Plan) -> List<Share> {
  claim every gap in result { plan.route(gap, [gap.beneficiary.id]) == :nobody }
  claim every share in plan.shares {
    every id: PersonId {
      if plan.route(share, [id]) == :nobody { result.has(share) }
    }
  }

  plan.shares.filter(share => plan.route(share, [share.beneficiary.id]) == :nobody)
}

// Whoever dies and whatever the amount, not a cent goes unassigned from a share that isn't a gap.
pub proof fn one_death_strands_only_gaps(plan: Plan, sample: Money, id: PersonId) {
  require sample >= 0
  claim if pay_out(plan, sample, [id]) returns payout {
    every at, outcome in payout.outcomes {
      if outcome.unassigned != 0 { gaps_in(plan).has(plan.shares[at]) }
    }
  }
}
