// Finds the gaps in a plan. A gap is a share, or a share's excess, that one death would leave
// without a recipient.
import ./money { Money }
import ./payout { pay_out }
import ./plan { Person, PersonId, Plan, Share }

pub type Stranded = share | excess

pub data Gap { share: Share, stranded: Stranded, death_of: Person }

pub fn gap_in(share: Share) -> Gap { Gap { share, stranded: :share, death_of: share.beneficiary } }

pub spec fn lists_excess(gaps: [Gap], share: Share, death: PersonId) -> Bool {
  any gap in gaps {
    gap.share == share and gap.stranded == :excess and gap.death_of.id == death
  }
}

pub fn gaps_in(plan: Plan) -> List<Gap> {
  claim every gap in result {
    plan.shares.has(gap.share) and match gap.stranded {
      :share => plan.route(gap.share, [gap.death_of.id]) == :nobody
      :excess => gap.share.limit is not none and plan.excess_route([gap.death_of.id]) == :nobody
    }
  }

  // For a share, only its beneficiary's own death has to be tried.
  claim every share in plan.shares {
    every id: PersonId {
      if plan.route(share, [id]) == :nobody { result.has(gap_in(share)) }
    }
  }

  claim every share in plan.shares {
    every id: PersonId {
      if share.limit is not none and plan.excess_route([id]) == :nobody {
        lists_excess(result, share, id)
      }
    }
  }

  lapsing = plan.shares.filter(share => plan.route(share, [share.beneficiary.id]) == :nobody)
  lapsing.map(gap_in) + excess_gaps(plan)
}

// One death can strand an excess only if there's just one beneficiary with no limit. The sample
// doesn't come into it, since the policy may outgrow any limit.
fn excess_gaps(plan: Plan) -> List<Gap> {
  unlimited = plan.shares.first_where(share => share.limit is none)
    else panic("a plan has a share with no limit")
  if plan.excess_route([unlimited.beneficiary.id]) != :nobody { return [] }
  plan.shares
    .filter(share => share.limit is not none)
    .map(share => Gap { share, stranded: :excess, death_of: unlimited.beneficiary })
}

// This tells a gap from the plan's others, and stays the same while its share is edited.
pub fn Gap.id(self) -> (PersonId, Stranded) { (@share.beneficiary.id, @stranded) }

// Whoever dies and whatever the amount, not a cent goes unassigned except through a gap.
pub proof fn one_death_strands_only_gaps(plan: Plan, sample: Money, id: PersonId) {
  require sample >= 0
  claim if pay_out(plan, sample, [id]) returns payout {
    every at, outcome in payout.net_shares {
      if outcome.unassigned != 0 { gaps_in(plan).has(gap_in(plan.shares[at])) }
    }
  }

  claim if pay_out(plan, sample, [id]) returns payout {
    every at, excess in payout.excesses {
      if excess.unassigned != 0 { lists_excess(gaps_in(plan), plan.shares[at], id) }
    }
  }
}
