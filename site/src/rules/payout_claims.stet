// What payout.stet is proved to do. None of this runs. The first four functions are what `pay_out`
// claims of its result, and the last two compare one payout with another.
part of payout

// Each share is worth its percentage. Not even an odd cent of it, or of its excess, depends on who
// has died.
spec fn is_cut_into_shares(payout: Payout, plan: Plan, sample: Money) -> Bool {
  worths = share_amounts(plan, sample)
  every at, share in plan.shares {
    is_within_a_cent(payout.worth(at), sample, share.percent.units, 100_00)
      and is_cut_at_limit(share, worths[at], payout.net_shares[at], payout.excesses[at])
  }
}

// Each share and each excess goes to just the people who are due it, and each has their fraction.
spec fn goes_to_those_due(payout: Payout, plan: Plan, dead: [PersonId]) -> Bool {
  (every at, outcome in payout.net_shares {
    follows_route(outcome, plan.route(plan.shares[at], dead))
      and pay_portions(outcome.payments, outcome.amount, portions_of(plan, plan.shares[at], dead))
  }) and every excess in payout.excesses { follows_excess_rule(excess, plan, dead) }
}

// These are said without the portions, so that a mistake in those can't hide them.
spec fn harms_nobody(payout: Payout, plan: Plan, dead: [PersonId]) -> Bool {
  (every at, outcome in payout.net_shares {
    keeps_to_limit(outcome, plan.shares[at])
      and stays_if_living(outcome, plan.shares[at].beneficiary, dead)
      and disinherits_nobody(outcome, plan, plan.shares[at], dead)
      and pays_no_stranger(outcome, plan)
      and strands_nothing_needlessly(outcome, plan, dead)
      and if outcome.route == :contingents { suit_the_contingents(outcome.payments, plan, dead) }
  })
    and every excess in payout.excesses {
      suits_the_unlimited(excess, plan, dead)
        and pays_no_stranger(excess, plan)
        and strands_nothing_needlessly(excess, plan, dead)
    }
}

// Each share and each excess is settled by itself.
spec fn is_settled_separately(payout: Payout, plan: Plan, dead: [PersonId]) -> Bool {
  (every at, outcome in payout.net_shares {
    settle(plan, plan.shares[at], outcome.amount, dead) returns _
      and outcome == settle(plan, plan.shares[at], outcome.amount, dead)
  })
    and every excess in payout.excesses {
      settle_excess(plan, excess.amount, dead) returns _
        and excess == settle_excess(plan, excess.amount, dead)
    }
}

pub spec fn cents_in(payments: [Payment]) -> Int { payments.sum(payment => payment.amount.units) }

pub spec fn cents_to(id: PersonId, payments: [Payment]) -> Int {
  payments.sum(payment => if payment.to == id { payment.amount.units } else { 0 })
}

spec fn go_to_the_living(payments: [Payment], dead: [PersonId]) -> Bool {
  every payment in payments { not dead.has(payment.to) and payment.amount >= 0 }
}

spec fn is_cut_at_limit(share: Share, worth: Money, left: Outcome, excess: Outcome) -> Bool {
  if share.limit is some(limit) and worth > limit {
    left.amount == limit and excess.amount.units == worth.units - limit.units
  } else {
    left.amount == worth and excess.amount == 0
  }
}

// A share is unassigned only if it has nobody to go to, and then all of it is.
pub spec fn follows_route(outcome: Outcome, route: Route) -> Bool {
  outcome.route == route and outcome.unassigned == if route == :nobody { outcome.amount } else { 0 }
}

spec fn follows_excess_rule(excess: Outcome, plan: Plan, dead: [PersonId]) -> Bool {
  if excess.amount == 0 { return excess.payments.is_empty() and excess.unassigned == 0 }
  follows_route(excess, plan.excess_route(dead))
    and pay_portions(excess.payments, excess.amount, portions_of_excess(plan, dead))
}

// There's a payment for each portion and no other, and it's that fraction of the amount.
spec fn pay_portions(payments: [Payment], amount: Money, due: [Portion]) -> Bool {
  payments.size == due.size
    and every at, portion in due { pays_portion(payments[at], amount, portion) }
}

spec fn pays_portion(payment: Payment, amount: Money, portion: Portion) -> Bool {
  payment.to == portion.to.id
    and payment.name == portion.to.name
    and is_within_a_cent(payment.amount, amount, portion.weight, portion.whole)
}

// What's left of a share is never more than its limit, whoever receives it.
spec fn keeps_to_limit(outcome: Outcome, share: Share) -> Bool {
  if share.limit is some(limit) {
    cents_in(outcome.payments) + outcome.unassigned.units <= limit.units
  }
}

// A living beneficiary never loses any of what's left.
spec fn stays_if_living(outcome: Outcome, beneficiary: Person, dead: [PersonId]) -> Bool {
  dead.has(beneficiary.id)
    or (outcome.payments is [only] and only.to == beneficiary.id and only.amount == outcome.amount)
}

// A share that's to pass down doesn't leave the family while any of them lives, and nobody who was
// chosen and is living is passed over.
spec fn disinherits_nobody(outcome: Outcome, plan: Plan, share: Share, dead: [PersonId]) -> Bool {
  (head, payments) = (share.beneficiary, outcome.payments)
  if not dead.has(head.id) { return true }
  match share.lapse {
    :down => reach_the_living(payments, head.children, dead)
      and if has_living_line(head, dead) {
        outcome.unassigned == 0 and every payment in payments { line_of(head).has(payment.to) }
      }
    :across => reach_the_living(payments, plan.shares.map(other => other.beneficiary), dead)
    :backups => reach_the_living(payments, share.backups, dead)
  }
}

// Only people whom the plan names are paid.
spec fn pays_no_stranger(outcome: Outcome, plan: Plan) -> Bool {
  every payment in outcome.payments { plan.names(payment.to) }
}

// Nothing is unassigned while any contingent counts.
spec fn strands_nothing_needlessly(outcome: Outcome, plan: Plan, dead: [PersonId]) -> Bool {
  if plan.has_contingent_who_counts(dead) { outcome.unassigned == 0 }
}

// No living contingent is passed over, and nobody takes the place of one whose choice was across.
spec fn suit_the_contingents(payments: [Payment], plan: Plan, dead: [PersonId]) -> Bool {
  reach_the_living(payments, plan.contingents.map(it => it.person), dead)
    and every payment in payments { is_for_a_contingent(payment, plan) }
}

spec fn is_for_a_contingent(payment: Payment, plan: Plan) -> Bool {
  any it in plan.contingents {
    payment.to == it.person.id or (it.lapse == :down and line_of(it.person).has(payment.to))
  }
}

// While a beneficiary with no limit lives, no excess passes them over, is stranded, or reaches
// anyone but such a beneficiary.
spec fn suits_the_unlimited(excess: Outcome, plan: Plan, dead: [PersonId]) -> Bool {
  unlimited = plan.shares.filter(share => share.limit is none).map(share => share.beneficiary)
  if excess.amount > 0 and any person in unlimited { not dead.has(person.id) } {
    excess.unassigned == 0
      and reach_the_living(excess.payments, unlimited, dead)
      and every payment in excess.payments {
        any person in unlimited { person.id == payment.to }
      }
  }
}

spec fn reach_the_living(payments: [Payment], people: [Person], dead: [PersonId]) -> Bool {
  every person in people {
    dead.has(person.id) or any payment in payments { payment.to == person.id }
  }
}

// The page says that the payments stay the same while every beneficiary is living.
pub proof fn only_a_beneficiarys_death_moves_money(plan: Plan, sample: Money, dead: [PersonId]) {
  require sample >= 0 and every share in plan.shares { not dead.has(share.beneficiary.id) }
  claim if pay_out(plan, sample, dead) returns payout and pay_out(plan, sample, []) returns usual {
    (every at, outcome in payout.net_shares { outcome == usual.net_shares[at] })
      and every at, excess in payout.excesses { excess == usual.excesses[at] }
  }

  if pay_out(plan, sample, dead) returns payout and pay_out(plan, sample, []) returns usual {
    prove every at, outcome in payout.net_shares { outcome == usual.net_shares[at] } by {
      share_is_settled_as_usual(plan, plan.shares[at], outcome.amount, dead)
    }

    prove every at, excess in payout.excesses { excess == usual.excesses[at] } by {
      excess_is_settled_as_usual(plan, excess.amount, dead)
    }
  }
}

// Naming contingents changes nothing about a share or an excess, unless all of it would have been
// unassigned.
pub proof fn contingents_take_only_what_was_unassigned(
  plan: Plan,
  without: Plan,
  sample: Money,
  dead: [PersonId],
) {
  require sample >= 0 and without.shares == plan.shares and without.contingents.is_empty()
  claim if pay_out(plan, sample, dead) returns payout
      and pay_out(without, sample, dead) returns usual {
    every at, before in usual.net_shares {
      payout.net_shares[at] == before
        or (before.payments.is_empty() and before.unassigned == payout.net_shares[at].amount)
    }
  }

  claim if pay_out(plan, sample, dead) returns payout
      and pay_out(without, sample, dead) returns usual {
    every at, before in usual.excesses {
      payout.excesses[at] == before
        or (before.payments.is_empty() and before.unassigned == payout.excesses[at].amount)
    }
  }
}
