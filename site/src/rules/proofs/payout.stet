// The lemmas that payout.stet's claims need.
part of payout

// Rounding at each generation still leaves everyone within a cent of their exact fraction, since
// every portion on the way down is one part in a whole number.
proof fn pays_one_branch(
  payments: [Payment],
  part: Money,
  amount: Money,
  due: [Portion],
  branches: Int,
) {
  require branches > 0 and every portion in due { portion.weight == 1 }
  require pay_portions(payments, part, due) and is_within_a_cent(part, amount, 1, branches)
  claim pay_portions(payments, amount, divided_by(due, branches))
}

// The same goes for rounding once among the contingents, before a part passes down.
proof fn pays_one_contingent(
  payments: [Payment],
  part: Money,
  amount: Money,
  due: [Portion],
  weight: Int,
  whole: Int,
) {
  require every portion in due { portion.weight == 1 }
  require pay_portions(payments, part, due) and is_within_a_cent(part, amount, weight, whole)
  claim pay_portions(payments, amount, scaled_by(due, weight, whole))
}

proof fn nothing_is_due_to_a_dead_line(person: Person, dead: [PersonId]) {
  claim if not has_living_line(person, dead) { portions_down(person, dead).is_empty() }

  if not has_living_line(person, dead) {
    prove every child in person.children { portions_down(child, dead).is_empty() } by {
      nothing_is_due_to_a_dead_line(child, dead)
    }
  }
}

spec fn portions_of_branches(children: [Person], branches: Int, dead: [PersonId]) -> [Portion] {
  children.flat_map(child => divided_by(portions_down(child, dead), branches))
}

proof fn only_living_lines_count(parent: Person, heirs: [Person], dead: [PersonId]) {
  require dead.has(parent.id)
    and heirs == parent.children.filter(child => has_living_line(child, dead))
  claim portions_down(parent, dead) == portions_of_branches(heirs, heirs.size, dead)

  prove every child in parent.children {
    has_living_line(child, dead) or portions_down(child, dead).is_empty()
  } by {
    nothing_is_due_to_a_dead_line(child, dead)
  }

  filter_flat_map(
    parent.children,
    child => has_living_line(child, dead),
    child => divided_by(portions_down(child, dead), heirs.size),
  )
}

proof fn share_is_settled_as_usual(plan: Plan, share: Share, amount: Money, dead: [PersonId]) {
  require amount >= 0 and plan.shares.has(share) and not dead.has(share.beneficiary.id)
  claim if settle(plan, share, amount, dead) returns outcome
      and settle(plan, share, amount, []) returns usual {
    outcome == usual
  }
}

proof fn excess_is_settled_as_usual(plan: Plan, amount: Money, dead: [PersonId]) {
  require amount >= 0 and every share in plan.shares { not dead.has(share.beneficiary.id) }
  claim if settle_excess(plan, amount, dead) returns excess
      and settle_excess(plan, amount, []) returns usual {
    excess == usual
  }

  // Either way, it's divided among all who have no limit.
  spec unlimited = plan.shares.filter(share => share.limit is none)
  prove plan.surviving_unlimited_shares([]) == unlimited
}
