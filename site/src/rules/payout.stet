// Divides a sample payment under a plan, once some people have been crossed out. The spec
// functions in its claims are in payout_claims.stet.
import ./money { Money, divide, divide_equally, is_within_a_cent }
import ./plan {
  Person, PersonId, Plan, Route, Share, has_living_line, line_of, line_survives, surviving_lines,
}
import ./portions {
  Portion, divided_by, portions_across, portions_among, portions_down, portions_for_backups,
  portions_for_contingents, portions_of, portions_of_excess, scaled_by,
}

part payout_claims, proofs/payout

pub data Payment { to: PersonId, name: Text, amount: Money }

// What became of one share, once it was cut down to any limit, or of the excess that was cut off.
pub data Outcome { amount: Money, route: Route, payments: List<Payment>, unassigned: Money }

// A share within its limit keeps all its money, whoever has died. With an excess's own route, these
// $0.00 would seem to have moved, or to have been stranded.
const no_excess = Outcome { amount: 0, route: :kept, payments: [], unassigned: 0 }

// One scenario. Each of the plan's shares has two outcomes, at its own position in each list. Its
// net share is what's left of it after any limit, and its excess is the rest.
pub type Payout {
  pub readonly sample: Money,
  pub readonly dead: List<PersonId>,
  pub readonly net_shares: List<Outcome>,
  pub readonly excesses: List<Outcome>,
}
  // The payments and the unassigned remainder add up to the sample, to the cent.
  claim @net_shares.sum(outcome => cents_in(outcome.payments))
      + @net_shares.sum(outcome => outcome.unassigned.units)
      + @excesses.sum(excess => cents_in(excess.payments))
      + @excesses.sum(excess => excess.unassigned.units)
    == @sample.units
  // Nobody who is crossed out is paid, and no figure is negative to make the sum come out.
  claim every outcome in @net_shares {
    go_to_the_living(outcome.payments, @dead) and outcome.unassigned >= 0
  }
  claim every excess in @excesses {
    go_to_the_living(excess.payments, @dead) and excess.unassigned >= 0
  }

pub fn pay_out(plan: Plan, sample: Money, dead: [PersonId]) -> Payout {
  require sample >= 0
  claim result.sample == sample and result.dead == dead
  claim result.net_shares.size == plan.shares.size and result.excesses.size == plan.shares.size
  claim is_cut_into_shares(result, plan, sample)
  claim goes_to_those_due(result, plan, dead)
  claim harms_nobody(result, plan, dead)
  claim is_settled_separately(result, plan, dead)

  amounts = share_amounts(plan, sample)
  var net_shares = List<Outcome>(), excesses = List<Outcome>()
  for at, share in plan.shares {
    invariant net_shares.sum(outcome => cents_in(outcome.payments))
        + net_shares.sum(outcome => outcome.unassigned.units)
        + excesses.sum(excess => cents_in(excess.payments))
        + excesses.sum(excess => excess.unassigned.units)
      == amounts[..at].sum(amount => amount.units)

    left: Money = if share.limit is some(limit) { min(amounts[at], limit) } else { amounts[at] }
    net_shares.push(settle(plan, share, left, dead))
    excesses.push(settle_excess(plan, amounts[at] - left, dead))
  }

  Payout { sample, dead, net_shares, excesses }
}

fn share_amounts(plan: Plan, sample: Money) -> List<Money> {
  proved require sample >= 0

  divide(sample, plan.shares.map(share => share.percent.units))
}

fn settle(plan: Plan, share: Share, amount: Money, dead: [PersonId]) -> Outcome {
  proved require amount >= 0 and plan.shares.has(share)
  claim cents_in(result.payments) + result.unassigned.units == amount.units
  claim go_to_the_living(result.payments, dead) and result.unassigned >= 0
  claim follows_route(result, plan.route(share, dead))
  claim result.amount == amount and stays_if_living(result, share.beneficiary, dead)
  claim pay_portions(result.payments, amount, portions_of(plan, share, dead))
  claim disinherits_nobody(result, plan, share, dead)
  claim if result.route == :contingents { suit_the_contingents(result.payments, plan, dead) }
  claim every payment in result.payments { plan.names(payment.to) }

  route = plan.route(share, dead)
  payments: List<Payment> = match route {
    :kept | :down => pay_line(share.beneficiary, amount, dead)
    :across => pay_across(plan, amount, dead)
    :backups => pay_backups(share, amount, dead)
    :contingents => pay_contingents(plan, amount, dead)
    :nobody => []
  }

  Outcome { amount, route, payments, unassigned: if route == :nobody { amount } else { 0 } }
}

fn settle_excess(plan: Plan, amount: Money, dead: [PersonId]) -> Outcome {
  proved require amount >= 0
  claim cents_in(result.payments) + result.unassigned.units == amount.units
  claim go_to_the_living(result.payments, dead) and result.unassigned >= 0
  claim result.amount == amount and follows_excess_rule(result, plan, dead)
  claim suits_the_unlimited(result, plan, dead)
  claim every payment in result.payments { plan.names(payment.to) }

  if amount == 0 { return no_excess }
  route = plan.excess_route(dead)
  payments: List<Payment> = match route {
    :across => pay_by_percentages(plan.surviving_unlimited_shares(dead), amount)
    :contingents => pay_contingents(plan, amount, dead)
    :nobody => []
    :kept | :down | :backups => never
  }

  Outcome { amount, route, payments, unassigned: if route == :nobody { amount } else { 0 } }
}

// Pays a person if they're living. Otherwise each child whose line survives gets an equal part,
// which passes on in the same way.
fn pay_line(person: Person, amount: Money, dead: [PersonId]) -> List<Payment> {
  proved require amount >= 0 and line_survives(person, dead)
  claim cents_in(result) == amount.units and go_to_the_living(result, dead)
  claim if not dead.has(person.id) { result == [payment_to(person, amount)] }
  claim pay_portions(result, amount, portions_down(person, dead))
  claim every payment in result { line_of(person).has(payment.to) }
  claim if dead.has(person.id) { reach_the_living(result, person.children, dead) }

  if not dead.has(person.id) { return [payment_to(person, amount)] }
  heirs = surviving_lines(person, dead)
  parts = divide_equally(amount, heirs.size)
  var payments = List<Payment>()
  for at, heir in heirs {
    invariant pay_portions(payments, amount, portions_of_branches(heirs[..at], heirs.size, dead))

    branch = pay_line(heir, parts[at], dead)

    // Being within a cent of this heir's part is enough to be within a cent of the whole.
    proof pays_one_branch(branch, parts[at], amount, portions_down(heir, dead), heirs.size)
    payments.append(branch)
  }

  proof only_living_lines_count(person, heirs, dead)
  payments
}

fn pay_across(plan: Plan, amount: Money, dead: [PersonId]) -> List<Payment> {
  proved require amount >= 0 and not plan.surviving_shares(dead).is_empty()
  claim cents_in(result) == amount.units and go_to_the_living(result, dead)
  claim pay_portions(result, amount, portions_across(plan, dead))
  claim reach_the_living(result, plan.shares.map(other => other.beneficiary), dead)

  pay_by_percentages(plan.surviving_shares(dead), amount)
}

fn pay_by_percentages(shares: [Share], amount: Money) -> List<Payment> {
  proved require amount >= 0 and not shares.is_empty()

  parts = divide(amount, shares.map(share => share.percent.units))
  pay_each(shares.map(share => share.beneficiary), parts)
}

fn pay_backups(share: Share, amount: Money, dead: [PersonId]) -> List<Payment> {
  proved require amount >= 0 and not share.surviving_backups(dead).is_empty()
  claim cents_in(result) == amount.units and go_to_the_living(result, dead)
  claim pay_portions(result, amount, portions_for_backups(share, dead))
  claim reach_the_living(result, share.backups, dead)

  backups = share.surviving_backups(dead)
  pay_each(backups, divide_equally(amount, backups.size))
}

fn pay_contingents(plan: Plan, amount: Money, dead: [PersonId]) -> List<Payment> {
  proved require amount >= 0 and not plan.counting_contingents(dead).is_empty()
  claim cents_in(result) == amount.units and go_to_the_living(result, dead)
  claim pay_portions(result, amount, portions_for_contingents(plan, dead))
  claim suit_the_contingents(result, plan, dead)

  counting = plan.counting_contingents(dead)
  parts = divide(amount, counting.map(contingent => contingent.percent.units))
  spec whole = counting.sum(contingent => contingent.percent.units)
  var payments = List<Payment>()
  for at, contingent in counting {
    // Those who are done have their fractions of the whole amount, and not just of their parts.
    invariant pay_portions(payments, amount, portions_among(counting[..at], whole, dead))
    invariant every done in counting[..at] {
      dead.has(done.person.id) or any payment in payments { payment.to == done.person.id }
    }

    invariant every payment in payments { is_for_a_contingent(payment, plan) }

    line = pay_line(contingent.person, parts[at], dead)
    spec due = portions_down(contingent.person, dead)
    proof pays_one_contingent(line, parts[at], amount, due, contingent.percent.units, whole)
    payments.append(line)
  }

  payments
}

fn pay_each(people: [Person], parts: [Money]) -> List<Payment> {
  proved require people.size == parts.size
  claim cents_in(result) == parts.sum(part => part.units) and result.size == people.size
  claim every at, payment in result { payment == payment_to(people[at], parts[at]) }

  var payments = List<Payment>()
  for at, person in people { payments.push(payment_to(person, parts[at])) }
  payments
}

fn payment_to(person: Person, amount: Money) -> Payment {
  Payment { to: person.id, name: person.name, amount }
}

// What this share pays someone, who may inherit along more than one line.
pub fn Outcome.paid_to(self, id: PersonId) -> Money {
  claim result.units == cents_to(id, @payments)

  @payments.sum(payment => if payment.to == id { payment.amount } else { 0 })
}

// What the share at a position was worth, before any limit.
pub fn Payout.worth(self, at: Int) -> Money { @net_shares[at].amount + @excesses[at].amount }

pub fn Payout.has_excess(self) -> Bool { @excesses.any(excess => excess.amount > 0) }

pub fn Payout.paid_to(self, id: PersonId) -> Money {
  claim result.units
    == @net_shares.sum(outcome => cents_to(id, outcome.payments))
      + @excesses.sum(excess => cents_to(id, excess.payments))
  claim if @dead.has(id) { result == 0 }

  @net_shares.sum(outcome => outcome.paid_to(id)) + @excesses.sum(excess => excess.paid_to(id))
}

pub fn Payout.unassigned(self) -> Money {
  claim result.units
    == @sample.units
      - @net_shares.sum(outcome => cents_in(outcome.payments))
      - @excesses.sum(excess => cents_in(excess.payments))

  @net_shares.sum(outcome => outcome.unassigned) + @excesses.sum(excess => excess.unassigned)
}
