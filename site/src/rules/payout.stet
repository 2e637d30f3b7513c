// Divides a sample payment under a plan, once some people have been crossed out.
import ./money { Money, divide, divide_equally, is_within_a_cent }
import ./plan {
  Person, PersonId, Plan, Route, Share, has_living_line, line_of, line_survives, surviving_lines,
}
import ./portions {
  Portion, divided_by, portions_across, portions_among, portions_down, portions_for_backups,
  portions_for_contingents, portions_of, portions_of_excess, scaled_by,
}

part proofs/payout

pub data Payment { to: PersonId, name: Text, amount: Money }

// What became of one share, once it was cut down to any limit, or of the excess that was cut off.
pub data Outcome { amount: Money, route: Route, payments: List<Payment>, unassigned: Money }

// A share within its limit keeps all its money, whoever has died. With an excess's own route, these
// $0.00 would seem to have moved, or to have been stranded.
const no_excess = Outcome { amount: 0, route: :kept, payments: [], unassigned: 0 }

// One scenario. Each of the plan's shares has two outcomes, at its own position in each list. Its
// net share is what's left of it after any limit, and its excess is the rest.
pub type Payout {
  pub readonly sample: Money,
  pub readonly dead: List<PersonId>,
  pub readonly net_shares: List<Outcome>,
  pub readonly excesses: List<Outcome>,
}
  // The payments and the unassigned remainder add up to the sample, to the cent.
  claim @net_shares.sum(outcome => cents_in(outcome.payments))
      + @net_shares.sum(outcome => outcome.unassigned.units)
      + @excesses.sum(excess => cents_in(excess.payments))
      + @excesses.sum(excess => excess.unassigned.units)
    == @sample.units
  // Nobody who is crossed out is paid, and no figure is negative to make the sum come out.
  claim every outcome in @net_shares {
    go_to_the_living(outcome.payments, @dead) and outcome.unassigned >= 0
  }
  claim every excess in @excesses {
    go_to_the_living(excess.payments, @dead) and excess.unassigned >= 0
  }

pub spec fn cents_in(payments: [Payment]) -> Int { payments.sum(payment => payment.amount.units) }

pub spec fn cents_to(id: PersonId, payments: [Payment]) -> Int {
  payments.sum(payment => if payment.to == id { payment.amount.units } else { 0 })
}

spec fn go_to_the_living(payments: [Payment], dead: [PersonId]) -> Bool {
  every payment in payments { not dead.has(payment.to) and payment.amount >= 0 }
}

// There's a payment for each portion and no other, and it's that fraction of the amount.
spec fn pay_portions(payments: [Payment], amount: Money, due: [Portion]) -> Bool {
  payments.size == due.size
    and every at, portion in due { pays_portion(payments[at], amount, portion) }
}

spec fn pays_portion(payment: Payment, amount: Money, portion: Portion) -> Bool {
  payment.to == portion.to.id
    and payment.name == portion.to.name
    and is_within_a_cent(payment.amount, amount, portion.weight, portion.whole)
}

pub fn pay_out(plan: Plan, sample: Money, dead: [PersonId]) -> Payout {
  require sample >= 0
  claim result.sample == sample and result.dead == dead
  claim result.net_shares.size == plan.shares.size and result.excesses.size == plan.shares.size
  claim every at, outcome in result.net_shares {
    follows_route(outcome, plan.route(plan.shares[at], dead))
  }

  // Each share is worth its percentage. Not even an odd cent of it, or of its excess, depends on
  // who has died.
  spec worths = share_amounts(plan, sample)
  claim every at, share in plan.shares {
    is_within_a_cent(result.worth(at), sample, share.percent.units, 100_00)
  }

  claim every at, share in plan.shares {
    is_cut_at_limit(share, worths[at], result.net_shares[at], result.excesses[at])
  }

  // What's left of a share is never more than its limit, whoever receives it.
  claim every at, outcome in result.net_shares {
    if plan.shares[at].limit is some(limit) {
      cents_in(outcome.payments) + outcome.unassigned.units <= limit.units
    }
  }

  // A living beneficiary never loses any of what's left.
  claim every at, share in plan.shares {
    stays_if_living(result.net_shares[at], share.beneficiary, dead)
  }

  // Only people whom the plan names are paid.
  claim every outcome in result.net_shares {
    every payment in outcome.payments { plan.names(payment.to) }
  }

  claim every excess in result.excesses {
    every payment in excess.payments { plan.names(payment.to) }
  }

  // Each share goes to just the people who are due it, and each has their fraction of it.
  claim every at, outcome in result.net_shares {
    pay_portions(outcome.payments, outcome.amount, portions_of(plan, plan.shares[at], dead))
  }

  claim every at, share in plan.shares {
    disinherits_nobody(result.net_shares[at], plan, share, dead)
  }

  claim every excess in result.excesses {
    follows_excess_rule(excess, plan, dead) and suits_the_unlimited(excess, plan, dead)
  }

  // Nothing is unassigned while any contingent counts.
  claim if plan.has_contingent_who_counts(dead) {
    (every outcome in result.net_shares { outcome.unassigned == 0 })
      and every excess in result.excesses { excess.unassigned == 0 }
  }

  claim every outcome in result.net_shares {
    if outcome.route == :contingents { suit_the_contingents(outcome.payments, plan, dead) }
  }

  // Each share and each excess is settled by itself.
  claim every at, outcome in result.net_shares {
    settle(plan, plan.shares[at], outcome.amount, dead) returns _
      and outcome == settle(plan, plan.shares[at], outcome.amount, dead)
  }

  claim every excess in result.excesses {
    settle_excess(plan, excess.amount, dead) returns _
      and excess == settle_excess(plan, excess.amount, dead)
  }

  amounts = share_amounts(plan, sample)
  var net_shares = List<Outcome>(), excesses = List<Outcome>()
  for at, share in plan.shares {
    invariant net_shares.sum(outcome => cents_in(outcome.payments))
        + net_shares.sum(outcome => outcome.unassigned.units)
        + excesses.sum(excess => cents_in(excess.payments))
        + excesses.sum(excess => excess.unassigned.units)
      == amounts[..at].sum(amount => amount.units)

    left: Money = if share.limit is some(limit) { min(amounts[at], limit) } else { amounts[at] }
    net_shares.push(settle(plan, share, left, dead))
    excesses.push(settle_excess(plan, amounts[at] - left, dead))
  }

  Payout { sample, dead, net_shares, excesses }
}

fn share_amounts(plan: Plan, sample: Money) -> List<Money> {
  proved require sample >= 0

  divide(sample, plan.shares.map(share => share.percent.units))
}

spec fn is_cut_at_limit(share: Share, worth: Money, left: Outcome, excess: Outcome) -> Bool {
  if share.limit is some(limit) and worth > limit {
    left.amount == limit and excess.amount.units == worth.units - limit.units
  } else {
    left.amount == worth and excess.amount == 0
  }
}

spec fn follows_excess_rule(excess: Outcome, plan: Plan, dead: [PersonId]) -> Bool {
  if excess.amount == 0 { return excess.payments.is_empty() and excess.unassigned == 0 }
  follows_route(excess, plan.excess_route(dead))
    and pay_portions(excess.payments, excess.amount, portions_of_excess(plan, dead))
}

// The harm, said without the portions. While a beneficiary with no limit lives, no excess passes
// them over, is stranded, or reaches anyone but such a beneficiary.
spec fn suits_the_unlimited(excess: Outcome, plan: Plan, dead: [PersonId]) -> Bool {
  unlimited = plan.shares.filter(share => share.limit is none).map(share => share.beneficiary)
  if excess.amount > 0 and any person in unlimited { not dead.has(person.id) } {
    excess.unassigned == 0
      and reach_the_living(excess.payments, unlimited, dead)
      and every payment in excess.payments {
        any person in unlimited { person.id == payment.to }
      }
  }
}

// A share is unassigned only if it has nobody to go to, and then all of it is.
pub spec fn follows_route(outcome: Outcome, route: Route) -> Bool {
  outcome.route == route and outcome.unassigned == if route == :nobody { outcome.amount } else { 0 }
}

spec fn stays_if_living(outcome: Outcome, beneficiary: Person, dead: [PersonId]) -> Bool {
  dead.has(beneficiary.id)
    or (outcome.payments is [only] and only.to == beneficiary.id and only.amount == outcome.amount)
}

// The harms that a signer fears, said without the portions. A share that's to pass down doesn't
// leave the family while any of them lives, and nobody who was chosen and is living is passed over.
spec fn disinherits_nobody(outcome: Outcome, plan: Plan, share: Share, dead: [PersonId]) -> Bool {
  (head, payments) = (share.beneficiary, outcome.payments)
  if not dead.has(head.id) { return true }
  match share.lapse {
    :down => reach_the_living(payments, head.children, dead)
      and if has_living_line(head, dead) {
        outcome.unassigned == 0 and every payment in payments { line_of(head).has(payment.to) }
      }
    :across => reach_the_living(payments, plan.shares.map(other => other.beneficiary), dead)
    :backups => reach_the_living(payments, share.backups, dead)
  }
}

// No living contingent is passed over, and nobody takes the place of one whose choice was across.
spec fn suit_the_contingents(payments: [Payment], plan: Plan, dead: [PersonId]) -> Bool {
  reach_the_living(payments, plan.contingents.map(it => it.person), dead)
    and every payment in payments { is_for_a_contingent(payment, plan) }
}

spec fn is_for_a_contingent(payment: Payment, plan: Plan) -> Bool {
  any it in plan.contingents {
    payment.to == it.person.id or (it.lapse == :down and line_of(it.person).has(payment.to))
  }
}

spec fn reach_the_living(payments: [Payment], people: [Person], dead: [PersonId]) -> Bool {
  every person in people {
    dead.has(person.id) or any payment in payments { payment.to == person.id }
  }
}

fn settle(plan: Plan, share: Share, amount: Money, dead: [PersonId]) -> Outcome {
  proved require amount >= 0 and plan.shares.has(share)
  claim cents_in(result.payments) + result.unassigned.units == amount.units
  claim go_to_the_living(result.payments, dead) and result.unassigned >= 0
  claim follows_route(result, plan.route(share, dead))
  claim result.amount == amount and stays_if_living(result, share.beneficiary, dead)
  claim pay_portions(result.payments, amount, portions_of(plan, share, dead))
  claim disinherits_nobody(result, plan, share, dead)
  claim if result.route == :contingents { suit_the_contingents(result.payments, plan, dead) }
  claim every payment in result.payments { plan.names(payment.to) }

  route = plan.route(share, dead)
  payments: List<Payment> = match route {
    :kept | :down => pay_line(share.beneficiary, amount, dead)
    :across => pay_across(plan, amount, dead)
    :backups => pay_backups(share, amount, dead)
    :contingents => pay_contingents(plan, amount, dead)
    :nobody => []
  }

  Outcome { amount, route, payments, unassigned: if route == :nobody { amount } else { 0 } }
}

fn settle_excess(plan: Plan, amount: Money, dead: [PersonId]) -> Outcome {
  proved require amount >= 0
  claim cents_in(result.payments) + result.unassigned.units == amount.units
  claim go_to_the_living(result.payments, dead) and result.unassigned >= 0
  claim result.amount == amount and follows_excess_rule(result, plan, dead)
  claim suits_the_unlimited(result, plan, dead)
  claim every payment in result.payments { plan.names(payment.to) }

  if amount == 0 { return no_excess }
  route = plan.excess_route(dead)
  payments: List<Payment> = match route {
    :across => pay_by_percentages(plan.surviving_unlimited_shares(dead), amount)
    :contingents => pay_contingents(plan, amount, dead)
    :nobody => []
    :kept | :down | :backups => never
  }

  Outcome { amount, route, payments, unassigned: if route == :nobody { amount } else { 0 } }
}

// Pays a person if they're living. Otherwise each child whose line survives gets an equal part,
// which passes on in the same way.
fn pay_line(person: Person, amount: Money, dead: [PersonId]) -> List<Payment> {
  proved require amount >= 0 and line_survives(person, dead)
  claim cents_in(result) == amount.units and go_to_the_living(result, dead)
  claim if not dead.has(person.id) { result == [payment_to(person, amount)] }
  claim pay_portions(result, amount, portions_down(person, dead))
  claim every payment in result { line_of(person).has(payment.to) }
  claim if dead.has(person.id) { reach_the_living(result, person.children, dead) }

  if not dead.has(person.id) { return [payment_to(person, amount)] }
  heirs = surviving_lines(person, dead)
  parts = divide_equally(amount, heirs.size)
  var payments = List<Payment>()
  for at, heir in heirs {
    invariant pay_portions(payments, amount, portions_of_branches(heirs[..at], heirs.size, dead))

    branch = pay_line(heir, parts[at], dead)

    // Being within a cent of this heir's part is enough to be within a cent of the whole.
    proof pays_one_branch(branch, parts[at], amount, portions_down(heir, dead), heirs.size)
    payments.append(branch)
  }

  proof only_living_lines_count(person, heirs, dead)
  payments
}

fn pay_across(plan: Plan, amount: Money, dead: [PersonId]) -> List<Payment> {
  proved require amount >= 0 and not plan.surviving_shares(dead).is_empty()
  claim cents_in(result) == amount.units and go_to_the_living(result, dead)
  claim pay_portions(result, amount, portions_across(plan, dead))
  claim reach_the_living(result, plan.shares.map(other => other.beneficiary), dead)

  pay_by_percentages(plan.surviving_shares(dead), amount)
}

fn pay_by_percentages(shares: [Share], amount: Money) -> List<Payment> {
  proved require amount >= 0 and not shares.is_empty()

  parts = divide(amount, shares.map(share => share.percent.units))
  pay_each(shares.map(share => share.beneficiary), parts)
}

fn pay_backups(share: Share, amount: Money, dead: [PersonId]) -> List<Payment> {
  proved require amount >= 0 and not share.surviving_backups(dead).is_empty()
  claim cents_in(result) == amount.units and go_to_the_living(result, dead)
  claim pay_portions(result, amount, portions_for_backups(share, dead))
  claim reach_the_living(result, share.backups, dead)

  backups = share.surviving_backups(dead)
  pay_each(backups, divide_equally(amount, backups.size))
}

fn pay_contingents(plan: Plan, amount: Money, dead: [PersonId]) -> List<Payment> {
  proved require amount >= 0 and not plan.counting_contingents(dead).is_empty()
  claim cents_in(result) == amount.units and go_to_the_living(result, dead)
  claim pay_portions(result, amount, portions_for_contingents(plan, dead))
  claim suit_the_contingents(result, plan, dead)

  counting = plan.counting_contingents(dead)
  parts = divide(amount, counting.map(contingent => contingent.percent.units))
  spec whole = counting.sum(contingent => contingent.percent.units)
  var payments = List<Payment>()
  for at, contingent in counting {
    // Those who are done have their fractions of the whole amount, and not just of their parts.
    invariant pay_portions(payments, amount, portions_among(counting[..at], whole, dead))
    invariant every done in counting[..at] {
      dead.has(done.person.id) or any payment in payments { payment.to == done.person.id }
    }

    invariant every payment in payments { is_for_a_contingent(payment, plan) }

    line = pay_line(contingent.person, parts[at], dead)
    spec due = portions_down(contingent.person, dead)
    proof pays_one_contingent(line, parts[at], amount, due, contingent.percent.units, whole)
    payments.append(line)
  }

  payments
}

fn pay_each(people: [Person], parts: [Money]) -> List<Payment> {
  proved require people.size == parts.size
  claim cents_in(result) == parts.sum(part => part.units) and result.size == people.size
  claim every at, payment in result { payment == payment_to(people[at], parts[at]) }

  var payments = List<Payment>()
  for at, person in people { payments.push(payment_to(person, parts[at])) }
  payments
}

fn payment_to(person: Person, amount: Money) -> Payment {
  Payment { to: person.id, name: person.name, amount }
}

// What this share pays someone, who may inherit along more than one line.
pub fn Outcome.paid_to(self, id: PersonId) -> Money {
  claim result.units == cents_to(id, @payments)

  @payments.sum(payment => if payment.to == id { payment.amount } else { 0 })
}

// What the share at a position was worth, before any limit.
pub fn Payout.worth(self, at: Int) -> Money { @net_shares[at].amount + @excesses[at].amount }

pub fn Payout.has_excess(self) -> Bool { @excesses.any(excess => excess.amount > 0) }

pub fn Payout.paid_to(self, id: PersonId) -> Money {
  claim result.units
    == @net_shares.sum(outcome => cents_to(id, outcome.payments))
      + @excesses.sum(excess => cents_to(id, excess.payments))
  claim if @dead.has(id) { result == 0 }

  @net_shares.sum(outcome => outcome.paid_to(id)) + @excesses.sum(excess => excess.paid_to(id))
}

pub fn Payout.unassigned(self) -> Money {
  claim result.units
    == @sample.units
      - @net_shares.sum(outcome => cents_in(outcome.payments))
      - @excesses.sum(excess => cents_in(excess.payments))

  @net_shares.sum(outcome => outcome.unassigned) + @excesses.sum(excess => excess.unassigned)
}

// The page says that the payments stay the same while every beneficiary is living.
pub proof fn only_a_beneficiarys_death_moves_money(plan: Plan, sample: Money, dead: [PersonId]) {
  require sample >= 0 and every share in plan.shares { not dead.has(share.beneficiary.id) }
  claim if pay_out(plan, sample, dead) returns payout and pay_out(plan, sample, []) returns usual {
    (every at, outcome in payout.net_shares { outcome == usual.net_shares[at] })
      and every at, excess in payout.excesses { excess == usual.excesses[at] }
  }

  if pay_out(plan, sample, dead) returns payout and pay_out(plan, sample, []) returns usual {
    prove every at, outcome in payout.net_shares { outcome == usual.net_shares[at] } by {
      share_is_settled_as_usual(plan, plan.shares[at], outcome.amount, dead)
    }

    prove every at, excess in payout.excesses { excess == usual.excesses[at] } by {
      excess_is_settled_as_usual(plan, excess.amount, dead)
    }
  }
}

// Naming contingents changes nothing about a share or an excess, unless all of it would have been
// unassigned.
pub proof fn contingents_take_only_what_was_unassigned(
  plan: Plan,
  without: Plan,
  sample: Money,
  dead: [PersonId],
) {
  require sample >= 0 and without.shares == plan.shares and without.contingents.is_empty()
  claim if pay_out(plan, sample, dead) returns payout
      and pay_out(without, sample, dead) returns usual {
    every at, before in usual.net_shares {
      payout.net_shares[at] == before
        or (before.payments.is_empty() and before.unassigned == payout.net_shares[at].amount)
    }
  }

  claim if pay_out(plan, sample, dead) returns payout
      and pay_out(without, sample, dead) returns usual {
    every at, before in usual.excesses {
      payout.excesses[at] == before
        or (before.payments.is_empty() and before.unassigned == payout.excesses[at].amount)
    }
  }
}
