// Tells what happened in a scenario in plain sentences.
import ./money { dollars }
import ./payout { Outcome, Payout }
import ./plan { Person, PersonId, Plan, Share }
import ./prose { payment_series, series, without_double_stops }
import ./reasons {
  why_contingents_take_excess, why_contingents_take_share, why_excess_is_stranded,
  why_share_is_stranded,
}

// Explains each excess, and each share that has lapsed.
pub fn explain(plan: Plan, payout: Payout) -> List<Text> { explain_shares(plan, payout, _ => true) }

// Does that for just the shares at the positions that are wanted.
pub fn explain_shares(plan: Plan, payout: Payout, is_wanted: fn(Int) -> Bool) -> List<Text> {
  var explained = List<Text>()
  for at in 0..plan.shares.size {
    if is_wanted(at) { explained.append(explain_share(plan, payout, at)) }
  }

  explained
}

fn explain_share(plan: Plan, payout: Payout, at: Int) -> List<Text> {
  share = plan.shares[at]
  outcome = payout.net_shares[at]
  is_cut = payout.excesses[at].amount > 0
  cut: List<Text> = if is_cut { [explain_excess(plan, payout, at)] } else { [] }
  fate = fate_of(plan, share, outcome) else return cut
  heirs = nearest_living(share.beneficiary, payout.dead)
  left_out = left_out_note(plan, heirs, outcome, payout.dead)
  remaining = if is_cut { "remaining " } else { "" }
  subject = "{share.beneficiary.name}'s {remaining}{dollars(outcome.amount)}"
  cut + [without_double_stops("{subject} {fate}.{left_out}")]
}

fn explain_excess(plan: Plan, payout: Payout, at: Int) -> Text {
  (excess, dead) = (payout.excesses[at], payout.dead)
  paid = payments_text(excess)
  fate = match excess.route {
    :across => "goes to the living beneficiaries who have no limit: {paid}"
    :contingents => "goes to {the_contingents(plan)}, because {why_contingents_take_excess}: {paid}"
    :nobody => "is left without a recipient, because {why_excess_is_stranded(plan)}"
    :kept | :down | :backups => never
  }

  bereaved = plan.shares
    .filter(share => share.limit is none and dead.has(share.beneficiary.id))
    .flat_map(share => nearest_living(share.beneficiary, dead))
  left_out = left_out_note(plan, bereaved, excess, dead)
  subject = "{plan.shares[at].beneficiary.name}'s {dollars(payout.worth(at))}"
  cut = "{subject} is cut down to its limit of {dollars(payout.net_shares[at].amount)}"
  without_double_stops("{cut}. The excess of {dollars(excess.amount)} {fate}.{left_out}")
}

fn fate_of(plan: Plan, share: Share, outcome: Outcome) -> Text? {
  paid = payments_text(outcome)
  backups = if share.backups.size == 1 { "the backup" } else { "the backups" }
  match outcome.route {
    :kept => none
    :down => "passes down the family: {paid}"
    :across => "passes across: {paid}"
    :backups if share.lapse == :backups => "goes to {backups}: {paid}"
    :backups => "has nobody to pass {share.lapse.name} to, so it goes to {backups}: {paid}"
    :contingents =>
      "goes to {the_contingents(plan)}, because {why_contingents_take_share(share)}: {paid}"
    :nobody => "is left without a recipient, because {why_share_is_stranded(plan, share)}"
  }
}

fn the_contingents(plan: Plan) -> Text {
  if plan.contingents.size == 1 { "the contingent" } else { "the contingents" }
}

fn payments_text(outcome: Outcome) -> Text {
  names = Map.of(outcome.payments, payment => (payment.to, payment.name))
  paid = names.map((id, name) => (name, outcome.paid_to(id)))
  payment_series(paid, (name, amount) => "{amount} to {name}")
}

// Cutting out someone's children is the consequence that signers least expect.
fn left_out_note(plan: Plan, take heirs: List<Person>, outcome: Outcome, dead: [PersonId]) -> Text {
  if outcome.route is :contingents | :nobody {
    for contingent in plan.contingents { heirs.append(nearest_living(contingent.person, dead)) }
  }

  left_out = heirs.filter(heir => not outcome.payments.any(payment => payment.to == heir.id))
  if left_out.is_empty() { return "" }
  names = Map.of(left_out, heir => (heir.id, heir.name)).values()
  " None of it goes to {series(names, last_link: "or")}."
}

fn nearest_living(person: Person, dead: [PersonId]) -> List<Person> {
  if not dead.has(person.id) { return [person] }
  person.children.flat_map(child => nearest_living(child, dead))
}
