// Compares the payments with a slow model on generated plans. The model asks what exact amount
// reaches one person, and shares no code with the rules.
import ../testing/plans { contingent, person, share }
import ./gaps { gaps_in }
import ./money { Money, Percent }
import ./payout { pay_out }
import ./plan { Contingent, Lapse, Limit, Person, Plan, Share }
import ./roster { roster }

// There are few people, so that one of them is often named in several places.
type Name = ann | bob | cat | dee | eli | fay
type Weight = Int where 1 <= it <= 9
type Cents = Int where 1 <= it <= 1_000_000_000
type Few<T> = List<T> where it.size <= 3

data Sketch {
  name: Name,
  weight: Weight,
  limit_in_cents: Cents?,
  lapse: Lapse,
  children: Few<(Name, Few<Name>)>,
  backups: Few<Name>,
}

fn people(names: [Name]) -> List<Person> { names.map(name => person(name.name)) }

fn percent_at(at: Int, sketches: [Sketch]) -> Percent {
  whole: Percent = 100
  (whole.split_by_weights(sketches.map(sketch => Int(sketch.weight))) else panic("no weights"))[at]
}

fn head_of(sketch: Sketch) -> Person {
  children = sketch.children.map(((child, theirs)) => person(child.name, children: people(theirs)))
  person(sketch.name.name, children: children)
}

fn plan_of(sketches: [Sketch], reserves: [Sketch]) -> Plan {
  var shares = List<Share>(), contingents = List<Contingent>()

  // One share has to have no limit.
  unlimited = sketches.find_where(sketch => sketch.limit_in_cents is none) else 0
  for at, sketch in sketches {
    (percent, backups) = (percent_at(at, sketches), people(sketch.backups))
    limit: Limit? = if at != unlimited and sketch.limit_in_cents is some(cents) {
      Money.units(cents)
    } else {
      none
    }

    shares.push(share(head_of(sketch), percent, sketch.lapse, backups: backups, limit: limit))
  }

  for at, sketch in reserves {
    lapse: Lapse = if sketch.lapse == :across { :across } else { :down }
    contingents.push(contingent(head_of(sketch), percent_at(at, reserves), lapse))
  }

  Plan { shares, contingents }
}

// Everyone who takes from this person's line, each with their fraction of it.
fn takers(head: Person, dead: [Text]) -> List<(Text, F64)> {
  if not dead.has(head.id) { return [(head.id, 1.0)] }
  branches = head.children.map(child => takers(child, dead)).filter(branch => branch.size > 0)
  branches.flat_map(branch => branch.map(((id, part)) => (id, part / F64(branches.size))))
}

fn among_living(weighted: [(Text, F64)], dead: [Text]) -> List<(Text, F64)> {
  living = weighted.filter(((id, _)) => not dead.has(id))
  whole = living.sum(((_, weight)) => weight)
  living.map(((id, weight)) => (id, weight / whole))
}

fn contingent_takers(plan: Plan, dead: [Text]) -> List<(Text, F64)> {
  weighted = plan.contingents
    .filter(it => it.lapse == :down or not dead.has(it.person.id))
    .flat_map(it => takers(it.person, dead).map(((id, part)) => (id, part * F64(it.percent.units))))
  among_living(weighted, dead)
}

fn takers_of_share(plan: Plan, lapsed: Share, dead: [Text]) -> List<(Text, F64)> {
  if not dead.has(lapsed.beneficiary.id) { return [(lapsed.beneficiary.id, 1.0)] }
  down = takers(lapsed.beneficiary, dead)
  across =
    among_living(plan.shares.map(other => (other.beneficiary.id, F64(other.percent.units))), dead)
  backups = among_living(lapsed.backups.map(backup => (backup.id, 1.0)), dead)
  if lapsed.lapse == :down and down.size > 0 { return down }
  if lapsed.lapse == :across and across.size > 0 { return across }
  if backups.size > 0 { return backups }
  contingents = contingent_takers(plan, dead)
  if contingents.size > 0 { contingents } else { [("nobody", 1.0)] }
}

fn takers_of_excess(plan: Plan, dead: [Text]) -> List<(Text, F64)> {
  unlimited = plan.shares.filter(other => other.limit is none)
  living =
    among_living(unlimited.map(other => (other.beneficiary.id, F64(other.percent.units))), dead)
  if living.size > 0 { return living }
  contingents = contingent_takers(plan, dead)
  if contingents.size > 0 { contingents } else { [("nobody", 1.0)] }
}

fn exact_cents_for(id: Str, plan: Plan, sample: u32, dead: [Text]) -> F64 {
  var cents = 0.0
  rounded = Money.units(sample).split_by_weights(plan.shares.map(it => it.percent.units))
    else panic("no weights")
  for at, each_share in plan.shares {
    var worth = F64(sample) * F64(each_share.percent.units) / 10_000.0, excess = 0.0

    // A share is in whole cents by the time that it meets its limit.
    if each_share.limit is some(limit) and rounded[at] > limit {
      worth = F64(rounded[at].units)
      excess = worth - F64(limit.units)
    }

    for (taker, part) in takers_of_share(plan, each_share, dead) {
      if taker == id { cents += part * (worth - excess) }
    }

    for (taker, part) in takers_of_excess(plan, dead) {
      if taker == id { cents += part * excess }
    }
  }

  cents
}

test "everyone gets their exact fraction, give or take the rounding" (
  first: Sketch,
  rest: Few<Sketch>,
  reserves: Few<Sketch>,
  died: List<Name>,
  cents: u32,
) {
  plan = plan_of([first] + rest, reserves)
  dead: List<Text> = died.map(name => "{name.name}")
  payout = pay_out(plan, Money.units(cents), dead)
  outcomes = payout.net_shares + payout.excesses
  for name in Name.all {
    // Each payment has been rounded at most three times, by less than a cent each time.
    payments = outcomes.sum(outcome => outcome.payments.count(payment => payment.to == name.name))
    exact = exact_cents_for(name.name, plan, cents, dead)
    expect (F64(payout.paid_to(name.name).units) - exact).abs() <= F64(3 * payments)
  }

  stranded = outcomes.count(outcome => outcome.route == :nobody)
  exact = exact_cents_for("nobody", plan, cents, dead)
  expect (F64(payout.unassigned().units) - exact).abs() <= F64(stranded)
}

test "the gaps are the shares and excesses that the model strands after any one death" (
  first: Sketch,
  rest: Few<Sketch>,
  reserves: Few<Sketch>,
) {
  plan = plan_of([first] + rest, reserves)
  gaps = gaps_in(plan)
  expect gaps.filter(gap => gap.stranded == :share).map(gap => gap.share) == plan.shares.filter(
    lapsed => Name.all.any(name => takers_of_share(plan, lapsed, ["{name.name}"])[0].0 == "nobody")
  )
  for name in Name.all {
    strands = takers_of_excess(plan, ["{name.name}"])[0].0 == "nobody"
    theirs = gaps.filter(gap => gap.stranded == :excess and gap.death_of.id == name.name)
    expect theirs.map(gap => gap.share)
      == plan.shares.filter(it => strands and it.limit is not none)
  }
}

test "the roster's rows and the remainder hold the whole sample" (
  first: Sketch,
  rest: Few<Sketch>,
  reserves: Few<Sketch>,
  died: List<Name>,
  cents: u32,
) {
  plan = plan_of([first] + rest, reserves)
  payout = pay_out(plan, Money.units(cents), died.map(name => "{name.name}"))
  expect roster(plan).sum(member => payout.paid_to(member.id)) + payout.unassigned()
    == Money.units(cents)
}
