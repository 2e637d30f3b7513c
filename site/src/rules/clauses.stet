// The words of the designation, in the signer's own voice.
import ./money { Percent, dollars, percent_text }
import ./plan { Contingent, Person, Plan, Share }
import ./prose { series, without_double_stops }

pub fn gift_clause(share: Share) -> Text {
  words = gift(share.percent, share.beneficiary, share.relationship)
  if share.limit is some(limit) { "{words}, but no more than {dollars(limit)}" } else { words }
}

// This is none for a share with no limit.
pub fn excess_clause(plan: Plan, share: Share) -> Text? {
  cut = "If this share is worth more than {dollars(try share.limit)}, it is cut down to that"
  unlimited = plan.surviving_unlimited_shares([]).map(other => other.beneficiary)
  last_resort = if plan.excess_route(unlimited.map(person => person.id)) == :contingents {
    "goes to the contingent beneficiaries"
  } else {
    "has no recipient"
  }

  without_double_stops(
    "{cut}, whether or not {share.beneficiary.name} survives me. "
      + "The excess goes to {survivors_of(unlimited, "in proportion to their percentages")}. "
      + "If nobody is living to take the excess that way, it {last_resort}."
  )
}

pub fn lapse_clause(plan: Plan, share: Share) -> Text {
  subject = if share.limit is none { "this share" } else { "what is left of this share" }
  opening = "If {share.beneficiary.name} dies before me, {subject}"
  failing_that = "If nobody is living to take any of this share that way"
  clause = match ways_for(plan, share) {
    [] => "{opening} has no recipient."
    [only] if first_choice(plan, share) is none => "{opening} {only}."
    [only] => "{opening} {only}. This share has no backup."
    [first, second] => "{opening} {first}. {failing_that}, it {second}."
    [first, second, third, ..] =>
      "{opening} {first}. {failing_that}, it {second}. {failing_that} either, it {third}."
  }

  without_double_stops(clause)
}

const left_to_the_policy = "is left to the terms of the policy, which may pay it to my estate"

const counting_children =
  "a child who has died is counted only if a descendant of theirs who is named here survives me"

const odd_cents =
  "its odd cents go to the largest remainders, or on a tie to whoever is listed earlier"

pub fn general_clauses(plan: Plan) -> List<Text> {
  var clauses: List<Text> = [
    "Only people who are named here, and who survive me, receive anything.",
  ]
  if plan.shares.any(share => share.lapse == :down and not share.beneficiary.children.is_empty()) {
    clauses.push("When a share passes down, {counting_children}.")
  }

  if has_limits(plan) {
    clauses.append([
      "A limit is on that share alone, so its beneficiary may receive more in the other ways given here.",
      "A share that passes across is divided by the percentages, whatever the limits.",
      "Each excess is divided separately, its parts are rounded down to the cent, and {odd_cents}.",
    ])
  }

  // If there are contingents, this waits until the end of their section.
  if plan.contingents.is_empty() {
    subject = if has_limits(plan) { "A share or an excess" } else { "A share" }
    clauses.push("{subject} with no recipient {left_to_the_policy}.")
  }

  clauses
}

// A limited share's clause also names those who take only its excess, and an excess moves on even
// while its own beneficiary lives. So with limits, a share and an excess have a condition each.
const share_finds_nobody = "nobody who could take it under its clause above survives me"
const excess_finds_nobody = "every beneficiary above whose share has no limit dies before me"
const whether_or_not = "whether or not its own beneficiary survives me"

pub fn contingents_opening(plan: Plan) -> Text {
  even_so = "It then does so even if other beneficiaries survive me."
  if not has_limits(plan) {
    return "A share goes to the contingent beneficiaries only if nobody who is named in its clause above survives me. {even_so}"
  }

  "A share, less any excess, goes to the contingent beneficiaries only if {share_finds_nobody}. {even_so} "
    + "An excess goes to them only if {excess_finds_nobody}. "
    + "It then does so {whether_or_not}, and is divided among them as a share is."
}

pub fn contingent_gift_clause(contingent: Contingent) -> Text {
  gift(contingent.percent, contingent.person, contingent.relationship)
}

pub fn contingent_lapse_clause(contingent: Contingent) -> Text {
  name = contingent.person.name
  fate = if has_way_down(contingent) {
    "their part {way_down(contingent.person)}. "
      + "If neither {name} nor any of these descendants survives me, {name} is not counted"
  } else {
    "they are not counted, and their own part does not pass down"
  }

  // Another contingent's part may pass down through this one.
  without_double_stops(
    "If {name} dies before me, {fate}. This clause speaks only of {name}'s own part "
      + "as a contingent beneficiary, and takes away nothing that another clause gives."
  )
}

pub fn contingent_general_clauses(plan: Plan) -> List<Text> {
  var clauses: List<Text> = [
    "A contingent beneficiary is counted if they survive me, or if their part passes down to someone who does.",
    "Each share that goes to them is divided separately, in one step, among all who are counted, in proportion to their percentages.",
  ]
  if plan.contingents.any(has_way_down) {
    clauses.push("When a part then passes down, {counting_children}.")
  }

  clauses
    + ["Each division is rounded down to the cent, and {odd_cents}.", contingents_closing(plan)]
}

fn contingents_closing(plan: Plan) -> Text {
  none_counted = "no contingent beneficiary is counted"
  if not has_limits(plan) {
    return "If nobody in a share's clause survives me and {none_counted}, that share {left_to_the_policy}."
  }

  "A share, less any excess, {left_to_the_policy}, if {share_finds_nobody} and {none_counted}. "
    + "If {excess_finds_nobody} and {none_counted}, any excess is left to the terms of the policy in the same way, {whether_or_not}."
}

fn gift(percent: Percent, to: Person, relationship: Str) -> Text {
  aside = if relationship.is_empty() { "" } else { " ({relationship})" }
  "{percent_text(percent)} to {to.name}{aside}"
}

fn has_limits(plan: Plan) -> Bool { plan.shares.any(share => share.limit is not none) }

fn has_way_down(contingent: Contingent) -> Bool {
  contingent.lapse == :down and not contingent.person.children.is_empty()
}

// The ways that a lapsed share is tried, in order, without any that could never lead to anyone.
fn ways_for(plan: Plan, share: Share) -> List<Text> {
  var ways = List<Text>()
  if first_choice(plan, share) is some(way) { ways.push(way) }
  if not share.backups.is_empty() {
    ways.push("goes to {survivors_of(share.backups, "in equal parts")}")
  }

  if not plan.counting_contingents([share.beneficiary.id]).is_empty() {
    ways.push("goes to the contingent beneficiaries")
  }

  ways
}

// Where the share goes before any backup, or none if that way leads to nobody.
fn first_choice(plan: Plan, share: Share) -> Text? {
  others =
    plan.shares.map(other => other.beneficiary).filter(other => other.id != share.beneficiary.id)
  match share.lapse {
    :down if not share.beneficiary.children.is_empty() => way_down(share.beneficiary)
    :across if not others.is_empty() =>
      "passes across to {survivors_of(others, "in proportion to their own shares")}"
    else => none
  }
}

fn way_down(parent: Person) -> Text {
  names = series(parent.children.map(child => child.name))
  var words = if parent.children.size == 1 {
    "passes down to their child {names}"
  } else {
    "passes down to their children {names}, in equal parts"
  }

  for child in parent.children.filter(it => not it.children.is_empty()) {
    words += ". If {child.name} also dies before me, that part {way_down(child)}"
  }

  words
}

fn survivors_of(people: [Person], manner: Str) -> Text {
  names = series(people.map(person => person.name))
  if people.size == 1 { names } else { "whichever of {names} survive me, {manner}" }
}
