// The words of the designation, in the signer's own voice.
import ./consequences { series, without_double_stops }
import ./money { percent_text }
import ./plan { Person, Plan, Share }

pub fn gift_clause(share: Share) -> Text {
  relationship = if share.relationship.is_empty() { "" } else { " ({share.relationship})" }
  "{percent_text(share.percent)} to {share.beneficiary.name}{relationship}"
}

pub fn lapse_clause(plan: Plan, share: Share) -> Text {
  opening = "If {share.beneficiary.name} dies before me, this share"
  backups = if share.backups.is_empty() {
    none
  } else {
    some(survivors_of(share.backups, "in equal parts"))
  }

  clause = match (first_choice(plan, share), backups) {
    (some(first), some(second)) => "{opening} {first}. If nobody is living to take any of this share that way, it goes to {second}."
    (some(first), none) => "{opening} {first}. This share has no backup."
    (none, some(second)) => "{opening} goes to {second}."
    (none, none) => "{opening} has no recipient."
  }

  without_double_stops(clause)
}

pub fn general_clauses(plan: Plan) -> List<Text> {
  var clauses: List<Text> = [
    "Only people who are named here, and who survive me, receive anything.",
  ]
  if plan.shares.any(share => share.lapse == :down and not share.beneficiary.children.is_empty()) {
    clauses.push(
      "When a share passes down, a child who has died is counted only if a descendant of theirs who is named here survives me."
    )
  }

  clauses.push(
    "A share with no recipient is left to the terms of the policy, which may pay it to my estate."
  )
  clauses
}

// Where the share goes before any backup, or none if that way leads to nobody.
fn first_choice(plan: Plan, share: Share) -> Text? {
  others =
    plan.shares.map(other => other.beneficiary).filter(other => other.id != share.beneficiary.id)
  match share.lapse {
    :down if not share.beneficiary.children.is_empty() => way_down(share.beneficiary)
    :across if not others.is_empty() =>
      "passes across to {survivors_of(others, "in proportion to their own shares")}"
    else => none
  }
}

fn way_down(parent: Person) -> Text {
  names = series(parent.children.map(child => child.name))
  var words = if parent.children.size == 1 {
    "passes down to their child {names}"
  } else {
    "passes down to their children {names}, in equal parts"
  }

  for child in parent.children.filter(it => not it.children.is_empty()) {
    words += ". If {child.name} also dies before me, that part {way_down(child)}"
  }

  words
}

fn survivors_of(people: [Person], manner: Str) -> Text {
  names = series(people.map(person => person.name))
  if people.size == 1 { names } else { "whichever of {names} survive me, {manner}" }
}
