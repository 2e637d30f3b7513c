// Says what's missing or wrong on a form: first in each row, and then in the form as a whole.
import ./as_typed { lacks_name, lacks_terms }
import ./family { Family, id_for, is_named, printed }
import ./form { Entry, Field, Form, Tier, choices_for }
import ./money { dollars, largest_sample, percent_text, read_sample }
import ./names { could_be_a_name, letters_of }
import ./prose { capitalized }
import ./titles { full_title_of, place_of, title_of }

// `field` is where it can be put right. A blank is something that hasn't been filled in yet, which
// isn't shown as a mistake.
pub data Problem { field: Field, message: Text, is_blank: Bool = false }

pub fn problems(form: Form) -> List<Problem> {
  claim if result.is_empty() {
    every entry in form.entries { not lacks_terms(entry) and not lacks_name(entry, form) }
  }

  claim if result.is_empty() { has_nobody_twice(form) }

  family = Family(form)
  var found = List<Problem>()
  for at, entry in form.entries {
    invariant if found.is_empty() {
      every done in form.entries[..at] { has_first_spelling(done, family) }
    }

    if name_problem(form, family, entry) is some(problem) {
      found.push(with_its_card(problem, form, entry))
    }

    found.append(terms_problems(form, entry))
  }

  for tier in Tier.all {
    if total_problem(form, tier) is some(problem) { found.push(problem) }
  }

  if limits_problem(form) is some(problem) { found.push(problem) }
  found
}

fn name_problem(form: Form, family: Family, entry: Entry) -> Problem? {
  claim if lacks_name(entry, form) { result is not none }
  claim if result is none { has_first_spelling(entry, family) }

  field = Field.name(entry.id)
  if is_named(entry) and not could_be_a_name(entry.name) {
    message = "“{printed(entry.name)}” doesn't name anyone. Enter a name there, or remove it."
    return Problem { field, message }
  }

  if is_named(entry) {
    return Problem { field, message: try name_clash(form, family, entry) }
  }

  if entry.tier() is not none {
    return Problem { field, message: "Enter a name for {title_of(form, entry)}.", is_blank: true }
  }

  // An empty row for a child or a backup is just left out, unless that would lose someone.
  if not form.with_role(:child_of(entry.id)).any(is_named) { return none }
  Problem { field, message: "A child who has children listed needs a name too." }
}

fn name_clash(form: Form, family: Family, entry: Entry) -> Text? {
  (id, name) = (id_for(entry.name), printed(entry.name))
  advice = "If these are two people, tell them apart with a middle name or “Jr.”"
  earlier = form.entries.filter(other => other.id < entry.id and other.is_listed_with(entry))
  if earlier.any(other => id_for(other.name) == id) { return "{name} is listed twice. {advice}" }

  // "Li Na" and "Lina" may well be two people, so the signer is asked.
  first = family.first_with(letters_of(id))
  if first != id {
    likeness = "“{name}” looks like “{family.name_of(first)}” on this form."
    return "{likeness} If that's one person, spell it one way. {advice}"
  }

  above = id_for((try form.entry(try entry.listed_under())).name)
  match entry.role {
    :backup_for(_) if above == id => "{name} can't be their own backup. {advice}"
    :child_of(_) if family.descendants_of(id).has(above) =>
      "{name} can't be their own descendant. {advice}"
    else => none
  }
}

// One person may have a card in each tier, so a mistake in a name says which contingent's it's on.
fn with_its_card(problem: Problem, form: Form, entry: Entry) -> Problem {
  card = form.card_of(entry)
  if problem.is_blank or card.tier() != :contingent { return problem }
  Problem { ..problem, message: "{capitalized(place_of(form, card))}: {problem.message}" }
}

fn terms_problems(form: Form, entry: Entry) -> List<Problem> {
  claim result.is_empty() == not lacks_terms(entry)

  (some(tier), some(terms)) = (entry.tier(), entry.terms()) else return []
  who = full_title_of(form, entry)
  var found = List<Problem>()
  if entry.percent() is none {
    message = "Give {who} a share from 0.01% to 100%, with at most two decimals."
    found.push(Problem { field: :percent(entry.id), message, is_blank: terms.percent.is_blank() })
  }

  if entry.has_limit() and read_sample(terms.limit) is none {
    amounts = "from $0.01 to {dollars(largest_sample)}, with at most two decimals"
    message = "Give {who} a limit {amounts}, or leave “At most” blank."
    found.push(Problem { field: :limit(entry.id), message })
  }

  if not choices_for(tier).any(choice => terms.lapse == choice) {
    message = "Choose where the share goes if {who} dies first."
    found.push(Problem { field: :lapse(entry.id), message, is_blank: true })
  }

  found
}

fn total_problem(form: Form, tier: Tier) -> Problem? {
  if form.cards(tier).is_empty() {
    if tier == :contingent { return none }
    return Problem { field: :whole_form, message: "Name at least one beneficiary.", is_blank: true }
  }

  total = form.total_percent(tier)
  if total == 100 { return none }
  cure = if total < 100 {
    "Give out the other {percent_text(100 - total)}."
  } else {
    "Take back {percent_text(total - 100)}."
  }

  shares = if tier == :beneficiary { "The shares" } else { "The contingents' shares" }
  Problem { field: :whole_form, message: "{shares} total {percent_text(total)}. {cure}" }
}

fn limits_problem(form: Form) -> Problem? {
  cards = form.cards(:beneficiary)
  if cards.is_empty() or not cards.all(card => card.has_limit()) { return none }
  message =
    "Every beneficiary has a limit. Leave “At most” blank for at least one, to receive any excess."
  Problem { field: :whole_form, message }
}

// Someone who counted as two people could be their own backup, or be paid while crossed out.
spec fn has_nobody_twice(form: Form) -> Bool {
  every one in form.entries {
    every other in form.entries {
      if is_named(one)
          and is_named(other)
          and letters_of(id_for(one.name)) == letters_of(id_for(other.name)) {
        id_for(one.name) == id_for(other.name)
      }
    }
  }
}

spec fn has_first_spelling(entry: Entry, family: Family) -> Bool {
  if is_named(entry) {
    family.first_with(letters_of(id_for(entry.name))) == id_for(entry.name)
  }
}
