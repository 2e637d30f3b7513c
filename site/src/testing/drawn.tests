// Draws finished forms at random. There are few people, so one of them is often named in several
// places, and a family can run deeper than one card has room for.
import random
import unicode
import ../rules/form { EntryId, Form, Terms }
import ../rules/money { Percent }
import ../rules/plan { Lapse, PersonId, Plan }
import ./plans { finished_plan }

// The eldest is first. One name has its own comma and period, which a sentence mustn't trip on.
pub const cast: List<Text> = [
  "Ann Lee", "Bob", "Cat O’Neil", "Dan Lee, Jr.", "Éli Roy", "Fay", "Gus Anders",
]

pub fn drawn_form(seed: u32, has_contingents: Bool = false, has_limits: Bool = false) -> Form {
  var dice = random.new(seed), form = Form()
  heads = some_of(edit dice, List.filled_by(cast.size, at => at), 1 + dice.below(4))
  percents = drawn_percents(edit dice, heads.size)

  for at, head in heads {
    terms = Terms {
      relationship: ["", "friend"][dice.below(2)],
      percent: "{percents[at]}",
      lapse: Lapse.all[dice.below(3)],
    }

    card = form.add(:beneficiary(terms), name: cast[head])
    add_children(edit form, edit dice, card, head, 2)
    others = List.filled_by(cast.size, other => other).filter(other => other != head)
    for backup in some_of(edit dice, others, dice.below(4)) {
      form.add(:backup_for(card), name: cast[backup])
    }

    if dice.below(4) == 0 { form.add(:backup_for(card)) }
  }

  if has_contingents { add_contingents(edit form, edit dice) }
  if has_limits { add_limits(edit form, edit dice) }

  // Someone's first card decides how they're spelled, so elsewhere that can be careless.
  cards = form.entries.filter(entry => entry.terms() is not none)
  for entry in copy form.entries {
    if cards.first_where(card => card.name == entry.name) is some(first) and first.id != entry.id {
      form.rename(entry.id, " {unicode.upper(entry.name)} ")
    }
  }

  form
}

fn drawn_percents(edit dice: random.Rng, count: Int) -> List<Percent> {
  var weights = List<Int>()
  for _ in 0..count { weights.push(1 + dice.below(40)) }
  whole: Percent = 100
  whole.split_by_weights(weights) else panic("the weights are positive")
}

fn add_contingents(edit form: Form, edit dice: random.Rng) {
  heads = some_of(edit dice, List.filled_by(cast.size, at => at), 1 + dice.below(3))
  percents = drawn_percents(edit dice, heads.size)
  for at, head in heads {
    terms = Terms {
      relationship: ["", "cousin"][dice.below(2)],
      percent: "{percents[at]}",
      lapse: [Lapse.down, Lapse.across][dice.below(2)],
    }

    card = form.add(:contingent(terms), name: cast[head])
    add_children(edit form, edit dice, card, head, 2)
  }
}

// One beneficiary is always left with no limit.
fn add_limits(edit form: Form, edit dice: random.Rng) {
  cards = form.cards(:beneficiary).map(card => card.id)
  for card in some_of(edit dice, cards, cards.size - 1) {
    typed = ["", "0.01", "12.34", "250", "$200,000.01", "999,999,999.99"][dice.below(6)]
    form.change_terms(card, (edit terms) => terms.limit = typed)
  }
}

fn add_children(
  edit form: Form,
  edit dice: random.Rng,
  row: EntryId,
  parent: Int,
  generations: Int,
) {
  if generations == 0 { return }
  younger = List.filled_by(cast.size - parent - 1, at => parent + 1 + at)
  for child in some_of(edit dice, younger, dice.below(4)) {
    child_row = form.add(:child_of(row), name: cast[child])
    add_children(edit form, edit dice, child_row, child, generations - 1)
  }
}

fn some_of(edit dice: random.Rng, take people: List<Int>, most: Int) -> List<Int> {
  dice.shuffle(edit people)
  people[..min(most, people.size)]
}

pub fn drawn_plan(seed: u32, has_contingents: Bool = false, has_limits: Bool = false) -> Plan {
  finished_plan(drawn_form(seed, has_contingents: has_contingents, has_limits: has_limits))
}

// Every set of people who could die first, by name.
pub fn all_deaths() -> List<List<Text>> {
  var sets: List<List<Text>> = [[]]
  for name in cast { sets.append(sets.map(others => others + [name])) }
  sets
}
