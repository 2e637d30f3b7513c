// Pays a claim as an insurer would, from the printed clauses alone. It never sees the plan.
import ./money { Money }
import ./reader { Reader }

pub const estate = "the estate"

data Clause {
  beneficiary: Text,
  fraction: F64,
  children: Map<Text, List<Text>> = Map(),
  across: List<Text> = [],
  backups: List<Text> = [],
}

data Part { to: Text, fraction: F64 }

pub type Insurer { clauses: List<Clause>, skips_dead_lines: Bool }

pub fn Insurer.new(gifts: [Text], lapses: [Text], general: Str) -> Insurer {
  Insurer {
    clauses: List.filled_by(gifts.size, at => read_clause(gifts[at], lapses[at])),
    skips_dead_lines: general.contains(
      "a child who has died is counted only if a descendant of theirs who is named here survives me"
    ),
  }
}

fn read_clause(gift: Str, lapse: Str) -> Clause {
  var reader = Reader(gift)
  fraction = reader.percent() / 100.0
  reader.words(" to ")
  var clause = Clause { beneficiary: reader.name(), fraction }

  reader = Reader(lapse)
  reader.words("If {clause.beneficiary} dies before me, this share ")
  if reader.sees("passes ") {
    read_first_choice(edit reader, edit clause)
    if reader.sees(" If nobody is living to take ") {
      read_whole_share(edit reader, clause, "any of this share", "it")
      reader.words(" that way, it ")
      clause.backups = read_survivors(edit reader, "goes to", "in equal parts")
    } else {
      read_whole_share(edit reader, clause, " This share", " It")
      reader.words(" has no backup.")
    }
  } else if not reader.sees("has no recipient.") {
    clause.backups = read_survivors(edit reader, "goes to", "in equal parts")
  }

  reader.end()
  clause
}

// Once a clause has spoken of a child's part, a pronoun could mean that.
fn read_whole_share(edit reader: Reader, clause: Clause, in_full: Str, pronoun: Str) {
  speaks_of_parts = clause.children.size > 1
  if speaks_of_parts or not reader.sees(pronoun) { reader.words(in_full) }
}

fn read_first_choice(edit reader: Reader, edit clause: Clause) {
  if reader.sees("across ") {
    clause.across = read_survivors(edit reader, "to", "in proportion to their own shares")
    return
  }

  clause.children[clause.beneficiary] = read_children(edit reader)
  while not reader.is_at(" If nobody") and reader.sees(" If ") {
    parent = reader.name()
    reader.words(" also dies before me, that part passes ")
    clause.children[parent] = read_children(edit reader)
  }
}

fn read_children(edit reader: Reader) -> List<Text> {
  has_several = reader.sees("down to their children ")
  if not has_several { reader.words("down to their child ") }
  read_people(edit reader, has_several, ", in equal parts")
}

fn read_survivors(edit reader: Reader, opening: Str, manner: Str) -> List<Text> {
  reader.words("{opening} ")
  has_several = reader.sees("whichever of ")
  read_people(edit reader, has_several, " survive me, {manner}")
}

fn read_people(edit reader: Reader, has_several: Bool, manner: Str) -> List<Text> {
  names: List<Text> = if has_several { reader.names() } else { [reader.name()] }
  if has_several { reader.words(manner) }
  reader.full_stop()
  names
}

// Whether the clauses give someone this amount. A part is rounded twice, as a share and then as a
// portion of that, and by less than a cent each time.
pub fn Insurer.would_pay(self, name: Str, amount: Money, sample: Money, dead: [Text]) -> Bool {
  parts = @clauses.flat_map(clause => @parts_of(clause, dead)).filter(part => part.to == name)
  exact = parts.sum(part => part.fraction) * F64(sample.units)
  (F64(amount.units) - exact).abs() <= F64(2 * parts.size)
}

// The beneficiaries whose shares would go to the estate.
pub fn Insurer.stranded(self, dead: [Text]) -> List<Text> {
  @clauses
    .filter(clause => @parts_of(clause, dead).any(part => part.to == estate))
    .map(clause => clause.beneficiary)
}

fn Insurer.parts_of(self, clause: Clause, dead: [Text]) -> List<Part> {
  down = @passed_down(clause, clause.beneficiary, clause.fraction, dead)
  if down.any(part => part.to != estate) { return down }

  others = @clauses.filter(other => clause.across.has(other.beneficiary))
  across = others.map(other => Part { to: other.beneficiary, fraction: other.fraction })
  backups = clause.backups.map(name => Part { to: name, fraction: 1.0 })
  for weights in [across, backups] {
    living = weights.filter(part => not dead.has(part.to))
    whole = living.sum(part => part.fraction)
    if whole > 0.0 {
      return living.map(part => Part {
        to: part.to,
        fraction: clause.fraction * part.fraction / whole,
      })
    }
  }

  [Part { to: estate, fraction: clause.fraction }]
}

fn Insurer.passed_down(
  self,
  clause: Clause,
  name: Text,
  fraction: F64,
  dead: [Text],
) -> List<Part> {
  if not dead.has(name) { return [Part { to: name, fraction }] }
  counted = (clause.children.get(name) else []).filter(
    child => not @skips_dead_lines
      or @passed_down(clause, child, 1.0, dead).any(part => part.to != estate)
  )
  if counted.is_empty() { return [Part { to: estate, fraction }] }
  counted.flat_map(child => @passed_down(clause, child, fraction / F64(counted.size), dead))
}
