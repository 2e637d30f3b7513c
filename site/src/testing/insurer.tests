// Pays a claim as an insurer would, from the printed clauses alone. It never sees the plan.
import ../rules/money { Money }
import ./drawn { cast }
import ./reader { Reader }

pub const estate = "the estate"

data Clause {
  beneficiary: Text,
  fraction: F64,
  skips_dead_lines: Bool,
  children: Map<Text, List<Text>> = Map(),
  across: List<Text> = [],
  backups: List<Text> = [],
  has_contingents: Bool = false,
  is_excess: Bool = false,
  named: List<Text> = [],
}

// What a general sentence asks before it lets money go to the contingents, or to the estate.
type Condition = nobody_named_survives | no_taker_survives | no_unlimited_survives

// Each is none if no sentence sends that money there.
data Conditions { share: Condition? = none, excess: Condition? = none }

// An excess is paid like a share that's cut from another, and has no beneficiary to go to first.
data Excess { limit: Money, clause: Clause }

data Part { to: Text, fraction: F64 }

// The beneficiaries' or the contingents' part of the designation.
pub data Section {
  opening: Text = "",
  gifts: List<Text>,
  lapses: List<Text>,
  general: Text,
  excesses: List<Text> = [],
}

pub type Insurer {
  clauses: List<Clause>,
  contingents: List<Clause>,
  excesses: List<Excess>,
  to_contingents: Conditions,
  to_estate: Conditions,
}

// It reads every sentence, since one that it skipped could deny what the others give.
pub fn Insurer.new(shares: Section, contingents: Section) -> Insurer {
  var to_contingents = Conditions {}, to_estate = read_general(shares.general)
  if not contingents.gifts.is_empty() {
    to_contingents = read_opening(contingents.opening)
    to_estate = read_contingent_general(contingents.general)
  }

  Insurer {
    clauses: List.filled_by(shares.gifts.size, at => read_clause(shares, at)),
    contingents: List.filled_by(contingents.gifts.size, at => read_contingent(contingents, at)),
    excesses: shares.excesses.map(words => read_excess(words)),
    to_contingents,
    to_estate,
  }
}

const counting_children =
  "a child who has died is counted only if a descendant of theirs who is named here survives me"

const rounding = "rounded down to the cent, and its odd cents go to the largest remainders, or on a tie to whoever is listed earlier."

const left_to_the_policy = "is left to the terms of the policy, which may pay it to my estate"

fn read_general(words: Str) -> Conditions {
  var reader = Reader(words), to_estate = Conditions {}
  reader.words("Only people who are named here, and who survive me, receive anything.")
  _ = reader.sees(" When a share passes down, {counting_children}.")
  if reader.sees(" A limit is on that share alone, so its beneficiary may receive more ") {
    reader.words("in the other ways given here. A share that passes across is divided by the ")
    reader.words("percentages, whatever the limits. Each excess is divided separately, ")
    reader.words("its parts are {rounding}")
  }

  if reader.sees(" A share") {
    to_estate.share = :no_taker_survives
    if reader.sees(" or an excess") { to_estate.excess = :no_taker_survives }
    reader.words(" with no recipient {left_to_the_policy}.")
  }

  reader.end()
  to_estate
}

const no_taker = "nobody who could take it under its clause above survives me"
const no_unlimited = "every beneficiary above whose share has no limit dies before me"

fn read_opening(words: Str) -> Conditions {
  var reader = Reader(words), conditions = Conditions { share: :no_taker_survives }
  if reader.sees("A share goes to the contingent beneficiaries only if ") {
    reader.words("nobody who is named in its clause above survives me.")
    conditions.share = :nobody_named_survives
  } else {
    reader.words("A share, less any excess, goes to the contingent beneficiaries ")
    reader.words("only if {no_taker}.")
  }

  reader.words(" It then does so even if other beneficiaries survive me.")
  if reader.sees(
    " An excess goes to them only if {no_unlimited}. It then does so whether or not "
  ) {
    reader.words("its own beneficiary survives me, and is divided among them as a share is.")
    conditions.excess = :no_unlimited_survives
  }

  reader.end()
  conditions
}

fn read_contingent_general(words: Str) -> Conditions {
  var reader = Reader(words), to_estate = Conditions { share: :no_taker_survives }
  reader.words(
    "A contingent beneficiary is counted if they survive me, or if their part passes down "
  )
  reader.words("to someone who does. Each share that goes to them is divided separately, ")
  reader.words("in one step, among all who are counted, in proportion to their percentages.")
  _ = reader.sees(" When a part then passes down, {counting_children}.")
  reader.words(" Each division is {rounding}")

  none_counted = "and no contingent beneficiary is counted"
  if reader.sees(" If nobody in a share's clause survives me {none_counted}, ") {
    reader.words("that share {left_to_the_policy}.")
    to_estate.share = :nobody_named_survives
  } else {
    reader.words(" A share, less any excess, {left_to_the_policy}, if {no_taker} {none_counted}.")
  }

  if reader.sees(" If {no_unlimited} {none_counted}, any excess is left to the terms ") {
    reader.words("of the policy in the same way, whether or not its own beneficiary survives me.")
    to_estate.excess = :no_unlimited_survives
  }

  reader.end()
  to_estate
}

fn named_in(words: Str) -> List<Text> { cast.filter(name => words.contains(name)) }

fn read_excess(words: Str) -> Excess {
  var reader = Reader(words)
  reader.words("If this share is worth more than ")
  limit = reader.dollars()
  reader.words(", it is cut down to that, whether or not ")
  var clause = Clause {
    beneficiary: reader.name(),
    fraction: 0.0,
    skips_dead_lines: false,
    is_excess: true,
    named: named_in(words),
  }

  reader.words(" survives me. The excess ")
  clause.across = read_survivors(edit reader, "goes to", "in proportion to their percentages")
  reader.words(" If nobody is living to take the excess that way, it ")
  clause.has_contingents = reader.sees("goes to the contingent beneficiaries.")
  if not clause.has_contingents { reader.words("has no recipient.") }
  reader.end()
  Excess { limit, clause }
}

fn read_gift(section: Section, at: Int) -> Clause {
  var reader = Reader(section.gifts[at])
  fraction = reader.percent() / 100.0
  reader.words(" to ")
  Clause {
    beneficiary: reader.name(),
    fraction,
    skips_dead_lines: section.general.contains(counting_children),
    named: named_in(section.lapses[at]),
  }
}

fn read_contingent(section: Section, at: Int) -> Clause {
  var clause = read_gift(section, at), reader = Reader(section.lapses[at])
  name = copy clause.beneficiary
  reader.words("If {name} dies before me, ")
  if not reader.sees("they are not counted, and their own part does not pass down.") {
    reader.words("their part passes ")
    read_way_down(edit reader, edit clause)
    reader.words(
      " If neither {name} nor any of these descendants survives me, {name} is not counted."
    )
  }

  // Only this lets each contingent's clause be paid without regard to the others.
  reader.words(" This clause speaks only of {name}'s own part as a contingent beneficiary, ")
  reader.words("and takes away nothing that another clause gives.")
  reader.end()
  clause
}

fn read_clause(section: Section, at: Int) -> Clause {
  var clause = read_gift(section, at), reader = Reader(section.lapses[at])
  reader.words("If {clause.beneficiary} dies before me, ")
  if section.gifts[at].contains("but no more than") { reader.words("what is left of ") }
  reader.words("this share ")
  if reader.sees("passes ") {
    read_first_choice(edit reader, edit clause)
    if reader.sees(" If nobody is living to take ") {
      read_whole_share(edit reader, clause, "any of this share", "it")
      reader.words(" that way, it ")
      read_fallbacks(edit reader, edit clause)
    } else {
      read_whole_share(edit reader, clause, " This share", " It")
      reader.words(" has no backup.")
    }
  } else if not reader.sees("has no recipient.") {
    read_fallbacks(edit reader, edit clause)
  }

  reader.end()
  clause
}

fn read_fallbacks(edit reader: Reader, edit clause: Clause) {
  if not reader.is_at("goes to the contingent") {
    clause.backups = read_survivors(edit reader, "goes to", "in equal parts")
    if not reader.sees(" If nobody is living to take any of this share that way") { return }
    _ = reader.sees(" either")
    reader.words(", it ")
  }

  reader.words("goes to the contingent beneficiaries.")
  clause.has_contingents = true
}

// Once a clause has spoken of a child's part, a pronoun could mean that.
fn read_whole_share(edit reader: Reader, clause: Clause, in_full: Str, pronoun: Str) {
  speaks_of_parts = clause.children.size > 1
  if speaks_of_parts or not reader.sees(pronoun) { reader.words(in_full) }
}

fn read_first_choice(edit reader: Reader, edit clause: Clause) {
  if reader.sees("across ") {
    clause.across = read_survivors(edit reader, "to", "in proportion to their own shares")
  } else {
    read_way_down(edit reader, edit clause)
  }
}

fn read_way_down(edit reader: Reader, edit clause: Clause) {
  clause.children[clause.beneficiary] = read_children(edit reader)
  while not reader.is_at(" If nobody") and not reader.is_at(" If neither") and reader.sees(" If ") {
    parent = reader.name()
    reader.words(" also dies before me, that part passes ")
    clause.children[parent] = read_children(edit reader)
  }
}

fn read_children(edit reader: Reader) -> List<Text> {
  has_several = reader.sees("down to their children ")
  if not has_several { reader.words("down to their child ") }
  read_people(edit reader, has_several, ", in equal parts")
}

fn read_survivors(edit reader: Reader, opening: Str, manner: Str) -> List<Text> {
  reader.words("{opening} ")
  has_several = reader.sees("whichever of ")
  read_people(edit reader, has_several, " survive me, {manner}")
}

fn read_people(edit reader: Reader, has_several: Bool, manner: Str) -> List<Text> {
  names: List<Text> = if has_several { reader.names() } else { [reader.name()] }
  if has_several { reader.words(manner) }
  reader.full_stop()
  names
}

// Whether the clauses give someone this amount. A part is rounded twice, as a share and then as a
// portion of that, and by less than a cent each time.
pub fn Insurer.would_pay(self, name: Str, amount: Money, sample: Money, dead: [Text]) -> Bool {
  parts = @clauses
    .flat_map(clause => @parts_within_limit(clause, sample, dead))
    .filter(part => part.to == name)
  exact = parts.sum(part => part.fraction) * F64(sample.units)
  (F64(amount.units) - exact).abs() <= F64(2 * parts.size)
}

// The beneficiaries whose shares would go to the estate.
pub fn Insurer.stranded(self, dead: [Text]) -> List<Text> {
  @clauses
    .filter(clause => @parts_of(clause, dead).any(part => part.to == estate))
    .map(clause => clause.beneficiary)
}

// Each death that would send an excess to the estate, with the beneficiary whose excess it is.
pub fn Insurer.stranded_excesses(self, people: [Text]) -> List<(Text, Text)> {
  people.flat_map(
    dead => @excesses
      .filter(excess => @passed_on(excess.clause, [dead]).any(part => part.to == estate))
      .map(excess => (dead, excess.clause.beneficiary))
  )
}

fn Insurer.parts_within_limit(self, clause: Clause, sample: Money, dead: [Text]) -> List<Part> {
  excess = @excesses.first_where(it => it.clause.beneficiary == clause.beneficiary)
    else return @parts_of(clause, dead)
  most = F64(excess.limit.units) / F64(sample.units)
  if clause.fraction <= most { return @parts_of(clause, dead) }
  @parts_of(Clause { ..clause, fraction: most }, dead)
    + @passed_on(Clause { ..excess.clause, fraction: clause.fraction - most }, dead)
}

fn Insurer.parts_of(self, clause: Clause, dead: [Text]) -> List<Part> {
  down = @passed_down(clause, clause.beneficiary, clause.fraction, dead)
  if down.any(part => part.to != estate) { down } else { @passed_on(clause, dead) }
}

fn Insurer.passed_on(self, clause: Clause, dead: [Text]) -> List<Part> {
  others = @clauses.filter(other => clause.across.has(other.beneficiary))
  across = others.map(other => Part { to: other.beneficiary, fraction: other.fraction })
  backups = clause.backups.map(name => Part { to: name, fraction: 1.0 })
  for weights in [across, backups] {
    living = weights.filter(part => not dead.has(part.to))
    whole = living.sum(part => part.fraction)
    if whole > 0.0 {
      return living.map(part => Part {
        to: part.to,
        fraction: clause.fraction * part.fraction / whole,
      })
    }
  }

  counted = @contingents.filter(
    it => @passed_down(it, it.beneficiary, 1.0, dead).any(part => part.to != estate)
  )
  if counted.is_empty() and @meets(@to_estate, clause, dead) {
    return [Part { to: estate, fraction: clause.fraction }]
  }

  if counted.is_empty() or not clause.has_contingents or not @meets(@to_contingents, clause, dead) {
    panic("the paper sends money from {clause.beneficiary}'s share nowhere: {dead.join("; ")} died")
  }

  scale = clause.fraction / counted.sum(it => it.fraction)
  counted.flat_map(it => @passed_down(it, it.beneficiary, it.fraction * scale, dead))
}

// This is asked only once a clause's own ways have found nobody to take its money.
fn Insurer.meets(self, conditions: Conditions, clause: Clause, dead: [Text]) -> Bool {
  match if clause.is_excess { conditions.excess } else { conditions.share } {
    none => false
    some(:nobody_named_survives) => (@clauses + @excesses.map(excess => excess.clause))
      .filter(paragraph => paragraph.beneficiary == clause.beneficiary)
      .all(paragraph => paragraph.named.all(name => dead.has(name)))
    some(:no_taker_survives) => true
    some(:no_unlimited_survives) => @clauses.all(
      it => dead.has(it.beneficiary)
        or @excesses.any(excess => excess.clause.beneficiary == it.beneficiary)
    )
  }
}

fn Insurer.passed_down(
  self,
  clause: Clause,
  name: Text,
  fraction: F64,
  dead: [Text],
) -> List<Part> {
  if not dead.has(name) { return [Part { to: name, fraction }] }
  counted = (clause.children.get(name) else []).filter(
    child => not clause.skips_dead_lines
      or @passed_down(clause, child, 1.0, dead).any(part => part.to != estate)
  )
  if counted.is_empty() { return [Part { to: estate, fraction }] }
  counted.flat_map(child => @passed_down(clause, child, fraction / F64(counted.size), dead))
}
