// Reads the printed clauses for what they tell an insurer to do. It never sees the plan, and has
// its own copy of the wording.
import ../rules/money { Money }
import ./drawn { cast }
import ./reader { Reader }

// The beneficiaries' or the contingents' part of the designation.
pub data Section {
  opening: Text = "",
  gifts: List<Text>,
  lapses: List<Text>,
  general: Text,
  excesses: List<Text> = [],
}

pub data Instructions {
  shares: List<ShareClause>,
  excesses: List<ExcessClause>,
  contingents: List<Gift>,
  stray_share: LastResorts = LastResorts {},
  stray_excess: LastResorts = LastResorts {},
}

// A beneficiary's or a contingent's percentage, with the descendants that it passes down to.
pub data Gift {
  to: Text,
  fraction: F64,
  skips_dead_lines: Bool,
  children: Map<Text, List<Text>> = Map(),
}

// `named` is everyone whom the clause's paragraph mentions.
pub data ShareClause {
  gift: Gift,
  named: List<Text>,
  across: List<Text> = [],
  backups: List<Text> = [],
  has_contingents: Bool = false,
}

pub data ExcessClause {
  beneficiary: Text,
  named: List<Text>,
  limit: Money,
  takers: List<Text>,
  has_contingents: Bool,
}

// Money is stray once its own clause has found nobody for it. Only the general sentences can send
// it any further, and they may first ask for more deaths.
pub data LastResorts { to_contingents: Sent = :not_at_all, to_estate: Sent = :not_at_all }

pub type Sent = not_at_all | at_once | if_all_named_have_died | if_all_unlimited_have_died

const counting_children =
  "a child who has died is counted only if a descendant of theirs who is named here survives me"

const rounding = "rounded down to the cent, and its odd cents go to the largest remainders, or on a tie to whoever is listed earlier."

const left_to_the_policy = "is left to the terms of the policy, which may pay it to my estate"

const no_taker = "nobody who could take it under its clause above survives me"
const no_unlimited = "every beneficiary above whose share has no limit dies before me"

// It reads every sentence, since one that it skipped could deny what the others give.
pub fn read_instructions(shares: Section, contingents: Section) -> Instructions {
  var paper = Instructions {
    shares: List.filled_by(shares.gifts.size, at => read_share(shares, at)),
    excesses: shares.excesses.map(words => read_excess(words)),
    contingents: List.filled_by(contingents.gifts.size, at => read_contingent(contingents, at)),
  }

  read_general(shares.general, edit paper)
  if not contingents.gifts.is_empty() {
    read_opening(contingents.opening, edit paper)
    read_contingent_general(contingents.general, edit paper)
  }

  paper
}

fn read_general(words: Str, edit paper: Instructions) {
  var reader = Reader(words)
  reader.words("Only people who are named here, and who survive me, receive anything.")
  _ = reader.sees(" When a share passes down, {counting_children}.")
  if reader.sees(" A limit is on that share alone, so its beneficiary may receive more ") {
    reader.words("in the other ways given here. A share that passes across is divided by the ")
    reader.words("percentages, whatever the limits. Each excess is divided separately, ")
    reader.words("its parts are {rounding}")
  }

  // If there are contingents, it's for the end of their section to say this.
  if paper.contingents.is_empty() and reader.sees(" A share") {
    paper.stray_share.to_estate = :at_once
    if reader.sees(" or an excess") { paper.stray_excess.to_estate = :at_once }
    reader.words(" with no recipient {left_to_the_policy}.")
  }

  reader.end()
}

fn read_opening(words: Str, edit paper: Instructions) {
  var reader = Reader(words)
  if reader.sees("A share goes to the contingent beneficiaries only if ") {
    reader.words("nobody who is named in its clause above survives me.")
    paper.stray_share.to_contingents = :if_all_named_have_died
  } else {
    reader.words("A share, less any excess, goes to the contingent beneficiaries ")
    reader.words("only if {no_taker}.")
    paper.stray_share.to_contingents = :at_once
  }

  reader.words(" It then does so even if other beneficiaries survive me.")
  if reader.sees(" An excess goes to them only if {no_unlimited}. It then does so ") {
    reader.words("whether or not its own beneficiary survives me, ")
    reader.words("and is divided among them as a share is.")
    paper.stray_excess.to_contingents = :if_all_unlimited_have_died
  }

  reader.end()
}

fn read_contingent_general(words: Str, edit paper: Instructions) {
  var reader = Reader(words)
  reader.words("A contingent beneficiary is counted if they survive me, or if their part passes ")
  reader.words("down to someone who does. Each share that goes to them is divided separately, ")
  reader.words("in one step, among all who are counted, in proportion to their percentages.")
  _ = reader.sees(" When a part then passes down, {counting_children}.")
  reader.words(" Each division is {rounding}")

  none_counted = "and no contingent beneficiary is counted"
  if reader.sees(" If nobody in a share's clause survives me {none_counted}, ") {
    reader.words("that share {left_to_the_policy}.")
    paper.stray_share.to_estate = :if_all_named_have_died
  } else {
    reader.words(" A share, less any excess, {left_to_the_policy}, if {no_taker} {none_counted}.")
    paper.stray_share.to_estate = :at_once
  }

  if reader.sees(" If {no_unlimited} {none_counted}, any excess is left to the terms ") {
    reader.words("of the policy in the same way, whether or not its own beneficiary survives me.")
    paper.stray_excess.to_estate = :if_all_unlimited_have_died
  }

  reader.end()
}

fn read_share(section: Section, at: Int) -> ShareClause {
  var clause = ShareClause { gift: read_gift(section, at), named: named_in(section.lapses[at]) }
  var reader = Reader(section.lapses[at])
  reader.words("If {clause.gift.to} dies before me, ")
  if section.gifts[at].contains("but no more than") { reader.words("what is left of ") }
  reader.words("this share ")
  if reader.sees("passes ") {
    read_first_choice(edit reader, edit clause)
    if reader.sees(" If nobody is living to take ") {
      read_whole_share(edit reader, clause.gift, "any of this share", "it")
      reader.words(" that way, it ")
      read_fallbacks(edit reader, edit clause)
    } else {
      read_whole_share(edit reader, clause.gift, " This share", " It")
      reader.words(" has no backup.")
    }
  } else if not reader.sees("has no recipient.") {
    read_fallbacks(edit reader, edit clause)
  }

  reader.end()
  clause
}

fn read_first_choice(edit reader: Reader, edit clause: ShareClause) {
  if reader.sees("across ") {
    clause.across = read_survivors(edit reader, "to", "in proportion to their own shares")
  } else {
    read_way_down(edit reader, edit clause.gift)
  }
}

fn read_fallbacks(edit reader: Reader, edit clause: ShareClause) {
  if not reader.is_at("goes to the contingent") {
    clause.backups = read_survivors(edit reader, "goes to", "in equal parts")
    if not reader.sees(" If nobody is living to take any of this share that way") { return }
    _ = reader.sees(" either")
    reader.words(", it ")
  }

  reader.words("goes to the contingent beneficiaries.")
  clause.has_contingents = true
}

// Once a clause has spoken of a child's part, a pronoun could mean that.
fn read_whole_share(edit reader: Reader, gift: Gift, in_full: Str, pronoun: Str) {
  speaks_of_parts = gift.children.size > 1
  if speaks_of_parts or not reader.sees(pronoun) { reader.words(in_full) }
}

fn read_excess(words: Str) -> ExcessClause {
  var reader = Reader(words)
  reader.words("If this share is worth more than ")
  limit = reader.dollars()
  reader.words(", it is cut down to that, whether or not ")
  beneficiary = reader.name()
  reader.words(" survives me. The excess ")
  takers = read_survivors(edit reader, "goes to", "in proportion to their percentages")
  reader.words(" If nobody is living to take the excess that way, it ")
  has_contingents = reader.sees("goes to the contingent beneficiaries.")
  if not has_contingents { reader.words("has no recipient.") }
  reader.end()
  ExcessClause { beneficiary, named: named_in(words), limit, takers, has_contingents }
}

fn read_contingent(section: Section, at: Int) -> Gift {
  var gift = read_gift(section, at), reader = Reader(section.lapses[at])
  name = copy gift.to
  reader.words("If {name} dies before me, ")
  if not reader.sees("they are not counted, and their own part does not pass down.") {
    reader.words("their part passes ")
    read_way_down(edit reader, edit gift)
    reader.words(
      " If neither {name} nor any of these descendants survives me, {name} is not counted."
    )
  }

  // Only this lets each contingent's clause be paid without regard to the others.
  reader.words(" This clause speaks only of {name}'s own part as a contingent beneficiary, ")
  reader.words("and takes away nothing that another clause gives.")
  reader.end()
  gift
}

fn read_gift(section: Section, at: Int) -> Gift {
  var reader = Reader(section.gifts[at])
  fraction = reader.percent() / 100.0
  reader.words(" to ")
  Gift {
    to: reader.name(),
    fraction,
    skips_dead_lines: section.general.contains(counting_children),
  }
}

fn read_way_down(edit reader: Reader, edit gift: Gift) {
  gift.children[gift.to] = read_children(edit reader)
  while not reader.is_at(" If nobody") and not reader.is_at(" If neither") and reader.sees(" If ") {
    parent = reader.name()
    reader.words(" also dies before me, that part passes ")
    gift.children[parent] = read_children(edit reader)
  }
}

fn read_children(edit reader: Reader) -> List<Text> {
  has_several = reader.sees("down to their children ")
  if not has_several { reader.words("down to their child ") }
  read_people(edit reader, has_several, ", in equal parts")
}

fn read_survivors(edit reader: Reader, opening: Str, manner: Str) -> List<Text> {
  reader.words("{opening} ")
  has_several = reader.sees("whichever of ")
  read_people(edit reader, has_several, " survive me, {manner}")
}

fn read_people(edit reader: Reader, has_several: Bool, manner: Str) -> List<Text> {
  names: List<Text> = if has_several { reader.names() } else { [reader.name()] }
  if has_several { reader.words(manner) }
  reader.full_stop()
  names
}

fn named_in(words: Str) -> List<Text> { cast.filter(name => words.contains(name)) }
