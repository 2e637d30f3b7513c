// The form as it has been typed so far, which may be unfinished or wrong.
import json { Json }
import ./money { Percent, percent_digits, read_percent }
import ./plan { Lapse }

pub type EntryId = Int

// `lapse` has no default choice, since any default would cut somebody out unasked. Only a
// beneficiary's `limit` is read.
pub data Terms is Json {
  relationship: Text = "",
  percent: Text = "",
  limit: Text = "",
  lapse: Lapse? = none,
}

pub type Role is Json =
  | beneficiary(Terms)
  | child_of(EntryId)
  | backup_for(EntryId)
  | contingent(Terms)

// The form has two lists of cards, and each gives out its own 100%.
pub type Tier = beneficiary | contingent

pub table choices_for(tier: Tier) -> List<Lapse> {
  :beneficiary => [:down, :across, :backups]
  :contingent  => [:down, :across]
}

// One place on the form that has a name in it.
pub data Entry is Json { key id: EntryId, name: Text, role: Role }

// A part of the form that can be filled in, or have a problem.
pub type Field =
  | name(EntryId)
  | relationship(EntryId)
  | percent(EntryId)
  | limit(EntryId)
  | lapse(EntryId)
  | whole_form

pub type TextField = Field where it is not :lapse(_) | :whole_form

// An entry always comes after the one that it's listed under.
pub type Form { pub readonly entries: List<Entry> = [], next_id: EntryId = 1 }
pub Form is Json

pub fn Entry.terms(self) -> Terms? {
  if @role is :beneficiary(terms) | :contingent(terms) { terms } else { none }
}

// This is none for a child or a backup, who has no card of their own.
pub fn Entry.tier(self) -> Tier? {
  match @role {
    :beneficiary(_) => :beneficiary
    :contingent(_) => :contingent
    :child_of(_) | :backup_for(_) => none
  }
}

pub fn Entry.percent(self) -> Percent? { read_percent((try @terms()).percent) }

// Whether a limit has been typed, even one that can't be read.
pub fn Entry.has_limit(self) -> Bool { @role is :beneficiary(terms) and not terms.limit.is_blank() }

pub fn Entry.listed_under(self) -> EntryId? {
  match @role {
    :beneficiary(_) | :contingent(_) => none
    :child_of(id) | :backup_for(id) => id
  }
}

// Whether the two are cards of one tier, children of one entry, or backups for one entry.
pub fn Entry.is_listed_with(self, other: Entry) -> Bool {
  if @tier() is some(tier) { other.tier() == tier } else { @role == other.role }
}

pub fn Form.new() -> Form { Form {} }

pub fn Form.entry(self, id: EntryId) -> Entry? { @entries.first_where(entry => entry.id == id) }

pub fn Form.cards(self, tier: Tier) -> List<Entry> {
  @entries.filter(entry => entry.tier() == tier)
}

// Where a card stands in its tier, counting from 0.
pub fn Form.position_of(self, card: Entry) -> Int {
  @entries.count(other => other.id < card.id and card.is_listed_with(other))
}

// The card that an entry is on.
pub fn Form.card_of(self, entry: Entry) -> Entry {
  var card = copy entry
  for earlier in reverse @entries {
    if card.listed_under() == earlier.id { card = earlier }
  }

  card
}

pub fn Form.with_role(self, role: Role) -> List<Entry> {
  @entries.filter(entry => entry.role == role)
}

// A share that can't be read yet counts for nothing.
pub fn Form.total_percent(self, tier: Tier) -> Percent {
  @cards(tier).sum(card => card.percent() else 0)
}

pub fn Form.add(edit self, role: Role, name: Str = "") -> ignorable EntryId {
  id = @next_id
  @entries.push(Entry { id, name, role })
  @next_id += 1
  id
}

// Gives a child's or a backup's entry to type in, and adds one only if none is still blank.
pub fn Form.blank_entry(edit self, role: Role) -> EntryId {
  @with_role(role).first_where(entry => entry.name.is_blank())?.id else @add(role)
}

// The new card starts with whatever its tier hasn't given out.
pub fn Form.add_card(edit self, tier: Tier) -> EntryId {
  left = 100 - @total_percent(tier)
  terms = Terms { percent: if left > 0 { percent_digits(left) } else { "" } }
  @add(if tier == :beneficiary { :beneficiary(terms) } else { :contingent(terms) })
}

pub fn Form.rename(edit self, id: EntryId, name: Str) {
  for edit entry in @entries {
    if entry.id == id { entry.name = name }
  }
}

pub fn Form.change_terms(edit self, id: EntryId, change: fn(edit Terms)) {
  for edit entry in @entries {
    if entry.id == id and edit entry.role is :beneficiary(terms) | :contingent(terms) {
      change(edit terms)
    }
  }
}

pub fn Form.type_in(edit self, field: TextField, typed: Str) {
  match field {
    :name(id) => @rename(id, typed)
    :relationship(id) => @change_terms(id, (edit terms) => terms.relationship = typed)
    :percent(id) => @change_terms(id, (edit terms) => terms.percent = typed)
    :limit(id) => @change_terms(id, (edit terms) => terms.limit = typed)
    :lapse(_) | :whole_form => never
  }
}

// Removes an entry, and all that's listed under it.
pub fn Form.remove(edit self, id: EntryId) {
  var removed: List<EntryId> = [id]
  for entry in @entries {
    if entry.listed_under() is some(above) and removed.has(above) { removed.push(entry.id) }
  }

  @entries.retain(entry => not removed.has(entry.id))
}

pub fn Form.split_equally(edit self, tier: Tier) {
  cards = @cards(tier)
  whole: Percent = 100
  percents = whole.split_by_weights(List.filled(cards.size, 1)) else return
  for at, card in cards {
    @change_terms(card.id, (edit terms) => terms.percent = percent_digits(percents[at]))
  }
}
