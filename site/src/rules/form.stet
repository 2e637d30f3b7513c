// The form as it has been typed so far, which may be unfinished or wrong.
import json { Json }
import ./money { Percent, percent_digits, read_percent }
import ./plan { Lapse }

pub type EntryId = Int

// `lapse` has no default choice, since any default would cut somebody out unasked.
pub data Terms is Json { relationship: Text = "", percent: Text = "", lapse: Lapse? = none }

pub type Role is Json = beneficiary(Terms) | child_of(EntryId) | backup_for(EntryId)

// One place on the form that has a name in it.
pub data Entry is Json { key id: EntryId, name: Text, role: Role }

// An entry always comes after the one that it's listed under.
pub type Form { pub readonly entries: List<Entry> = [], next_id: EntryId = 1 }
pub Form is Json

pub fn Entry.terms(self) -> Terms? {
  if @role is :beneficiary(terms) { terms } else { none }
}

pub fn Entry.percent(self) -> Percent? { read_percent((try @terms()).percent) }

pub fn Entry.listed_under(self) -> EntryId? {
  match @role {
    :beneficiary(_) => none
    :child_of(id) | :backup_for(id) => id
  }
}

// Whether the two are both beneficiaries, children of one entry, or backups for one entry.
pub fn Entry.is_listed_with(self, other: Entry) -> Bool {
  if @role is :beneficiary(_) { other.role is :beneficiary(_) } else { @role == other.role }
}

pub fn Form.new() -> Form { Form {} }

pub fn Form.entry(self, id: EntryId) -> Entry? { @entries.first_where(entry => entry.id == id) }

pub fn Form.beneficiaries(self) -> List<Entry> {
  @entries.filter(entry => entry.role is :beneficiary(_))
}

// Where a beneficiary stands among the beneficiaries, counting from 0.
pub fn Form.position_of(self, id: EntryId) -> Int { @beneficiaries().count(other => other.id < id) }

pub fn Form.with_role(self, role: Role) -> List<Entry> {
  @entries.filter(entry => entry.role == role)
}

// A share that can't be read yet counts for nothing.
pub fn Form.total_percent(self) -> Percent { @entries.sum(entry => entry.percent() else 0) }

pub fn Form.add(edit self, role: Role, name: Str = "") -> ignorable EntryId {
  id = @next_id
  @entries.push(Entry { id, name, role })
  @next_id += 1
  id
}

// Gives a child's or a backup's entry to type in, and adds one only if none is still blank.
pub fn Form.blank_entry(edit self, role: Role) -> EntryId {
  @with_role(role).first_where(entry => entry.name.is_blank())?.id else @add(role)
}

// The new beneficiary starts with whatever hasn't been given out.
pub fn Form.add_beneficiary(edit self) -> EntryId {
  left = 100 - @total_percent()
  @add(:beneficiary(Terms { percent: if left > 0 { percent_digits(left) } else { "" } }))
}

pub fn Form.rename(edit self, id: EntryId, name: Str) {
  for edit entry in @entries {
    if entry.id == id { entry.name = name }
  }
}

pub fn Form.change_terms(edit self, id: EntryId, change: fn(edit Terms)) {
  for edit entry in @entries {
    if entry.id == id and edit entry.role is :beneficiary(terms) { change(edit terms) }
  }
}

// Removes an entry, and all that's listed under it.
pub fn Form.remove(edit self, id: EntryId) {
  var removed: List<EntryId> = [id]
  for entry in @entries {
    if entry.listed_under() is some(above) and removed.has(above) { removed.push(entry.id) }
  }

  @entries.retain(entry => not removed.has(entry.id))
}

pub fn Form.split_equally(edit self) {
  beneficiaries = @beneficiaries()
  whole: Percent = 100
  percents = whole.split_by_weights(List.filled(beneficiaries.size, 1)) else return
  for at, beneficiary in beneficiaries {
    @change_terms(beneficiary.id, (edit terms) => terms.percent = percent_digits(percents[at]))
  }
}
