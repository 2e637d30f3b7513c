// An edit changes only its own row, so correcting a name can make two people of one. The form can't
// know whether that was meant, and only points it out.
import ./family { id_for, is_named, printed }
import ./form { Entry, EntryId, Form }
import ./prose { series }
import ./titles { title_of }

// The name that a row had before someone began typing in it.
pub data OldName { row: EntryId, name: Text }

// This is none unless other rows have the row's name too.
pub fn shared_name(form: Form, row: EntryId) -> OldName? {
  name = (try form.entry(row)).name
  if rows_with(form, name).size > 1 { OldName { row, name } } else { none }
}

// Whether the row has left this name, and others still have it.
pub fn OldName.is_left_behind(self, form: Form) -> Bool {
  rows = rows_with(form, @name)
  form.entry(@row) is not none and not rows.is_empty() and rows.all(entry => entry.id != @row)
}

pub fn OldName.notice(self, form: Form) -> Text {
  places = Set.of(rows_with(form, @name).map(entry => place_in(form, entry))).keys()
  "{printed(@name)} is still {series(places)}, and now counts as a different person from this one. "
    + "If they're one person, give them the same name everywhere."
}

fn rows_with(form: Form, name: Str) -> List<Entry> {
  id = id_for(name)
  form.entries.filter(entry => is_named(entry) and id_for(entry.name) == id)
}

fn place_in(form: Form, entry: Entry) -> Text {
  card = form.card_of(entry)
  match entry.role {
    :beneficiary(_) => "a beneficiary"
    :contingent(_) => "a contingent"
    :backup_for(_) => "named as a backup for {title_of(form, card)}"
    :child_of(above) if above == card.id => "named as a child of {title_of(form, card)}"
    :child_of(above) if form.entry(above) is some(parent) and is_named(parent) =>
      "named as a child of {printed(parent.name)}"
    :child_of(_) => "named as a grandchild of {title_of(form, card)}"
  }
}
