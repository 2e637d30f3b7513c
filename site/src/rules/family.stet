// Works out who is who on a form. A printed designation knows people only by name, so entries that
// have the same name are one person, whose children are all those listed under any of them.
import unicode
import ./form { Entry, Form }
import ./plan { Person, PersonId }

pub type Family { names: Map<PersonId, Text>, children: Map<PersonId, List<PersonId>> }

pub fn tidy(typed: Str) -> Text { unicode.words(typed).join(" ") }

// Capitals and spacing don't make a different person. Nor does a phone's curly apostrophe, or an
// invisible character that was pasted in with the name.
pub fn id_for(name: Str) -> PersonId {
  var visible = ""
  for letter in tidy(name).chars {
    if not unicode.is_default_ignorable(letter) { visible.push_char(letter) }
  }

  unicode.name_key(tidy(visible).replace("’", "'"))
}

pub fn is_named(entry: Entry) -> Bool { not id_for(entry.name).is_empty() }

pub fn Family.new(form: Form) -> Family {
  var family = Family { names: Map(), children: Map() }

  // A beneficiary's own entry decides how their name is spelled.
  for entry in (form.beneficiaries() + form.entries).filter(is_named) {
    id = id_for(entry.name)
    if not family.names.has(id) { family.names[id] = tidy(entry.name) }
    if entry.role is :child_of(above) and form.entry(above) is some(parent) and is_named(parent) {
      edit siblings = family.children.get_or_insert(id_for(parent.name), [])
      if not siblings.has(id) { siblings.push(id) }
    }
  }

  family
}

pub fn Family.all_names(self) -> List<Text> { @names.values() }

pub fn Family.name_of(self, id: PersonId) -> Text {
  @names.get(id) else panic("the id is of someone in this family")
}

pub fn Family.children_of(self, id: PersonId) -> List<PersonId> { @children.get(id) else [] }

pub fn Family.descendants_of(self, id: PersonId) -> Set<PersonId> {
  var found = Set<PersonId>(), waiting = @children_of(id)
  while waiting.pop() is some(next) {
    if found.add(next) { waiting.append(@children_of(next)) }
  }

  found
}

// Gives a person with all their descendants. Call it only once it's known that nobody is their own
// descendant, or it won't end.
pub fn Family.person(self, id: PersonId) -> Person {
  Person { id, name: @name_of(id), children: @children_of(id).map(child => @person(child)) }
}
