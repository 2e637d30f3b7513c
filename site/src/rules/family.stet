// Works out who is who on a form. A printed designation knows people only by name, so entries that
// have the same name are one person, whose children are all those listed under any of them.
import unicode
import ./as_typed { are_the_children, is_listed_under, keeps_name, people_in }
import ./direction { set_apart, without_direction_marks }
import ./form { Entry, Form }
import ./names { letters_of }
import ./plan { Person, PersonId }

pub type Family {
  names: Map<PersonId, Text>,
  children: Map<PersonId, List<PersonId>>,
  first_with_letters: Map<Text, PersonId>,
}

// A name or a relationship as it goes into a sentence.
pub fn printed(typed: Str) -> Text { set_apart(tidy(without_direction_marks(typed))) }

fn tidy(typed: Str) -> Text { unicode.words(typed).join(" ") }

// Capitals and spacing don't make a different person. Nor does a phone's curly apostrophe, or an
// invisible character that was pasted in with the name.
pub fn id_for(name: Str) -> PersonId { unicode.name_key(as_seen(name).replace("’", "'")) }

pub fn is_named(entry: Entry) -> Bool { not as_seen(entry.name).is_empty() }

fn as_seen(typed: Str) -> Text {
  if typed.is_ascii() { return tidy(typed) }
  var visible = ""
  for letter in tidy(typed).chars {
    if not unicode.is_default_ignorable(letter) { visible.push_char(letter) }
  }

  tidy(visible)
}

pub fn Family.new(form: Form) -> Family {
  claim result.is_from(form)

  spelled = names_on(form)
  var first_with_letters = Map<Text, PersonId>()
  for id, _ in spelled { _ = first_with_letters.get_or_insert(letters_of(id), id) }
  Family { names: spelled, children: children_on(form), first_with_letters }
}

pub spec fn Family.is_from(self, form: Form) -> Bool {
  (every id, name in @names { keeps_name(id, name, form) }) and every parent: PersonId {
    are_the_children(children_in(@children, parent), parent, form.entries, form)
  }
}

spec fn children_in(children: Map<PersonId, List<PersonId>>, parent: PersonId) -> [PersonId] {
  children.get(parent) else []
}

fn names_on(form: Form) -> Map<PersonId, Text> {
  claim every id, name in result { keeps_name(id, name, form) }

  var names = Map<PersonId, Text>()

  // A beneficiary's own entry decides how their name is spelled, and failing that a contingent's.
  for entry in (form.cards(:beneficiary) + form.cards(:contingent) + form.entries).filter(
    is_named
  ) {
    id = id_for(entry.name)
    if not names.has(id) { names[id] = printed(entry.name) }
  }

  names
}

fn children_on(form: Form) -> Map<PersonId, List<PersonId>> {
  claim every parent: PersonId {
    are_the_children(children_in(result, parent), parent, form.entries, form)
  }

  var children = Map<PersonId, List<PersonId>>()
  for at, entry in form.entries {
    invariant every parent: PersonId {
      are_the_children(children_in(children, parent), parent, form.entries[..at], form)
    }

    parent = parent_of(entry, form) else continue
    id = id_for(entry.name)
    edit siblings = children.get_or_insert(parent, [])
    if not siblings.has(id) { siblings.push(id) }
  }

  children
}

fn parent_of(entry: Entry, form: Form) -> PersonId? {
  claim every parent: PersonId {
    is_listed_under(entry, parent, form) == (result == some(parent))
  }

  :child_of(above) = entry.role else return none
  parent = try form.entry(above)
  if is_named(entry) and is_named(parent) { id_for(parent.name) } else { none }
}

// These are for filling in a field, and not for a sentence.
pub fn Family.all_names(self) -> List<Text> {
  @names.map((_, name) => without_direction_marks(name))
}

pub fn Family.name_of(self, id: PersonId) -> Text {
  @names.get(id) else panic("the id is of someone in this family")
}

// The first person on the form whose name has these letters.
pub fn Family.first_with(self, letters: Text) -> PersonId {
  @first_with_letters.get(letters) else panic("the letters are of someone in this family")
}

pub fn Family.children_of(self, id: PersonId) -> List<PersonId> { @children.get(id) else [] }

pub fn Family.descendants_of(self, id: PersonId) -> Set<PersonId> {
  var found = Set<PersonId>(), waiting = @children_of(id)
  while waiting.pop() is some(next) {
    if found.add(next) { waiting.append(@children_of(next)) }
  }

  found
}

// Gives a person with all their descendants. Call it only once it's known that nobody is their own
// descendant, or it won't end.
pub fn Family.person(self, id: PersonId) -> Person {
  claim result.id == id
  claim every person in people_in(result) { @describes(person) }

  Person { id, name: @name_of(id), children: @children_of(id).map(child => @person(child)) }
}

pub spec fn Family.describes(self, person: Person) -> Bool {
  @names.get(person.id) == person.name
    and person.children.map(child => child.id) == children_in(@children, person.id)
}
