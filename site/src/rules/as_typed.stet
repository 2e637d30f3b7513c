// Says what it is for a plan to keep what was typed. `plan_from` is proved to, so this reads the
// entries for itself. It shares only the reading of one field with the code.
import ./family { id_for, is_named, printed }
import ./form { Entry, Form }
import ./money { read_percent, read_sample }
import ./plan { Contingent, Limit, Person, PersonId, Plan, Share }

// There's a share for each beneficiary's card, in the same order, and no other. The same goes for
// the contingents.
pub spec fn keeps_form(plan: Plan, form: Form) -> Bool {
  cards = form.entries.filter(entry => entry.role is :beneficiary(_))
  plan.shares.size == cards.size
    and keeps_contingents(plan.contingents, form)
    and every at, share in plan.shares { keeps_card(share, cards[at], form) }
}

pub spec fn keeps_card(share: Share, card: Entry, form: Form) -> Bool {
  opaque

  card.role is :beneficiary(terms)
    and share.beneficiary.id == id_for(card.name)
    and share.relationship == printed(terms.relationship)
    and read_percent(terms.percent) is some(percent)
    and share.percent == percent
    and keeps_limit(share.limit, terms.limit)
    and terms.lapse == some(share.lapse)
    and keeps_backups(share.backups, card, form)
    and every person in people_in(share.beneficiary) {
      keeps_name(person.id, person.name, form) and keeps_children(person, form)
    }
}

// Only a blank means that there's no limit.
pub spec fn keeps_limit(limit: Limit?, typed: Str) -> Bool {
  opaque

  if limit is some(amount) { read_sample(typed) == some(amount) } else { typed.is_blank() }
}

pub spec fn keeps_contingents(contingents: [Contingent], form: Form) -> Bool {
  cards = form.entries.filter(entry => entry.role is :contingent(_))
  contingents.size == cards.size
    and every at, contingent in contingents { keeps_contingent(contingent, cards[at], form) }
}

pub spec fn keeps_contingent(contingent: Contingent, card: Entry, form: Form) -> Bool {
  opaque

  card.role is :contingent(terms)
    and contingent.person.id == id_for(card.name)
    and contingent.relationship == printed(terms.relationship)
    and read_percent(terms.percent) is some(percent)
    and contingent.percent == percent
    and terms.lapse == some(contingent.lapse)
    and every person in people_in(contingent.person) {
      keeps_name(person.id, person.name, form) and keeps_children(person, form)
    }
}

pub spec fn keeps_backups(backups: [Person], card: Entry, form: Form) -> Bool {
  rows = form.entries.filter(entry => entry.role == :backup_for(card.id)).filter(is_named)
  backups.size == rows.size and every at, backup in backups {
    backup.id == id_for(rows[at].name) and keeps_name(backup.id, backup.name, form)
  }
}

// The name is spelled as it is in one of the places where this person is named.
pub spec fn keeps_name(id: PersonId, name: Text, form: Form) -> Bool {
  any entry in form.entries { id_for(entry.name) == id and printed(entry.name) == name }
}

// Their children are those who are listed under them anywhere on the form, and each counts once.
pub spec fn keeps_children(parent: Person, form: Form) -> Bool {
  are_the_children(parent.children.map(child => child.id), parent.id, form.entries, form)
}

pub spec fn are_the_children(ids: [PersonId], parent: PersonId, rows: [Entry], form: Form) -> Bool {
  ids.all_distinct(id => id)
    and (every row in rows {
      if is_listed_under(row, parent, form) { ids.has(id_for(row.name)) }
    })
    and every id in ids {
      any row in rows {
        is_listed_under(row, parent, form) and id_for(row.name) == id
      }
    }
}

pub spec fn is_listed_under(row: Entry, parent: PersonId, form: Form) -> Bool {
  row.role is :child_of(above_id)
    and form.entries.first_where(entry => entry.id == above_id) is some(above)
    and is_named(row)
    and is_named(above)
    and id_for(above.name) == parent
}

// A plan can't do without this blank name, or it would lose a card or someone's children.
pub spec fn lacks_name(entry: Entry, form: Form) -> Bool {
  not is_named(entry)
    and (entry.role is :beneficiary(_) | :contingent(_)
      or any row in form.entries { row.role == :child_of(entry.id) and is_named(row) })
}

// Nor can it do without a card's share and choice, or with a limit that can't be read.
pub spec fn lacks_terms(entry: Entry) -> Bool {
  match entry.role {
    :beneficiary(terms) => read_percent(terms.percent) is none
      or terms.lapse is none
      or (not terms.limit.is_blank() and read_sample(terms.limit) is none)
    :contingent(terms) =>
      read_percent(terms.percent) is none or terms.lapse is none | some(:backups)
    else => false
  }
}

pub spec fn people_in(head: Person) -> [Person] {
  [head] + head.children.flat_map(child => people_in(child))
}
