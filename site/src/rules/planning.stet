// Turns a form that has no problems into a plan.
import ./as_typed {
  keeps_backups, keeps_card, keeps_children, keeps_contingent, keeps_contingents, keeps_form,
  keeps_limit, keeps_name, lacks_name, lacks_terms, people_in,
}
import ./checks { problems }
import ./family { Family, id_for, is_named, printed }
import ./form { Entry, Form }
import ./money { read_sample }
import ./plan { Contingent, Limit, Person, Plan, Share }

pub fn plan_from(form: Form) -> Plan? {
  claim (result is none) == not problems(form).is_empty()
  claim if result is some(plan) { keeps_form(plan, form) }
  claim if result is not none {
    every entry in form.entries { not lacks_name(entry, form) }
  }

  if not problems(form).is_empty() { return none }
  family = Family(form)
  var shares = List<Share>()
  cards = form.cards(:beneficiary)
  for at, card in cards {
    invariant shares.size == at
      and every done, share in shares { keeps_card(share, cards[done], form) }

    shares.push(try share_from(form, family, card))
  }

  Plan { shares, contingents: try contingents_from(form, family) }
}

fn share_from(form: Form, family: Family, card: Entry) -> Share? {
  proved require family.is_from(form) and card.role is :beneficiary(_)
  claim (result is none) == lacks_terms(card)
  claim if result is some(share) { keeps_card(share, card, form) }

  terms = try card.terms()
  limit: Limit? = if card.has_limit() { some(try read_sample(terms.limit)) } else { none }
  beneficiary = family.person(id_for(card.name))

  // These steps keep the proof's search short.
  prove keeps_limit(limit, terms.limit)
  prove every person in people_in(beneficiary) {
    keeps_name(person.id, person.name, form) and keeps_children(person, form)
  }

  Share {
    beneficiary,
    relationship: printed(terms.relationship),
    percent: try card.percent(),
    limit,
    lapse: try terms.lapse,
    backups: backups_from(form, family, card),
  }
}

fn backups_from(form: Form, family: Family, card: Entry) -> List<Person> {
  proved require family.is_from(form)
  claim keeps_backups(result, card, form)

  rows = form.with_role(:backup_for(card.id)).filter(is_named)
  rows.map(row => family.person(id_for(row.name)))
}

fn contingents_from(form: Form, family: Family) -> List<Contingent>? {
  proved require family.is_from(form)
  claim if result is some(contingents) {
    keeps_contingents(contingents, form)
  } else {
    any entry in form.entries { lacks_terms(entry) }
  }

  var contingents = List<Contingent>()
  cards = form.cards(:contingent)
  for at, card in cards {
    invariant contingents.size == at
      and every done, contingent in contingents { keeps_contingent(contingent, cards[done], form) }

    contingents.push(try contingent_from(form, family, card))
  }

  contingents
}

fn contingent_from(form: Form, family: Family, card: Entry) -> Contingent? {
  proved require family.is_from(form) and card.role is :contingent(_)
  claim (result is none) == lacks_terms(card)
  claim if result is some(contingent) { keeps_contingent(contingent, card, form) }

  terms = try card.terms()
  lapse = try terms.lapse
  if lapse == :backups { return none }
  Contingent {
    person: family.person(id_for(card.name)),
    relationship: printed(terms.relationship),
    percent: try card.percent(),
    lapse,
  }
}
