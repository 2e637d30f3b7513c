// What to call a card, and the person on it.
import ./family { is_named, printed }
import ./form { Entry, Form }

// Where a card is, as in "beneficiary 2".
pub fn place_of(form: Form, card: Entry) -> Text {
  tier = card.tier() else panic("the entry is a card")
  "{tier.name} {form.position_of(card) + 1}"
}

// What to call the person on a card, who may have no name yet.
pub fn title_of(form: Form, card: Entry) -> Text {
  if is_named(card) { printed(card.name) } else { place_of(form, card) }
}

// One person may have a card in each tier, and this tells the two apart.
pub fn full_title_of(form: Form, card: Entry) -> Text {
  title = title_of(form, card)
  if card.tier() == :contingent and is_named(card) { "contingent {title}" } else { title }
}
