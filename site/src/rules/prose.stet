// Puts names into English sentences, whatever punctuation they have of their own.
import ./money { Money, dollars }

// Joins items as a sentence does, as in "Ann, Bob and Cat", or "Lee, Ann; Bob; and Cat" if one has
// a comma.
pub fn series(items: [Text], last_link: Str = "and") -> Text {
  joined(items, last_link, items.any(has_comma))
}

// Words each person's payment, and joins them in the same way. An amount's commas don't count.
pub fn payment_series(payments: [(Text, Money)], word: fn(Str, Str) -> Text) -> Text {
  items = payments.map(((name, amount)) => word(name, dollars(amount)))
  joined(items, "and", payments.any(((name, _)) => has_comma(name)))
}

fn joined(items: [Text], last_link: Str, needs_semicolons: Bool) -> Text {
  if items.size < 2 { return items.join("") }
  (between, before_last) = if needs_semicolons { ("; ", "; ") } else { (", ", " ") }
  "{items[..items.size - 1].join(between)}{before_last}{last_link} {items[items.size - 1]}"
}

// Arabic, Chinese and Japanese have commas of their own.
fn has_comma(name: Str) -> Bool { name.chars.any(mark => mark is ',' | '،' | '、' | '，') }

// A sentence may end with a name such as "Bob Lee Jr.", which has its own period.
pub fn without_double_stops(text: Str) -> Text { text.replace("..", ".") }

// This is for the page's own words, and not for a name.
pub fn capitalized(words: Str) -> Text { words[..1].upper_ascii() + words[1..] }
