// What a person reading the designation would make of a name.
import unicode
import ./plan { PersonId }

// Names that have the same letters would be taken for one person, however they're spaced or
// punctuated. Turkish has an i with a dot and one without, which capitals mix up.
pub fn letters_of(id: PersonId) -> Text {
  letters = unicode.split_where(id, is_between_words).join("")
  unicode.name_key(unicode.nfkc(letters)).replace("ı", "i").replace("i\u{307}", "i")
}

// Unicode counts some apostrophes as letters.
fn is_between_words(mark: Char) -> Bool { not unicode.is_word_char(mark) or mark is 'ʹ'..='ʿ' }
