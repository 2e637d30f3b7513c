// What a person reading the designation would make of a name.
import unicode
import ./plan { PersonId }

const ways_to_say_nobody: List<Text> = [
  "none", "no one", "nobody", "n a", "not applicable", "no children", "no backup", "unknown", "tbd",
]

// On a paper form, people put a dash or "N/A" where they have nobody to name.
pub fn could_be_a_name(typed: Str) -> Bool {
  words = words_in(typed).join(" ")
  words.chars.any(unicode.is_letter) and not ways_to_say_nobody.has(words.lower_ascii())
}

// Names that have the same letters would be taken for one person, however they're spaced or
// punctuated. Turkish has an i with a dot and one without, which capitals mix up.
pub fn letters_of(id: PersonId) -> Text {
  letters = unicode.name_key(unicode.nfkc(words_in(id).join("")))
  letters.replace("ı", "i").replace("i\u{307}", "i")
}

fn words_in(name: Str) -> List<Str> {
  unicode.split_where(name, mark => not spells(mark)).filter(word => not word.is_empty())
}

// Unicode counts some apostrophes and some invisible characters as parts of a word.
fn spells(mark: Char) -> Bool {
  unicode.is_word_char(mark) and mark is not 'ʹ'..='ʿ' and not unicode.is_default_ignorable(mark)
}
