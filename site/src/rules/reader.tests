// Reads the page's sentences a phrase at a time, and panics at any word that it doesn't expect.
import ./drawn { cast }
import ./money { Money }

pub type Reader { text: Text, at: Int = 0 }

pub fn Reader.new(text: Str) -> Reader { Reader { text } }

fn Reader.is_lost(self, wanted: Str) -> never { panic("wanted {wanted} at byte {@at} of: {@text}") }

pub fn Reader.rest(self) -> Text { @text[@at..] }

pub fn Reader.is_at(self, words: Str) -> Bool { @text[@at..].starts_with(words) }

// Reads these words if they're next.
pub fn Reader.sees(edit self, words: Str) -> Bool {
  if not @is_at(words) { return false }
  @at += words.size
  true
}

pub fn Reader.words(edit self, words: Str) {
  if not @sees(words) { @is_lost("“{words}”") }
}

pub fn Reader.up_to(edit self, mark: Str) -> Text {
  words: Text = @text[@at..].cut_text(mark).0
  @at += words.size
  words
}

// A name's own period also ends its sentence.
pub fn Reader.full_stop(edit self) {
  if not @text[..@at].ends_with(".") { @words(".") }
}

pub fn Reader.end(self) {
  if @at < @text.size { @is_lost("the end") }
}

pub fn Reader.name(edit self) -> Text {
  for name in cast {
    if @sees(name) { return name }
  }

  @is_lost("a name")
}

pub fn Reader.names(edit self, last_link: Str = "and") -> List<Text> {
  var names: List<Text> = [@name()]
  while cast.any(name => @is_at(", {name}")) {
    @words(", ")
    names.push(@name())
  }

  if @sees(" {last_link} ") { names.push(@name()) }
  names
}

pub fn Reader.dollars(edit self) -> Money {
  @words("$")
  digits = @up_to(".").replace(",", "") + @text[@at..@at + 3]
  @at += 3
  Money.read(digits) else @is_lost("an amount")
}

pub fn Reader.percent(edit self) -> F64 {
  digits = @up_to("%")
  @words("%")
  digits.to_float() else @is_lost("a percentage")
}
