// Reads the page's sentences a phrase at a time, and panics at any word that it doesn't expect.
import ../rules/money { Money }
import ./drawn { cast }

pub type Reader { text: Text, at: Int = 0 }

pub fn Reader.new(text: Str) -> Reader { Reader { text } }

fn Reader.is_lost(self, wanted: Str) -> never { panic("wanted {wanted} at byte {@at} of: {@text}") }

pub fn Reader.rest(self) -> Text { @text[@at..] }

pub fn Reader.is_at(self, words: Str) -> Bool { @text[@at..].starts_with(words) }

// Reads these words if they're next.
pub fn Reader.sees(edit self, words: Str) -> Bool {
  if not @is_at(words) { return false }
  @at += words.size
  true
}

pub fn Reader.words(edit self, words: Str) {
  if not @sees(words) { @is_lost("“{words}”") }
}

pub fn Reader.up_to(edit self, mark: Str) -> Text {
  words: Text = @text[@at..].cut_text(mark).0
  @at += words.size
  words
}

// A name's own period also ends its sentence.
pub fn Reader.full_stop(edit self) {
  if not @text[..@at].ends_with(".") { @words(".") }
}

pub fn Reader.end(self) {
  if @at < @text.size { @is_lost("the end") }
}

pub fn Reader.name(edit self) -> Text {
  for name in cast {
    if @sees(name) { return name }
  }

  @is_lost("a name")
}

pub fn Reader.names(edit self, last_link: Str = "and") -> List<Text> {
  @list((edit reader) => reader.name(), last_link: last_link)
}

// Reads a list in which each item names one person, and gives their names. A stranger has only the
// links to tell the items apart by, so those are semicolons just when a name has a comma.
pub fn Reader.list(
  edit self,
  read_item: fn(edit Reader) -> Text,
  last_link: Str = "and",
) -> List<Text> {
  var names: List<Text> = [read_item(edit self)], links = List<Text>()
  possible: List<Text> = [", ", "; ", " {last_link} ", "; {last_link} "]
  while possible.first_where(link => @has_item_after(link)) is some(link) {
    @words(link)
    links.push(link)
    names.push(read_item(edit self))
  }

  (between, last) = if names.any(name => name.has(',')) { ("; ", "; ") } else { (", ", " ") }
  for at, link in links {
    due = if at + 1 < links.size { "{between}" } else { "{last}{last_link} " }
    if link != due { @is_lost("“{due}” before {names[at + 1]}") }
  }

  names
}

fn Reader.has_item_after(self, link: Str) -> Bool {
  @is_at("{link}$") or cast.any(name => @is_at("{link}{name}"))
}

pub fn Reader.dollars(edit self) -> Money {
  @words("$")
  digits = @up_to(".").replace(",", "") + @text[@at..@at + 3]
  @at += 3
  Money.read(digits) else @is_lost("an amount")
}

pub fn Reader.percent(edit self) -> F64 {
  digits = @up_to("%")
  @words("%")
  digits.to_float() else @is_lost("a percentage")
}
