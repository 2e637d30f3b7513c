// Takes from a sentence about a lapsed share or an excess just what its words say. It never sees
// the payout.
import ../rules/money { Money }
import ./reader { Reader }

pub data Heard {
  beneficiary: Text,
  amount: Money,
  // This is the limit, if the amount is an excess over one.
  over: Money? = none,
  // These say which way the share went, and why.
  phrases: List<Text> = [],
  payments: List<(Text, Money)> = [],
  left_out: List<Text> = [],
}

pub fn hear(sentence: Str) -> Heard {
  [only] = hear_all(sentence) else panic("wanted just one sum in: {sentence}")
  only
}

pub fn hear_all(sentences: Str) -> List<Heard> {
  var reader = Reader(sentences)
  var story: List<Heard> = [hear_next(edit reader)]
  while reader.sees(" ") { story.push(hear_next(edit reader)) }
  reader.end()
  story
}

fn hear_next(edit reader: Reader) -> Heard {
  beneficiary = reader.name()
  reader.words("'s ")
  _ = reader.sees("remaining ")
  var heard = Heard { beneficiary, amount: reader.dollars() }
  if reader.sees(" is cut down to its limit of ") {
    limit = reader.dollars()
    heard.over = limit
    heard.amount -= limit
    reader.words(". The excess of ")
    if reader.dollars() != heard.amount { panic("the limit and the excess don't make the share") }
  }

  if reader.sees(" is left without a recipient, because ") {
    heard.phrases = reasons_in(reader.up_to("."))
  } else {
    fate = reader.up_to(":")
    (way, why) = fate.cut_text(", because ")
    if why is some(reasons) { heard.phrases = reasons_in(reasons) }
    for phrase in way.split_text(", so it ") { heard.phrases.push(phrase.trim()) }
    reader.words(": ")
    _ = reader.list((edit item) => {
      amount = item.dollars()
      item.words(" to ")
      name = item.name()
      heard.payments.push((name, amount))
      name
    })
  }

  reader.full_stop()
  if reader.sees(" None of it goes to ") {
    heard.left_out = reader.names(last_link: "or")
    reader.full_stop()
  }

  heard
}

fn reasons_in(words: Str) -> List<Text> {
  words.replace(" and ", ", ").split_text(", ").list().map(reason => "{reason}")
}

pub fn Heard.paid_to(self, name: Str) -> Money {
  @payments.sum(((to, amount)) => if to == name { amount } else { 0 })
}

pub fn Heard.stranded(self) -> Money {
  if @payments.is_empty() { @amount } else { 0 }
}
