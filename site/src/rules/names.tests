import random
import unicode
import ../testing/drawn { drawn_form, drawn_plan }
import ../testing/plans { signed_by }
import ./checks { problems }
import ./family { id_for }
import ./form { Form, Role, Terms }
import ./gaps { gaps_in }
import ./planning { plan_from }
import ./roster { roster }
import ./signature { Refusal }

// What a keyboard, a phone or a paste may put between a name's letters.
const fillers: List<Text> = [
  " ",
  ".",
  ",",
  "-",
  "‑",
  "–",
  "'",
  "‘",
  "ʼ",
  "´",
  "\"",
  "\u{1}",
  "\u{200b}",
  "\u{2800}",
  "\u{fffc}",
]

// The same letters, typed another way.
fn retyped(name: Str, seed: u32) -> Text {
  var dice = random.new(seed), typed = ""
  for letter in name.chars {
    if dice.below(4) == 0 { typed.add(fillers[dice.below(fillers.size)]) }
    if unicode.is_letter(letter) or dice.below(2) == 0 { typed.push_char(letter) }
  }

  typed
}

test "however one mention of someone is typed, a plan never has them twice" (seed: u32, way: u32) {
  set_time_limit(120s)
  has_contingents = each(false, true)
  finished = drawn_form(seed, has_contingents: has_contingents)
  people = roster(drawn_plan(seed, has_contingents: has_contingents)).size
  for entry in finished.entries.filter(row => not row.name.is_blank()) {
    var form = copy finished
    form.rename(entry.id, retyped(entry.name, way))
    if plan_from(form) is some(plan) {
      expect roster(plan).size == people
    } else {
      expect finished.entries.count(row => id_for(row.name) == id_for(entry.name)) > 1
      expect problems(form).all(problem => problem.message.contains("spell it one way"))
    }
  }
}

test "however the signer's name is typed, it can't be that of anyone on the form" (
  seed: u32,
  way: u32,
) {
  plan = drawn_plan(seed, has_contingents: each(false, true))
  for member in roster(plan) {
    expect signed_by(retyped(member.name, way), plan, gaps_in(plan)) fails Refusal.signer_is_named
  }
}

fn can_be_backup(backup: Str, beneficiary: Str) -> Bool {
  var form = Form()
  card = form.add(:beneficiary(Terms { percent: "100", lapse: :backups }), name: beneficiary)
  form.add(:backup_for(card), name: backup)
  plan_from(form) is not none
}

test "another script's capitals, spacing or wide letters don't make a second person" {
  expect not can_be_backup("İPEK IŞIK", "İpek Işık")
  expect not can_be_backup("山田太郎", "山田 太郎")
  expect not can_be_backup("Ｂｏｂ", "Bob")
}

test "a different letter, accent, vowel sign or number does" {
  expect can_be_backup("Bob Lee Jr.", "Bob Lee") and can_be_backup("Bob Lee Ⅲ", "Bob Lee Ⅱ")
  expect can_be_backup("Lê Thủy", "Lê Thúy") and can_be_backup("रीना", "रानी")
  expect can_be_backup("Lee Trust 2", "Lee Trust 1")
}

fn expect_to_be_nobody(typed: Str, seed: u32) {
  (finished, plan) = (drawn_form(seed), drawn_plan(seed))
  expect signed_by(typed, plan, gaps_in(plan)) fails Refusal.no_name
  for card in finished.cards(:beneficiary) {
    for role in [Role.child_of(card.id), Role.backup_for(card.id)] {
      var with_row = copy finished
      with_row.add(role, name: typed)
      expect (plan_from(with_row) else plan) == plan
    }

    var renamed = copy finished
    renamed.rename(card.id, typed)
    expect plan_from(renamed) is none
  }
}

test "nothing without a letter is ever paid, or signs" (seed: u32, marks: List<Char>) {
  set_time_limit(120s)
  var typed = ""
  for mark in marks.filter(it => not unicode.is_letter(it)) { typed.push_char(mark) }
  expect_to_be_nobody(typed, seed)
}

test "nor is a usual way of saying that there's nobody" {
  answer = each(
    "NONE",
    "no one",
    "No-one",
    "Nobody",
    "n/a",
    "N.A.",
    "Not applicable",
    "no children",
    "No backup",
    "unknown",
    "TBD",
  )
  expect_to_be_nobody(each("{answer}", " ({answer}) ", "{answer}."), 0)
}

test "a real name that resembles one of those is accepted" {
  expect can_be_backup(each("Na", "Li Na", "Noone", "Nona", "N. A. Lee", "李"), "Bob")
}
