import unicode
import ../testing/drawn { cast, drawn_form }
import ../testing/forms { entry_for, mother_with_a_limit, wife_or_else_children }
import ../testing/plans { finished_plan }
import ./example { example_form }
import ./form { EntryId, Role, Terms }
import ./gaps { gaps_in }
import ./payout { pay_out }
import ./plan { Lapse }
import ./planning { plan_from }
import ./roster { roster }

fn add_beneficiary(edit form: Form, name: Str, percent: Str) -> ignorable EntryId {
  form.add(:beneficiary(Terms { percent, lapse: :down }), name: name)
}

fn messages(form: Form) -> List<Text> {
  problems(form).map(problem => "{problem.message.cut_text(" If these").0}")
}

test "the example has no problems, and an empty form has no plan" {
  expect messages(example_form()).is_empty() and plan_from(example_form()) is not none
  expect messages(Form()) == ["Name at least one beneficiary."] and plan_from(Form()) is none
}

test "a new beneficiary's blanks are listed, but not as mistakes" {
  var form = example_form()
  _ = form.add_card(:beneficiary)
  expect messages(form) == [
    "Enter a name for beneficiary 5.",
    "Give beneficiary 5 a share from 0.01% to 100%, with at most two decimals.",
    "Choose where the share goes if beneficiary 5 dies first.",
  ]
  expect problems(form).all(problem => problem.is_blank)
}

test "the shares have to total exactly 100" {
  var form = Form()
  add_beneficiary(edit form, "Ann", "99.99")
  expect messages(form) == ["The shares total 99.99%. Give out the other 0.01%."]
  add_beneficiary(edit form, "Bob", "5")
  expect messages(form) == ["The shares total 104.99%. Take back 4.99%."]
}

test "nobody is listed twice in one list, or as their own backup" {
  var form = Form()
  ann = add_beneficiary(edit form, "Ann Lée", "50")
  add_beneficiary(edit form, " ANN  LÉE", "50")
  form.add(:backup_for(ann), name: "ann lée")
  for _ in 0..2 { form.add(:child_of(ann), name: "Bob") }
  form.add(:backup_for(ann), name: "Bob")
  expect messages(form)
    == ["ANN LÉE is listed twice.", "ann lée can't be their own backup.", "Bob is listed twice."]
}

test "nobody descends from themselves, even by way of another beneficiary" {
  var form = Form()
  ann = add_beneficiary(edit form, "Ann", "50")
  bob = add_beneficiary(edit form, "Bob", "50")
  child = form.add(:child_of(ann), name: "Ann")
  expect messages(form) == ["Ann can't be their own descendant."]
  form.rename(child, "Bob")
  form.add(:child_of(bob), name: "Ann")
  expect messages(form)
    == ["Bob can't be their own descendant.", "Ann can't be their own descendant."]
}

test "an empty row is left out, unless someone is listed under it" {
  var form = Form()
  ann = add_beneficiary(edit form, "Ann", "100")
  alone = plan_from(form)
  form.add(:backup_for(ann), name: " ")
  child = form.add(:child_of(ann))
  expect alone is not none and plan_from(form) == alone
  form.add(:child_of(child), name: "Cat")
  expect messages(form) == ["A child who has children listed needs a name too."]
}

test "a person's children count wherever that person is named" {
  var form = Form()
  ann = add_beneficiary(edit form, "Ann", "70")
  form.add(:child_of(ann), name: "bob")
  bob = add_beneficiary(edit form, "Bob", "30")
  form.add(:child_of(bob), name: "Cat")
  plan = finished_plan(form)
  expect plan.shares[0].beneficiary.children[0].name == "Bob"
  expect pay_out(plan, 100, ["ann", "bob"]).paid_to("cat") == 100
}

type Name = blank | ann | bob | cat | dee
type Row = Int where 1 <= it <= 6

test "any form has either a problem or a plan" (additions: List<(Row, Bool, Name)>) {
  var form = Form()
  add_beneficiary(edit form, "ann", "50")
  add_beneficiary(edit form, "bob", "50")
  for (row, is_child, name) in additions {
    above = min(row, form.entries.size)
    typed = if name == :blank { "" } else { name.name }
    form.add(if is_child { :child_of(above) } else { :backup_for(above) }, name: typed)
    expect problems(form).is_empty() == (plan_from(form) is not none)
  }
}

test "a name is the same person with either kind of apostrophe" {
  expect id_for("Pat O’Neil") == id_for("pat o'neil")
}

test "a row that only looks blank doesn't hide a gap" {
  var form = Form()
  ann = add_beneficiary(edit form, "Ann", "100")
  form.add(
    each(Role.child_of(ann), Role.backup_for(ann)),
    name: each("\u{200b}", "\u{202a} \u{202c}", "\u{ad}"),
  )
  plan = finished_plan(form)
  expect gaps_in(plan).size == 1
}

test "a dash or “none” for a child or a backup doesn't hide a gap" {
  var form = Form()
  ann = add_beneficiary(edit form, "Ann", "100")
  typed = each("-", "None", "N/A")
  form.add(each(Role.child_of(ann), Role.backup_for(ann)), name: typed)
  expect messages(form) == ["“{typed}” doesn't name anyone. Enter a name there, or remove it."]
}

test "someone who is crossed out isn't paid under a pasted copy of their name" {
  var form = Form()
  ann = add_beneficiary(edit form, "Ann", "50")
  add_beneficiary(edit form, "Bob Lee", "50")
  form.add(
    :backup_for(ann),
    name: each("\u{202a}Bob Lee\u{202c}", "Bob \u{200b} Lee", "Bob\u{feff}Lee"),
  )
  plan = finished_plan(form)
  expect pay_out(plan, 100, ["ann", "bob lee"]).unassigned() == 100
}

test "a period left off a name doesn't let someone be their own backup, and hide a gap" {
  var form = Form()
  bob = add_beneficiary(edit form, "Bob Lee Jr.", "100")
  form.add(:backup_for(bob), name: "Bob Lee Jr")
  expect messages(form) == [
    "“Bob Lee Jr” looks like “Bob Lee Jr.” on this form. If that's one person, spell it one way.",
  ]
}

test "a name is printed with the joiners that its script needs" {
  expect printed("علی\u{200c}رضا") == "\u{2068}علی\u{200c}رضا\u{2069}"
}

fn is_called(entry: Entry, name: Str) -> Bool {
  unicode.upper(entry.name.trim()) == unicode.upper(name.trim())
}

// Whether one person is the other or descends from them, going by the rows alone.
fn is_in_line_of(elder: Str, younger: Str, form: Form) -> Bool {
  form.entries
    .filter(entry => is_called(entry, elder))
    .any(
      entry => is_called(entry, younger)
        or form.entries.any(
          row => row.role == :child_of(entry.id) and is_in_line_of(row.name, younger, form)
        )
    )
}

test "a new row is refused just if it's a repeat, or someone's own backup or descendant" (
  seed: u32,
  place: u8,
) {
  finished = drawn_form(seed, has_contingents: each(false, true))
  named = finished.entries.filter(entry => not entry.name.is_blank())
  above = named[Int(place) % named.size]
  var roles: List<Role> = [:child_of(above.id)]
  if above.role is :beneficiary(_) { roles.push(:backup_for(above.id)) }
  for role in roles {
    for name in cast {
      is_repeat = finished.entries.any(row => row.role == role and is_called(row, name))
      is_own = if role is :child_of(_) {
        is_in_line_of(name, above.name, finished)
      } else {
        is_called(above, name)
      }

      var form = copy finished
      form.add(role, name: name)
      expect problems(form).is_empty() == not (is_repeat or is_own)
    }
  }
}

fn gap_names(form: Form) -> List<Text> {
  gaps_in(finished_plan(form)).map(gap => gap.share.beneficiary.name)
}

test "a new contingent's blanks are listed, but not as mistakes" {
  var form = wife_or_else_children()
  _ = form.add_card(:contingent)
  expect messages(form) == [
    "Enter a name for contingent 3.",
    "Give contingent 3 a share from 0.01% to 100%, with at most two decimals.",
    "Choose where the share goes if contingent 3 dies first.",
  ]
  expect problems(form).all(problem => problem.is_blank)
}

test "the contingents' percentages have to total 100 by themselves" {
  var form = wife_or_else_children()
  form.change_terms(entry_for(form, "Bo Lee"), (edit terms) => terms.percent = "30")
  too_little = "The contingents' shares total 90%. Give out the other 10%."
  expect messages(form) == [too_little]
  add_beneficiary(edit form, "Ann", "10")
  expect messages(form) == ["The shares total 110%. Take back 10%.", too_little]
}

test "a contingent needs one of their two choices" {
  var form = wife_or_else_children()
  choice: Lapse? = each(none, some(Lapse.backups))
  form.change_terms(entry_for(form, "Bo Lee"), (edit terms) => terms.lapse = choice)
  expect messages(form) == ["Choose where the share goes if contingent Bo Lee dies first."]
}

test "a contingent's name follows the same rules, and a mistake says which card it's on" {
  (typed, mistake) = each(
    ("Al Lee", "Al Lee is listed twice."),
    ("none", "“none” doesn't name anyone. Enter a name there, or remove it."),
    (
      "Wendy Lee.",
      "“Wendy Lee.” looks like “Wendy Lee” on this form. If that's one person, spell it one way.",
    ),
  )
  var form = wife_or_else_children()
  card = entry_for(form, "Bo Lee")
  form.rename(card, typed)
  expect messages(form) == ["Contingent 2: {mistake}"]
  expect problems(form)[0].field == :name(card)
}

test "a contingent can't be their own descendant" {
  var form = wife_or_else_children()
  form.add(:child_of(entry_for(form, "Cy Lee")), name: "Al Lee")
  expect messages(form) == [
    "Contingent 1: Cy Lee can't be their own descendant.",
    "Contingent 1: Al Lee can't be their own descendant.",
  ]
}

test "without its contingents a form is still finished, and has the gap that they closed" {
  var form = wife_or_else_children()
  expect gap_names(form).is_empty()
  for name in ["Al Lee", "Bo Lee"] { form.remove(entry_for(form, name)) }
  expect form.entries.size == 1 and gap_names(form) == ["Wendy Lee"]
}

test "beneficiaries who are also the contingents are the same people, with the same children" {
  var form = Form()
  al = add_beneficiary(edit form, "Al Lee", "50")
  form.add(:child_of(al), name: "Cy Lee")
  add_beneficiary(edit form, "Bo Lee", "30")
  form.add(:beneficiary(Terms { percent: "20", lapse: :across }), name: "Flo Lee")
  expect gap_names(form) == ["Bo Lee"]

  for (name, percent) in [("Al Lee", "50"), ("Bo Lee", "30"), ("Flo Lee", "20")] {
    form.add(:contingent(Terms { percent, lapse: :down }), name: name)
  }

  plan = finished_plan(form)
  expect gap_names(form).is_empty() and roster(plan).size == 4
  payout = pay_out(plan, 500_000, ["bo lee"])
  expect payout.paid_to("al lee") == 357_142.86 and payout.paid_to("flo lee") == 142_857.14
  expect pay_out(plan, 500_000, ["al lee", "bo lee", "flo lee"]).paid_to("cy lee") == 500_000
}

test "a limit is read as the sample is, and a blank is no limit" {
  for typed in ["50000", "$50,000.00", " 50,000 "] {
    expect finished_plan(mother_with_a_limit(limit: typed)).shares[0].limit == 50_000
  }

  for typed in ["", "  "] {
    expect finished_plan(mother_with_a_limit(limit: typed)).shares[0].limit is none
  }
}

test "a limit that can't be read is a mistake, and is never taken for no limit" {
  form = mother_with_a_limit(limit: each("0", "-5", "50k", "50.000", "$", "12,50", "1,000,000,000"))
  expect messages(form) == [
    "Give Mae Lee a limit from $0.01 to $999,999,999.99, with at most two decimals, or leave “At most” blank.",
  ]
  expect problems(form)[0].field == :limit(1) and plan_from(form) is none
}

test "one beneficiary has to have no limit, even if there are contingents" {
  mistake =
    "Every beneficiary has a limit. Leave “At most” blank for at least one, to receive any excess."
  expect messages(mother_with_a_limit(als_limit: "1")).is_empty()
  expect messages(mother_with_a_limit(als_limit: "1", bos_limit: "1")) == [mistake]

  var form = wife_or_else_children()
  form.change_terms(entry_for(form, "Wendy Lee"), (edit terms) => terms.limit = "1")
  expect messages(form) == [mistake]
}
