// Small forms, each named for what it shows. A page test opens one with `open_saved`, and a test of
// the rules takes its `finished_plan`.
import ../rules/form { EntryId, Form, Terms }

// All goes to Wendy, or else to Al and Bo. Al's part passes down, and Bo's passes across.
pub fn wife_or_else_children(backups: List<Text> = []) -> Form {
  var form = Form()
  wendy = form.add(:beneficiary(Terms { percent: "100", lapse: :backups }), name: "Wendy Lee")
  for name in backups { form.add(:backup_for(wendy), name: name) }

  al = form.add(
    :contingent(Terms { relationship: "son", percent: "60", lapse: :down }),
    name: "Al Lee",
  )
  cy = form.add(:child_of(al), name: "Cy Lee")
  form.add(:child_of(al), name: "Di Lee")
  form.add(:child_of(cy), name: "Gus Lee")

  bo = form.add(:contingent(Terms { percent: "40", lapse: :across }), name: "Bo Lee")
  form.add(:child_of(bo), name: "Eve Lee")
  form
}

// Mae's 20% has a limit. Her share and Al's pass down, and Bo's passes across.
pub fn mother_with_a_limit(
  limit: Str = "50,000",
  als_limit: Str = "",
  bos_limit: Str = "",
  contingent: Str? = none,
) -> Form {
  var form = Form()
  mae = form.add(:beneficiary(Terms { percent: "20", limit, lapse: :down }), name: "Mae Lee")
  form.add(:child_of(mae), name: "Sam Lee")

  al = form.add(
    :beneficiary(Terms { percent: "50", limit: als_limit, lapse: :down }),
    name: "Al Lee",
  )
  form.add(:child_of(al), name: "Cy Lee")
  form.add(:child_of(al), name: "Di Lee")

  form.add(:beneficiary(Terms { percent: "30", limit: bos_limit, lapse: :across }), name: "Bo Lee")
  if contingent is some(name) {
    form.add(:contingent(Terms { percent: "100", lapse: :across }), name: name)
  }

  form
}

// Mae's 20% has a limit and Al's 80% has none. Both pass across, and Zoe is the contingent.
pub fn excess_for_a_contingent() -> Form {
  var form = Form()
  form.add(:beneficiary(Terms { percent: "20", limit: "50,000", lapse: :across }), name: "Mae Lee")
  form.add(:beneficiary(Terms { percent: "80", lapse: :across }), name: "Al Lee")
  form.add(:contingent(Terms { percent: "100", lapse: :down }), name: "Zoe Fox")
  form
}

// Al alone has no limit, so his death sends Mae's excess to Zoe and Yan, who both have children.
pub fn excess_for_two_families() -> Form {
  var form = Form()
  form.add(:beneficiary(Terms { percent: "20", limit: "50,000", lapse: :across }), name: "Mae Lee")
  al = form.add(:beneficiary(Terms { percent: "80", lapse: :down }), name: "Al Lee")
  form.add(:child_of(al), name: "Cy Lee")

  zoe = form.add(:contingent(Terms { percent: "70", lapse: :down }), name: "Zoe Fox")
  for name in ["Kit Fox", "Lou Fox", "Max Fox"] { form.add(:child_of(zoe), name: name) }

  yan = form.add(:contingent(Terms { percent: "30", lapse: :across }), name: "Yan Fox")
  form.add(:child_of(yan), name: "Pat Fox")
  form
}

// Zoe is a contingent whose part passes across, and also the child of one whose part passes down.
pub fn contingent_and_her_child() -> Form {
  var form = Form()
  form.add(:beneficiary(Terms { percent: "100", lapse: :down }), name: "Al Lee")

  yan = form.add(:contingent(Terms { percent: "50", lapse: :down }), name: "Yan Fox")
  form.add(:child_of(yan), name: "Zoe Fox")

  zoe = form.add(:contingent(Terms { percent: "50", lapse: :across }), name: "Zoe Fox")
  form.add(:child_of(zoe), name: "Kit Fox")
  form
}

// Al has a share of his own, and is also Mae's child. Both shares pass down.
pub fn son_named_twice() -> Form {
  var form = Form()
  mae = form.add(:beneficiary(Terms { percent: "50", lapse: :down }), name: "Mae Lee")
  form.add(:child_of(mae), name: "Al Lee")

  al = form.add(:beneficiary(Terms { percent: "50", lapse: :down }), name: "Al Lee")
  form.add(:child_of(al), name: "Cy Lee")
  form
}

// All goes to Mae, or else down to these children.
pub fn mother_of(children: [Text]) -> Form {
  var form = Form()
  mae = form.add(:beneficiary(Terms { percent: "100", lapse: :down }), name: "Mae Lee")
  for name in children { form.add(:child_of(mae), name: name) }
  form
}

// Al alone has no limit, so his death would strand Mae's excess, which starts above $750,000.
pub fn limit_above_the_sample() -> Form {
  var form = Form()
  form.add(:beneficiary(Terms { percent: "20", limit: "150,000", lapse: :across }), name: "Mae Lee")
  al = form.add(:beneficiary(Terms { percent: "80", lapse: :down }), name: "Al Lee")
  form.add(:child_of(al), name: "Cy Lee")
  form
}

// The first row that has this name.
pub fn entry_for(form: Form, name: Str) -> EntryId {
  form.entries.first_where(entry => entry.name == name)?.id else panic("{name} isn't on the form")
}
