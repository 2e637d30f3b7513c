import test_tabs { BrowserTab, css, open_tab }
import ../testing/forms { excess_for_a_contingent, mother_with_a_limit, wife_or_else_children }
import ../testing/steps {
  add_beneficiary, add_contingent, is_signed, open_example, open_saved, try_to_sign,
}

with test_tabs

const accept_ruths_gap = "I accept this gap in Ruth Bell's share"

fn ready_to_sign() -> BrowserTab {
  tab = open_example()
  tab.click("Sign")
  tab.type("Your full name", "Tom Marsh")
  tab.click(accept_ruths_gap)
  tab
}

test "a signed designation has the name, the policy and the accepted gap, and outlasts a reload" {
  tab = ready_to_sign()
  tab.type("Policy number", "LX-204")
  tab.click("Sign the designation")
  tab.reload()

  // A test's clock starts on this day.
  expect tab.texts(css(".filled")) == ["Tom Marsh", "LX-204", "Tom Marsh", "March 1, 2027"]
  expect tab.texts(css(".warnings p"))[1] == "I was shown this before signing, and I accept it."
  expect not tab.is_visible("Draft, not signed")
  tab.click("Remove my signature")
  expect tab.is_visible("Draft, not signed") and not is_signed(tab)
}

test "neither the button nor Enter signs past a gap that isn't accepted" {
  tab = ready_to_sign()
  tab.click(accept_ruths_gap)
  tab.click("Sign the designation")
  tab.press_in("Your full name", "enter")
  expect not is_signed(tab) and tab.has_text(css(".refusal"), "accept each gap")
  tab.click(accept_ruths_gap)
  expect tab.count(css(".refusal")) == 0
  tab.press_in("Your full name", "enter")
  expect is_signed(tab)
}

test "signing needs a name, which isn't a beneficiary's" {
  tab = ready_to_sign()
  try_to_sign(tab, " ")
  expect tab.texts(css(".refusal")) == ["Enter your full name to sign."]
  try_to_sign(tab, "daniel marsh")
  expect tab.has_text(css(".refusal"), "Someone on the form has your name") and not is_signed(tab)
}

test "a gap that another tab opens or enlarges has to be accepted afresh" {
  tab = ready_to_sign()
  other = open_tab("/name")
  other.click("Straight to a backup, if Daniel Marsh dies")
  tab.click("Sign the designation")
  expect not is_signed(tab) and tab.count(css(".gap")) == 2 and tab.is_checked(accept_ruths_gap)
  other.click("Make the shares equal")
  expect not tab.is_checked(accept_ruths_gap)
}

test "a change to the form voids the signature, and undoing it brings that back" {
  tab = ready_to_sign()
  tab.click("Sign the designation")
  tab.click("Name")
  expect tab.has_text(css(".alert"), "You've signed this form.")
  tab.click("Down the family, if Daniel Marsh dies")
  tab.click("Sign")
  expect not is_signed(tab) and tab.has_text(css(".alert"), "it needs signing again")
  tab.click("Name")
  tab.click("Undo")
  tab.click("Sign")
  expect is_signed(tab)
}

fn expect_void_until_undone(paper: BrowserTab, editor: BrowserTab) {
  expect not is_signed(paper) and paper.has_text(css(".alert"), "it needs signing again")
  editor.click("Undo")
  expect is_signed(paper)
}

test "renaming, removing or adding a child, a grandchild or a backup voids the signature" {
  set_time_limit(120s)
  paper = ready_to_sign()
  editor = open_tab("/name")
  add_grandchild = "Add a child of Zoe Lin, child 1 of Maya Lin"
  editor.click(add_grandchild)
  editor.type("Full name of child 1 of child 1 of Maya Lin", "Kit Quay")
  paper.click("Sign the designation")
  expect is_signed(paper)

  // Daniel's share passes across, so a change to his child alters no clause and no payment.
  (row, add_button, new_row) = each(
    ("child 1 of Daniel Marsh", "Add a child of Daniel Marsh", "child 2 of Daniel Marsh"),
    ("child 1 of child 1 of Maya Lin", add_grandchild, "child 2 of child 1 of Maya Lin"),
    ("backup 1 for Elena Marsh", "Add a backup for Elena Marsh", "backup 2 for Elena Marsh"),
  )
  editor.type("Full name of {row}", "Wyn Frost")
  expect_void_until_undone(paper, editor)
  editor.click("Remove {row}")
  expect_void_until_undone(paper, editor)

  // A blank row isn't a change yet.
  editor.click(add_button)
  expect is_signed(paper)
  editor.type("Full name of {new_row}", "Wyn Frost")
  expect_void_until_undone(paper, editor)
}

test "a new name, relationship or share voids the signature, and a reload doesn't bring it back" {
  tab = ready_to_sign()
  tab.click("Sign the designation")
  expect is_signed(tab)
  tab.click("Name")
  match each("Full name", "Relationship to you", "Share") {
    "Share" => {
      tab.type("Share of beneficiary 1", "49.99")
      tab.type("Share of beneficiary 2", "25.01")
    }
    field => tab.type("{field} of beneficiary 1", "Someone else")
  }

  tab.click("Sign")
  tab.reload()
  expect not is_signed(tab) and tab.is_visible("Draft, not signed")
  expect not tab.is_checked(accept_ruths_gap)
}

test "trying other deaths and amounts leaves a signed designation as it was" {
  tab = ready_to_sign()
  tab.click("Sign the designation")
  signed = tab.texts(css(".paper"))
  tab.click("Review")
  tab.click("Cross out Elena Marsh")
  tab.type("Sample payment", "7")
  tab.click("Sign")
  expect tab.texts(css(".paper")) == signed
}

test "a form with no gaps goes from blank to signed with nothing to accept" {
  tab = open_tab("/sign")
  tab.click("Go to the form")
  add_beneficiary(tab, 1, "Ann", "60", "Across to the others")
  add_beneficiary(tab, 2, "Bob", "40", "Across to the others")
  tab.click("See who would receive what")
  tab.click("Read it and sign")
  try_to_sign(tab, "Zed")
  expect is_signed(tab) and tab.texts(css(".warnings p")) == ["There are none."]
}

// This is what the page saved for the signed example, before there were contingents.
fn open_earlier_save() -> BrowserTab {
  form = `{"entries":[`
    + `{"id":1,"name":"Elena Marsh","role":{"beneficiary":{"relationship":"wife","percent":"50","lapse":"across"}}},`
    + `{"id":2,"name":"Sam Okafor","role":{"backup_for":1}},`
    + `{"id":3,"name":"Maya Lin","role":{"beneficiary":{"relationship":"daughter","percent":"25","lapse":"down"}}},`
    + `{"id":4,"name":"Zoe Lin","role":{"child_of":3}},`
    + `{"id":5,"name":"Leo Lin","role":{"child_of":3}},`
    + `{"id":6,"name":"Daniel Marsh","role":{"beneficiary":{"relationship":"son","percent":"15","lapse":"across"}}},`
    + `{"id":7,"name":"Ivy Marsh","role":{"child_of":6}},`
    + `{"id":8,"name":"Ruth Bell","role":{"beneficiary":{"relationship":"sister","percent":"10","lapse":"down"}}}`
    + `],"next_id":9}`
  papers = `"form":` + form + `,"sample":500000.00,"signer":{"name":"Tom Marsh","policy_number":""}`
  signing = `"day":"2027-03-01","accepted":["ruth bell"]`
  tab = open_tab("/sign")
  tab.store(:local, "beneficiaries", "\{{papers},\"signed_copy\":\{{papers},{signing}}}")
  tab.reload()
  tab
}

test "a form that was signed before there were contingents is still signed, in the same words" {
  tab = open_earlier_save()
  expect is_signed(tab)
  expect tab.texts(css(".paper h3, .paper p")) == [
    "Who receives the payment",
    "In place of any earlier designation, I direct that the payment be divided as follows.",
    "If Elena Marsh dies before me, this share passes across to whichever of Maya Lin, Daniel Marsh and Ruth Bell survive me, in proportion to their own shares. If nobody is living to take any of this share that way, it goes to Sam Okafor.",
    "If Maya Lin dies before me, this share passes down to their children Zoe Lin and Leo Lin, in equal parts. This share has no backup.",
    "If Daniel Marsh dies before me, this share passes across to whichever of Elena Marsh, Maya Lin and Ruth Bell survive me, in proportion to their own shares. This share has no backup.",
    "If Ruth Bell dies before me, this share has no recipient.",
    "Only people who are named here, and who survive me, receive anything. When a share passes down, a child who has died is counted only if a descendant of theirs who is named here survives me. A share with no recipient is left to the terms of the policy, which may pay it to my estate.",
    "What this means for a payment of $500,000.00",
    "Shares that one death would leave without a recipient",
    "If Ruth Bell dies first, 10% of the payment has no recipient, because no children are listed and no backup is named.",
    "I was shown this before signing, and I accept it.",
  ]
}

test "adding a contingent voids a signature from before there were any" {
  tab = open_earlier_save()
  add_contingent(open_tab("/name"), 1, "Al Lee", "100", "Down the family")
  expect not is_signed(tab) and tab.has_text(css(".alert"), "it needs signing again")
}

// An earlier version of the page saved this, and worded the contingents' section differently.
test "a form that was signed in earlier words is still signed, in today's" {
  form = `{"entries":[`
    + `{"id":1,"name":"Mae Lee","role":{"beneficiary":{"relationship":"","percent":"20","limit":"50,000","lapse":"across"}}},`
    + `{"id":2,"name":"Al Lee","role":{"beneficiary":{"relationship":"","percent":"80","limit":"","lapse":"across"}}},`
    + `{"id":3,"name":"Zoe Fox","role":{"contingent":{"relationship":"","percent":"100","limit":"","lapse":"down"}}}`
    + `],"next_id":4}`
  papers = `"form":` + form + `,"sample":500000.00,"signer":{"name":"Tom Lee","policy_number":""}`
  signing = `"day":"2027-03-01","accepted":[],"accepted_excesses":[]`
  tab = open_tab("/sign")
  tab.store(
    :local,
    "beneficiaries",
    "\{{papers},\"signed_copy_with_limits\":\{{papers},{signing}}}",
  )
  tab.reload()
  expect tab.texts(css(".filled")) == ["Tom Lee", "", "Tom Lee", "March 1, 2027"]
  expect tab.has_text(css(".paper"), "It then does so whether or not its own beneficiary survives")
}

test "a form with contingents can't be signed by one's child, and stays signed after a reload" {
  tab = open_saved(wife_or_else_children(), "/sign")
  try_to_sign(tab, "Eve Lee")
  expect tab.has_text(css(".refusal"), "Someone on the form has your name") and not is_signed(tab)
  try_to_sign(tab, "Tom Lee")
  tab.reload()
  expect is_signed(tab) and tab.count(css(".contingent-clauses li")) == 2
}

test "any change to the contingents or their families voids the signature" {
  set_time_limit(120s)
  paper = open_saved(wife_or_else_children(), "/sign")
  try_to_sign(paper, "Tom Lee")
  editor = open_tab("/name")
  for button in [
    "Make the contingents equal",
    "Down the family, if contingent Bo Lee dies",
    "Remove child 1 of child 1 of contingent Al Lee",
    "Remove child 1 of contingent Bo Lee",
  ] {
    editor.click(button)
    expect_void_until_undone(paper, editor)
  }

  for field in ["Full name", "Relationship to you"] {
    editor.type("{field} of contingent 2", "Someone else")
    expect_void_until_undone(paper, editor)
  }

  for _ in 0..2 { editor.click("Remove contingent 1") }
  expect not is_signed(paper) and paper.has_text(css(".alert"), "it needs signing again")
}

test "someone who is their own only contingent still has a gap to accept" {
  tab = open_tab("/name")
  add_beneficiary(tab, 1, "Wendy Lee", "100", "Down the family")
  add_contingent(tab, 1, "Wendy Lee", "100", "Across to the other contingents")
  expect tab.texts(css(".gap")) == [
    "If Wendy Lee dies first, 100% of the payment has no recipient, because no children are listed, "
      + "no backup is named and no contingent is living or has anyone to take their place. "
      + "Another contingent beneficiary would close this gap.",
  ]
  tab.click("Sign")
  try_to_sign(tab, "Tom Lee")
  expect not is_signed(tab) and tab.has_text(css(".refusal"), "accept each gap")
  tab.click("I accept this gap in Wendy Lee's share")
  try_to_sign(tab, "Tom Lee")
  expect is_signed(tab)
}

test "an excess that one death would strand is a gap on every screen, whatever the sample" {
  set_time_limit(120s)
  tab = open_saved(mother_with_a_limit(bos_limit: "200,000"), "/name")
  warnings = ["Mae Lee's limit of $50,000.00", "Bo Lee's limit of $200,000.00"].map(
    limit => "If Al Lee dies first, any excess over {limit} has no recipient, because no beneficiary without a limit is living."
  )
  expect tab.texts(css(".beneficiary .gap p")) == warnings
  expect tab.is_visible("One death could leave Mae Lee's or Bo Lee's excess without a recipient.")

  tab.click("Review")
  tab.click("Show me the gap in Mae Lee's excess")
  expect tab.texts(css(".dead .name")) == ["Al Lee"]
  expect tab.texts(css(".tally")) == ["$450,000.00 paid + $50,000.00 unassigned = $500,000.00"]
  tab.type("Sample payment", "100")
  expect tab.texts(css(".gap p")) == warnings

  tab.click("Sign")
  expect tab.is_visible("Go to the limit for Mae Lee's share")
  for name in ["Mae Lee", "Bo Lee"] {
    try_to_sign(tab, "Tom Lee")
    expect not is_signed(tab) and tab.has_text(css(".refusal"), "accept each gap")
    tab.click("I accept this gap in {name}'s excess")
  }

  try_to_sign(tab, "Tom Lee")
  tab.reload()
  expect is_signed(tab) and tab.texts(css(".warnings p"))[..2] == warnings
}

test "adding, changing or removing a limit voids the signature, but respelling it doesn't" {
  set_time_limit(120s)
  paper = open_saved(mother_with_a_limit(), "/sign")
  try_to_sign(paper, "Tom Lee")
  paper.reload()
  expect is_signed(paper)

  editor = open_tab("/name")
  editor.type("At most, for beneficiary 1", "$50,000.00")
  expect is_signed(paper)
  for (number, typed) in [(2, "1"), (1, "$60,000"), (1, "")] {
    editor.type("At most, for beneficiary {number}", typed)
    expect_void_until_undone(paper, editor)
  }

  editor.click("Redo")
  expect paper.texts(css(".consequences li"))[0]
    == "If everyone survives me, Mae Lee receives $100,000.00, Al Lee receives $250,000.00 and Bo Lee receives $150,000.00."
}

test "a signature with limits is kept where a page that doesn't know them won't find it" {
  set_time_limit(120s)
  paper = open_saved(mother_with_a_limit(), "/sign")
  editor = open_tab("/name")
  for limit in ["", "50,000", "", "60,000"] {
    editor.type("At most, for beneficiary 1", limit)
    try_to_sign(paper, "Tom Lee")
    saved = paper.stored(:local, "beneficiaries") else panic("the form is saved")
    expect is_signed(paper) and saved.contains(`"signed_copy":`) == limit.is_empty()
  }

  paper.click("Remove my signature")
  paper.reload()
  expect not is_signed(paper)
}

test "a signature that Undo brings back has its own policy number, and is removed unasked" {
  set_time_limit(120s)
  tab = open_saved(excess_for_a_contingent(), "/sign")
  tab.type("Policy number", "A-1")
  try_to_sign(tab, "Tom Lee")
  tab.click("Name")
  tab.type("At most, for beneficiary 1", "$60,000")
  tab.click("Sign")
  tab.type("Policy number", "B-2")
  for button in ["Name", "Undo", "Sign"] { tab.click(button) }
  expect tab.texts(css(".filled")) == ["Tom Lee", "A-1", "Tom Lee", "March 1, 2027"]

  tab.click("Remove my signature")
  expect tab.is_visible("Draft, not signed")
  expect tab.texts(css(".filled")) == ["Tom Lee", "B-2", "", ""]
}
