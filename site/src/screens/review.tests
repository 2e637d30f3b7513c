import test_tabs { BrowserTab, css, open_tab }
import ../rules/form { Form, Terms }
import ../testing/forms {
  contingent_and_her_child, excess_for_a_contingent, excess_for_two_families,
  limit_above_the_sample, mother_with_a_limit, wife_or_else_children,
}
import ../testing/steps { add_contingent, open_example, open_saved, rows, rows_with_money }

with test_tabs

fn open_review() -> BrowserTab {
  tab = open_example()
  tab.click("Review")
  tab
}

test "every row and the tally are right when shares go down, across and nowhere at once" {
  tab = open_review()
  for name in ["Maya Lin", "Leo Lin", "Elena Marsh", "Ruth Bell"] { tab.click("Cross out {name}") }
  expect rows(tab) == [
    "Elena Marsh $0.00",
    "Maya Lin $0.00",
    "Zoe Lin $125,000.00",
    "Leo Lin $0.00",
    "Daniel Marsh $325,000.00",
    "Ivy Marsh $0.00",
    "Ruth Bell $0.00",
    "Sam Okafor $0.00",
    "Unassigned $50,000.00",
  ]
  expect tab.texts(css(".dead .name")) == ["Elena Marsh", "Maya Lin", "Leo Lin", "Ruth Bell"]
  expect tab.texts(css(".roles"))[5..]
    == ["child of Daniel Marsh", "sister", "backup for Elena Marsh"]
  expect tab.texts(css(".gain")) == ["+$250,000.00"]
  expect tab.texts(css(".tally")) == ["$450,000.00 paid + $50,000.00 unassigned = $500,000.00"]
  tab.click("Bring everyone back")
  expect tab.texts(css(".tally")) == ["$500,000.00 paid + $0.00 unassigned = $500,000.00"]
}

test "a ribbon ends at the row of the person who is paid" {
  tab = open_review()
  for name in ["Maya Lin", "Zoe Lin", "Ruth Bell"] { tab.click("Cross out {name}") }

  // The rows are 56 high. Leo's is the fourth, and the unassigned one is the ninth.
  expect (tab.attribute(css(".flowing.tint-1 .coins"), "d") else "").ends_with("100 196.0")
  expect (tab.attribute(css(".flowing.lost.tint-3 .coins"), "d") else "").ends_with("100 476.0")

  // A whole payment arrives 48 wide, so Maya's quarter is 12.
  expect (tab.attribute(css(".flowing.tint-1 .band"), "d") else "").contains("100 190.0 L100 202.0")
}

test "an awkward sample is divided to the cent, and is remembered" {
  tab = open_review()
  tab.type("Sample payment", "$1,000.03")
  expect tab.texts(css(".sources strong"))[2] == "15% · Daniel Marsh"
  expect tab.texts(css(".sources small")) == ["$500.02", "$250.01", "$150.00", "$100.00"]
  tab.click("Cross out Daniel Marsh")

  // Daniel's $150.00 goes 50:25:10, which is $88.23, $44.12 and $17.65.
  expect tab.texts(css(".paid .amount")) == ["$588.25", "$294.13", "$117.65"]
  expect tab.texts(css(".tally")) == ["$1,000.03 paid + $0.00 unassigned = $1,000.03"]
  tab.reload()
  expect tab.value("Sample payment") == "1,000.03"
}

test "a sample that can't be read is refused, and the page says which amount it's showing" {
  tab = open_review()
  for typed in ["", "0", "-5", "12,50"] {
    tab.type("Sample payment", typed)
    expect tab.has_text(css(".mistake"), "The figures are still for $500,000.00.")
    expect rows(tab)[0] == "Elena Marsh $250,000.00"
  }
}

test "a gap can be shown, mended, and then seen again with the same death" {
  set_time_limit(120s)
  tab = open_review()
  tab.click("Cross out Elena Marsh")
  tab.click("Show me Ruth Bell's gap")
  expect tab.texts(css(".dead .name")) == ["Ruth Bell"]
  expect tab.texts(css(".verdict h2")) == ["1 gap to look at"]
  tab.click("Name someone for Ruth Bell's share")
  expect tab.is_visible("One death could leave Ruth Bell's share without a recipient.")
  tab.click("Add a backup for Ruth Bell")
  tab.type("Full name of backup 1 for Ruth Bell", "ivy marsh")
  tab.click("Review")
  expect tab.texts(css(".verdict h2")) == ["No gaps"] and rows(tab).has("Ivy Marsh $50,000.00")
  tab.click("Cross out Ivy Marsh")
  expect rows(tab).has("Ivy Marsh $0.00") and rows(tab).has("Unassigned $50,000.00")
}

test "someone who is crossed out and then renamed leaves no hidden death behind" {
  tab = open_review()
  tab.click("Cross out Elena Marsh")
  open_tab("/name").type("Full name of beneficiary 1", "Helen Marsh")
  expect rows(tab)[0] == "Helen Marsh $250,000.00" and tab.is_disabled("Bring everyone back")
  expect tab.has_text(css(".story"), "Everyone is living")
  tab.click("Cross out Zoe Lin")
  expect tab.has_text(css(".story"), "Nothing moves")
}

test "an unfinished form shows what's left to do, and no payments" {
  tab = open_example()
  tab.type("Share of beneficiary 1", "60")
  tab.click("Review")
  expect tab.texts(css(".unfinished li")) == ["The shares total 110%. Take back 10%."]
  expect rows(tab).is_empty()
}

test "on a phone, a son's row shows the “Jr.” that tells him from his father" {
  set_time_limit(120s)
  tab = open_example()
  tab.type("Full name of beneficiary 1", "Christopher Montgomery")
  tab.type("Full name of beneficiary 2", "Christopher Montgomery Jr.")
  tab.resize(390, 800)
  tab.click("Review")
  expect not tab.overflows_horizontally(css(".recipients li:nth-child(2) .name"))
}

test "at any width, each row holds its whole name and amount, and is as tall as the ribbons expect" {
  set_time_limit(120s)
  tab = open_example()
  tab.type("Full name of child 1 of Maya Lin", "María de los Ángeles Fernández de Córdoba y Lin")
  tab.type("Full name of beneficiary 1", "Venkatanarasimharajuvaripeta Wolfeschlegelsteinhausen")
  tab.resize(each(320, 700, 1280), 800)
  tab.click("Review")
  tab.type("Sample payment", "999,999,999.99")
  tab.click("Cross out Maya Lin")
  boxes = tab.bounding_boxes(css(".recipients li"))
  for at, box in boxes {
    row = ".recipients li:nth-child({at + 1})"
    for part in [".name", ".recipient"] {
      expect not tab.overflows_horizontally(css("{row} {part}"))
    }

    expect tab.bounding_box(css("{row} .who")).height <= box.height
    expect (box.height - boxes[0].height).abs() < 0.1
  }
}

test "a gap's warning leads to the contingents, and naming one closes it" {
  set_time_limit(120s)
  tab = open_review()
  tab.resize(390, 800)
  tab.click("Show me Ruth Bell's gap")
  tab.click("A contingent beneficiary")
  expect 0.0 < tab.bounding_box("Add a contingent").y < 800.0
  add_contingent(tab, 1, "Ivy Marsh", "100", "Down the family")
  tab.click("Review")
  expect tab.texts(css(".verdict h2")) == ["No gaps"] and rows(tab).has("Ivy Marsh $50,000.00")
}

test "the contingents and their families have rows, ribbons, sentences and single deaths" {
  set_time_limit(120s)
  tab = open_saved(wife_or_else_children(), "/review")
  expect tab.texts(css(".verdict h2")) == ["No gaps"] and tab.count(css(".deaths .person")) == 7
  expect tab.texts(css(".roles")).join("; ")
    == "beneficiary; contingent, son; child of Al Lee; child of Cy Lee; child of Al Lee; contingent; child of Bo Lee"
  for name in ["Wendy", "Al", "Cy"] { tab.click("Cross out {name} Lee") }
  expect rows(tab) == [
    "Wendy Lee $0.00",
    "Al Lee $0.00",
    "Cy Lee $0.00",
    "Gus Lee $150,000.00",
    "Di Lee $150,000.00",
    "Bo Lee $200,000.00",
    "Eve Lee $0.00",
    "Unassigned $0.00",
  ]
  expect tab.count(css(".ribbon.flowing.tint-0")) == 3
  expect tab.texts(css(".story p")) == [
    "Wendy Lee's $500,000.00 goes to the contingents, because no backup is named: $150,000.00 to Gus Lee, $150,000.00 to Di Lee and $200,000.00 to Bo Lee.",
  ]
  for name in ["Gus", "Di", "Bo"] { tab.click("Cross out {name} Lee") }
  expect tab.texts(css(".tally")) == ["$0.00 paid + $500,000.00 unassigned = $500,000.00"]
}

test "on a phone, a beneficiary's row shows that they're a contingent too" {
  set_time_limit(120s)
  tab = open_example()
  tab.type("Relationship to you of beneficiary 1", "domestic partner")
  add_contingent(tab, 1, "Elena Marsh", "100", "Down the family")
  tab.resize(360, 800)
  tab.click("Review")
  elenas = css(".recipients li:first-child .roles")
  expect tab.texts(elenas) == ["domestic partner, contingent"]
  expect not tab.overflows_horizontally(elenas)

  // It takes two lines of the three that it may have.
  heights = tab.bounding_boxes(css(".roles")).map(box => box.height)
  expect (heights[0] / heights[1]).round() == 2.0
}

test "an excess is told of with nobody crossed out, but only if the sample makes one" {
  set_time_limit(120s)
  tab = open_saved(mother_with_a_limit(), "/review")
  excess = "Mae Lee's $100,000.00 is cut down to its limit of $50,000.00. The excess of $50,000.00 "
    + "goes to the living beneficiaries who have no limit: $31,250.00 to Al Lee and $18,750.00 to Bo Lee."
  expect tab.texts(css(".verdict h2")) == ["No gaps"]
  expect tab.texts(css(".paid .amount")) == ["$50,000.00", "$281,250.00", "$168,750.00"]
  expect tab.texts(css(".story p")) == [
    "Everyone is living, so each beneficiary receives their own share, up to any limit.",
    excess,
  ]
  tab.click("Cross out Sam Lee")
  expect tab.texts(css(".story p"))
    == ["Nothing moves, since every beneficiary is still living.", excess]

  tab.type("Sample payment", "250,000")
  expect tab.texts(css(".paid .amount")) == ["$50,000.00", "$125,000.00", "$75,000.00"]
  expect not tab.screen().contains("excess")
}

test "an excess has its own ribbons, in its share's color, to whoever receives it" {
  set_time_limit(120s)
  tab = open_saved(mother_with_a_limit(), "/review")
  expect tab.texts(css(".sources small"))
    == ["$100,000.00", "excess $50,000.00", "$250,000.00", "$150,000.00"]
  expect tab.count(css(".flowing.excess.tint-0")) == 2 and tab.is_visible(css(".key"))

  // Bo's row is the sixth, and the excess is 4.8 of the 19.2 that arrive there.
  tab.click("Cross out Al Lee")
  expect (tab.attribute(css(".flowing.excess .band"), "d") else "").contains("100 298.4 L100 303.2")
  tab.click("Cross out Bo Lee")
  expect tab.count(css(".flowing.excess")) == 1 and tab.count(css(".flowing.excess.lost")) == 1
}

test "with no unlimited beneficiary living, an excess goes to the contingent or is unassigned" {
  (dead, to_mae, to_zoe, unassigned) = each(
    ("Al Lee", "$450,000.00", "$50,000.00", "$0.00"),
    ("Al Lee, Zoe Fox", "$450,000.00", "$0.00", "$50,000.00"),
    ("Al Lee, Mae Lee", "$0.00", "$500,000.00", "$0.00"),
  )
  tab = open_saved(excess_for_a_contingent(), "/review")
  for name in dead.split_text(", ") { tab.click("Cross out {name}") }
  expect rows(tab)
    == ["Mae Lee {to_mae}", "Al Lee $0.00", "Zoe Fox {to_zoe}", "Unassigned {unassigned}"]
}

test "a contingent's part passes down through a child whose own part passes across" {
  tab = open_saved(contingent_and_her_child(), "/review")
  for name in ["Al Lee", "Zoe Fox"] { tab.click("Cross out {name}") }
  expect rows_with_money(tab) == ["Yan Fox $500,000.00"]
  tab.click("Cross out Yan Fox")
  expect rows_with_money(tab) == ["Kit Fox $500,000.00"]
}

test "a gap's warning says when the sample has no excess for “Show me” to show" {
  set_time_limit(120s)
  (sample, to_mae, to_cy, unassigned) = each(
    ("500,000.00", "$100,000.00", "$400,000.00", "$0.00"),
    ("750,000.00", "$150,000.00", "$600,000.00", "$0.00"),
    ("750,000.05", "$150,000.00", "$600,000.04", "$0.01"),
    ("1,000,000.00", "$150,000.00", "$800,000.00", "$50,000.00"),
  )
  tab = open_saved(limit_above_the_sample(), "/review")
  tab.type("Sample payment", sample)
  expect tab.texts(css(".verdict h2")) == ["1 gap to look at"]
  note = "This sample gives Mae Lee's share no excess, but a larger payment could, and could leave money unassigned."
  expect tab.has_text(css(".gap"), note) == (unassigned == "$0.00")

  tab.click("Show me the gap in Mae Lee's excess")
  expect rows(tab)
    == ["Mae Lee {to_mae}", "Al Lee $0.00", "Cy Lee {to_cy}", "Unassigned {unassigned}"]
  expect tab.value("Sample payment") == sample
  for step in ["Name", "Sign"] {
    tab.click(step)
    expect tab.count(css(".gap")) == 1 and not tab.screen().contains("This sample")
  }
}

test "a gap's caveat follows the form as another tab changes it" {
  set_time_limit(120s)
  tab = open_saved(limit_above_the_sample(), "/review")
  editor = open_tab("/name")
  expect tab.count(css(".caveat")) == 1
  editor.type("At most, for beneficiary 1", "99,999.99")
  expect tab.count(css(".caveat")) == 0 and tab.count(css(".gap")) == 1
  editor.click("Undo")
  editor.type("Full name of beneficiary 1", "May Lee")
  expect tab.has_text(css(".caveat"), "This sample gives May Lee's share no excess")
}

test "equal shares favor the earlier cards by a hundredth of a percent" {
  set_time_limit(120s)
  var form = Form()
  for name in ["Ann", "Bob", "Cat", "Dee", "Eli", "Fay", "Gus"] {
    form.add(:beneficiary(Terms { lapse: :across }), name: name)
  }

  tab = open_saved(form, "/name", sample: 700_000)
  tab.click("Make the shares equal")
  expect tab.texts(css(".legend .figure"))
    == List<Text>.filled(4, "14.29%") + List<Text>.filled(3, "14.28%")
  tab.click("Review")
  expect tab.texts(css(".paid .amount"))
    == List<Text>.filled(4, "$100,030.00") + List<Text>.filled(3, "$99,960.00")
}

test "a gap's warning says when the sample gives its share less than a cent" {
  set_time_limit(120s)
  var form = Form()
  form.add(:beneficiary(Terms { percent: "0.01", lapse: :down }), name: "Ann Lee")
  form.add(:beneficiary(Terms { percent: "99.99", lapse: :across }), name: "Bob Lee")
  tab = open_saved(form, "/review", sample: 10)
  expect tab.texts(css(".gap .caveat")) == [
    "This sample gives Ann Lee's share less than a cent, but a larger payment could leave money unassigned.",
  ]
  tab.click("Show me Ann Lee's gap")
  expect rows(tab) == ["Ann Lee $0.00", "Bob Lee $10.00", "Unassigned $0.00"]

  tab.type("Sample payment", "100")
  expect tab.count(css(".gap")) == 1 and not tab.has_text(css(".gap"), "This sample")
  expect rows(tab) == ["Ann Lee $0.00", "Bob Lee $99.99", "Unassigned $0.01"]
}

test "an excess passes down a contingent's family, and its sentence says who is left out" {
  set_time_limit(120s)
  tab = open_saved(excess_for_two_families(), "/review")
  others: List<Text> = ["Mae Lee $50,000.00", "Cy Lee $400,000.00"]
  for name in ["Al Lee", "Zoe Fox"] { tab.click("Cross out {name}") }
  expect rows_with_money(tab)
    == others
      + ["Kit Fox $11,666.67", "Lou Fox $11,666.67", "Max Fox $11,666.66", "Yan Fox $15,000.00"]
  expect tab.texts(css(".story p"))[0].ends_with(" None of it goes to Cy Lee.")

  tab.click("Cross out Yan Fox")
  expect rows_with_money(tab)
    == others + ["Kit Fox $16,666.67", "Lou Fox $16,666.67", "Max Fox $16,666.66"]
  expect tab.texts(css(".story p"))[0].ends_with(" None of it goes to Cy Lee or Pat Fox.")
}

test "on every screen, the gaps in shares come before those in excesses" {
  set_time_limit(120s)
  var form = Form()
  form.add(:beneficiary(Terms { percent: "20", limit: "50,000", lapse: :down }), name: "Mae Lee")
  form.add(:beneficiary(Terms { percent: "80", lapse: :down }), name: "Al Lee")
  tab = open_saved(form, "/name")
  expect tab.texts(css(".summary p.danger")) == [
    "One death could leave Mae Lee's or Al Lee's share without a recipient.",
    "One death could leave Mae Lee's excess without a recipient.",
  ]

  why = "because no children are listed and no backup is named."
  warnings: List<Text> = [
    "If Mae Lee dies first, 20% of the payment, up to $50,000.00, has no recipient, {why}",
    "If Al Lee dies first, 80% of the payment has no recipient, {why}",
    "If Al Lee dies first, any excess over Mae Lee's limit of $50,000.00 has no recipient, because no beneficiary without a limit is living.",
  ]
  tab.click("Review")
  expect tab.texts(css(".verdict h2")) == ["3 gaps to look at"]
  expect tab.texts(css(".gap p")) == warnings
  expect tab.texts(css(".deaths .person, .deaths .remainder"))
    == ["Mae Lee", "$50,000.00", "Al Lee", "$450,000.00"]
  tab.click("Sign")
  expect tab.texts(css(".warnings p")) == warnings
}
