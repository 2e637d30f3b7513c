import test_tabs { css }
import ../testing/forms {
  contingent_and_her_child, excess_for_a_contingent, mother_of, mother_with_a_limit,
  wife_or_else_children,
}
import ../testing/steps { open_example, open_saved }

with test_tabs

const own_part =
  "own part as a contingent beneficiary, and takes away nothing that another clause gives."

test "the designation has every share, each single death at the sample amount, and the gap" {
  tab = open_example()
  tab.click("Review")
  tab.type("Sample payment", "1700")
  tab.click("Read it and sign")
  expect tab.texts(css(".clauses strong")) == [
    "50% to Elena Marsh (wife)",
    "25% to Maya Lin (daughter)",
    "15% to Daniel Marsh (son)",
    "10% to Ruth Bell (sister)",
  ]
  expect tab.texts(css(".clauses p"))[3]
    == "If Ruth Bell dies before me, this share has no recipient."
  expect tab.has_text(css(".general"), "When a share passes down")
  expect tab.texts(css(".consequences li")) == [
    "If everyone survives me, Elena Marsh receives $850.00, Maya Lin receives $425.00, Daniel Marsh receives $255.00 and Ruth Bell receives $170.00.",
    "If only Elena Marsh dies before me, Elena Marsh's $850.00 passes across: $425.00 to Maya Lin, $255.00 to Daniel Marsh and $170.00 to Ruth Bell.",
    "If only Maya Lin dies before me, Maya Lin's $425.00 passes down the family: $212.50 to Zoe Lin and $212.50 to Leo Lin.",
    "If only Daniel Marsh dies before me, Daniel Marsh's $255.00 passes across: $150.00 to Elena Marsh, $75.00 to Maya Lin and $30.00 to Ruth Bell. None of it goes to Ivy Marsh.",
    "If only Ruth Bell dies before me, Ruth Bell's $170.00 is left without a recipient, because no children are listed and no backup is named.",
    "If only Zoe Lin, Leo Lin, Ivy Marsh or Sam Okafor dies before me, the payments stay the same.",
  ]
  expect tab.texts(css(".warnings p")) == [
    "If Ruth Bell dies first, 10% of the payment has no recipient, because no children are listed and no backup is named.",
  ]
}

test "a printout has the designation and its warnings, and none of the page around it" {
  tab = open_example()
  tab.click("Sign")
  expect tab.is_visible(css("h1")) and tab.is_visible(css(".masthead"))
  tab.set_printing(true)
  expect tab.is_visible("Draft, not signed") and tab.is_visible(css(".warnings"))
  expect not tab.is_visible(css("h1")) and not tab.is_visible(css(".masthead"))
}

test "the contingents have a section of their own, and the consequences say what they'd receive" {
  tab = open_saved(wife_or_else_children(), "/sign")
  expect tab.texts(css(".clauses p"))
    == ["If Wendy Lee dies before me, this share goes to the contingent beneficiaries."]
  expect tab.texts(css(".paper h3"))[1] == "Contingent beneficiaries"
  expect tab.texts(css(".contingent-clauses strong")) == ["60% to Al Lee (son)", "40% to Bo Lee"]
  expect tab.texts(css(".contingent-clauses p")) == [
    "If Al Lee dies before me, their part passes down to their children Cy Lee and Di Lee, in equal parts. "
      + "If Cy Lee also dies before me, that part passes down to their child Gus Lee. "
      + "If neither Al Lee nor any of these descendants survives me, Al Lee is not counted. "
      + "This clause speaks only of Al Lee's {own_part}",
    "If Bo Lee dies before me, they are not counted, and their own part does not pass down. "
      + "This clause speaks only of Bo Lee's {own_part}",
  ]
  expect tab.texts(css(".consequences li")) == [
    "If everyone survives me, Wendy Lee receives $500,000.00.",
    "If only Wendy Lee dies before me, Wendy Lee's $500,000.00 goes to the contingents, because no backup is named: $300,000.00 to Al Lee and $200,000.00 to Bo Lee.",
    "If only Al Lee, Cy Lee, Gus Lee, Di Lee, Bo Lee or Eve Lee dies before me, the payments stay the same.",
  ]
  expect tab.texts(css(".warnings p")) == ["There are none."]
}

test "the consequences give each beneficiary one total, and say where the excess went" {
  lines = open_saved(mother_with_a_limit(), "/sign").texts(css(".consequences li"))
  expect lines[0]
    == "If everyone survives me, Mae Lee receives $50,000.00, Al Lee receives $281,250.00 and Bo Lee receives $168,750.00. "
      + "That is because Mae Lee's $100,000.00 is cut down to its limit of $50,000.00. The excess of $50,000.00 "
      + "goes to the living beneficiaries who have no limit: $31,250.00 to Al Lee and $18,750.00 to Bo Lee."
  expect lines[4] == "If only Sam Lee, Cy Lee or Di Lee dies before me, the payments stay the same."
}

test "the clause gives a limit and where its excess goes, even if the sample doesn't reach it" {
  set_time_limit(120s)
  tab = open_saved(mother_with_a_limit(), "/review")
  tab.type("Sample payment", "100,000")
  tab.click("Read it and sign")
  expect tab.texts(css(".consequences li"))[0]
    == "If everyone survives me, Mae Lee receives $20,000.00, Al Lee receives $50,000.00 and Bo Lee receives $30,000.00."
  expect tab.texts(css(".clauses li:first-child > *")) == [
    "20% to Mae Lee, but no more than $50,000.00",
    "If this share is worth more than $50,000.00, it is cut down to that, whether or not Mae Lee survives me. "
      + "The excess goes to whichever of Al Lee and Bo Lee survive me, in proportion to their percentages. "
      + "If nobody is living to take the excess that way, it has no recipient.",
    "If Mae Lee dies before me, what is left of this share passes down to their child Sam Lee. This share has no backup.",
  ]
}

test "the whole paper sends an excess on, whether or not its own beneficiary survives" {
  tab = open_saved(excess_for_a_contingent(), "/sign")
  expect tab.has_text(css(".excess"), "that way, it goes to the contingent beneficiaries.")
  expect tab.texts(css(".paper > p"))[2]
    == "A share, less any excess, goes to the contingent beneficiaries only if nobody who could take it under its clause above survives me. "
      + "It then does so even if other beneficiaries survive me. "
      + "An excess goes to them only if every beneficiary above whose share has no limit dies before me. "
      + "It then does so whether or not its own beneficiary survives me, and is divided among them as a share is."
  expect tab.texts(css(".contingent-general"))[0].ends_with(
    "If every beneficiary above whose share has no limit dies before me and no contingent beneficiary is counted, "
      + "any excess is left to the terms of the policy in the same way, whether or not its own beneficiary survives me."
  )
}

test "one contingent's clause doesn't stop what another's passes down through them" {
  expect open_saved(contingent_and_her_child(), "/sign").texts(css(".contingent-clauses p")) == [
    "If Yan Fox dies before me, their part passes down to their child Zoe Fox. "
      + "If Zoe Fox also dies before me, that part passes down to their child Kit Fox. "
      + "If neither Yan Fox nor any of these descendants survives me, Yan Fox is not counted. "
      + "This clause speaks only of Yan Fox's {own_part}",
    "If Zoe Fox dies before me, they are not counted, and their own part does not pass down. "
      + "This clause speaks only of Zoe Fox's {own_part}",
  ]
}

test "names that have commas are separated by semicolons, even if there are just two" {
  tab = open_saved(mother_of(["Lee, Ann", "Lee, Bob", "Cy Lee, Jr."]), "/sign")
  expect tab.has_text(css(".clauses"), "children Lee, Ann; Lee, Bob; and Cy Lee, Jr., in equal")
  expect tab.texts(css(".consequences li"))[1..] == [
    "If only Mae Lee dies before me, Mae Lee's $500,000.00 passes down the family: "
      + "$166,666.67 to Lee, Ann; $166,666.67 to Lee, Bob; and $166,666.66 to Cy Lee, Jr.",
    "If only Lee, Ann; Lee, Bob; or Cy Lee, Jr. dies before me, the payments stay the same.",
  ]

  two = open_saved(mother_of(["Bob Lee, Jr.", "Ann Lee"]), "/sign")
  expect two.has_text(css(".clauses"), "children Bob Lee, Jr.; and Ann Lee, in equal parts")
}

test "the commas in amounts bring no semicolons" {
  tab = open_saved(mother_of(["Ann Lee", "Bob Lee", "Cy Lee"]), "/sign")
  expect tab.texts(css(".consequences li"))[1]
    .ends_with(": $166,666.67 to Ann Lee, $166,666.67 to Bob Lee and $166,666.66 to Cy Lee.")
}
