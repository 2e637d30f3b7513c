import ../testing/drawn { drawn_form }
import ../testing/plans { finished_plan }
import ./checks { problems }
import ./clauses {
  contingent_gift_clause, contingent_lapse_clause, excess_clause, gift_clause, lapse_clause,
}
import ./consequences { explain }
import ./example { example_form }
import ./form { Terms }
import ./gap_words { gap_warning }
import ./gaps { gaps_in }
import ./payout { pay_out }
import ./plan { Plan }
import ./roster { roster }
import ./single_deaths { single_deaths }

fn with_maya_called(name: Str) -> Plan {
  var form = example_form()
  form.rename(form.cards(:beneficiary)[1].id, name)
  finished_plan(form)
}

test "a Hebrew name is set apart, so that the next amount isn't drawn in front of it" {
  plan = with_maya_called("שרה")
  expect explain(plan, pay_out(plan, 100, ["elena marsh"]))[0]
    .contains("$25.00 to \u{2068}שרה\u{2069}, $15.00 to Daniel Marsh")
}

test "a direction mark that's pasted in with a name doesn't print the clause backward" {
  plan = with_maya_called("Maya\u{202e}")
  expect lapse_clause(plan, plan.shares[1]).starts_with("If Maya dies before me")
}

const right_to_left_letters = "שعܐދߊ𞤀ﺏ"

const direction_marks =
  "\u{61c}\u{200e}\u{200f}\u{202a}\u{202b}\u{202c}\u{202d}\u{202e}\u{2066}\u{2067}\u{2068}\u{2069}"

// By Unicode's rules, what's between U+2068 and U+2069 has no effect on the order of the rest.
fn is_drawn_in_order(sentence: Str) -> Bool {
  var is_apart = false
  for mark in sentence.chars {
    if mark == if is_apart { '\u{2069}' } else { '\u{2068}' } {
      is_apart = not is_apart
    } else if direction_marks.contains("{mark}") {
      return false
    } else if right_to_left_letters.contains("{mark}") and not is_apart {
      return false
    }
  }

  not is_apart
}

fn all_wording(plan: Plan) -> List<Text> {
  plan.shares.map(gift_clause)
    + plan.shares.map(share => lapse_clause(plan, share))
    + plan.shares.filter_map(share => excess_clause(plan, share))
    + plan.contingents.map(contingent_gift_clause)
    + plan.contingents.map(contingent_lapse_clause)
    + single_deaths(plan, 100).flat_map(death => death.sentences)
    + gaps_in(plan).map(gap => gap_warning(plan, gap))
    + roster(plan).flat_map(member => member.roles + [member.name])
}

test "no name or relationship changes the order of the words around it" (
  seed: u32,
  picks: List<u8>,
) {
  set_time_limit(120s)
  marks = "{right_to_left_letters}{direction_marks}".chars.list()
  ending = picks.map(pick => "{marks[Int(pick) % marks.size]}").join("")
  var form = drawn_form(seed, has_contingents: each(false, true), has_limits: each(false, true))
  for entry in form.entries.filter(row => not row.name.is_blank()) {
    form.rename(entry.id, "{entry.name.trim()}{ending}")
    form.change_terms(entry.id, (edit terms) => terms.relationship += ending)
  }

  for sentence in all_wording(finished_plan(form)) { expect is_drawn_in_order(sentence) }

  name = copy form.cards(:beneficiary)[0].name
  for mistake in [name, "{name}!"] { form.add(:beneficiary(Terms {}), name: mistake) }
  for problem in problems(form) { expect is_drawn_in_order(problem.message) }
}
