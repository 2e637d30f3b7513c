// A name that's written from right to left mustn't rearrange the sentence that it's in.
import ./checks { plan_from }
import ./clauses { lapse_clause }
import ./consequences { explain }
import ./example { example_form }
import ./payout { pay_out }
import ./plan { Plan }

fn with_maya_called(name: Str) -> Plan {
  var form = example_form()
  form.rename(form.beneficiaries()[1].id, name)
  plan_from(form) else panic("the form is complete")
}

test "a Hebrew name is set apart, so that the next amount isn't drawn in front of it" {
  plan = with_maya_called("שרה")
  expect explain(plan, pay_out(plan, 100, ["elena marsh"]))[0]
    .contains("$25.00 to \u{2068}שרה\u{2069}, $15.00 to Daniel Marsh")
}

test "a direction mark that's pasted in with a name doesn't print the clause backward" {
  plan = with_maya_called("Maya\u{202e}")
  expect lapse_clause(plan, plan.shares[1]).starts_with("If Maya dies before me")
}
