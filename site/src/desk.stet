// The person's work, which is kept in this browser and shared by every screen.
import json { Json }
import storage
import ./rules/checks
import ./rules/family { Family }
import ./rules/form { EntryId, Form, Role }
import ./rules/gaps { gaps_in }
import ./rules/plan { Lapse }

data Papers is Json { form: Form = Form() }

live papers = storage.slot("beneficiaries", Papers {})

pub live form = @papers.value.form
pub live family = Family(@form)
pub live problems = checks.problems(@form)
pub live plan = checks.plan_from(@form)
pub live gaps = @plan.map(gaps_in) else []

pub fn add_beneficiary() -> EntryId { change_form((edit it) => it.add_beneficiary()) }

pub fn add(role: Role) -> EntryId { change_form((edit it) => it.blank_entry(role)) }

pub fn remove(id: EntryId) { change_form((edit it) => it.remove(id)) }

pub fn rename(id: EntryId, name: Str) { change_form((edit it) => it.rename(id, name)) }

pub fn set_relationship(id: EntryId, typed: Str) {
  change_form((edit it) => it.change_terms(id, (edit terms) => terms.relationship = typed))
}

pub fn set_percent(id: EntryId, typed: Str) {
  change_form((edit it) => it.change_terms(id, (edit terms) => terms.percent = typed))
}

pub fn set_lapse(id: EntryId, lapse: Lapse) {
  change_form((edit it) => it.change_terms(id, (edit terms) => terms.lapse = lapse))
}

pub fn split_equally() { change_form((edit it) => it.split_equally()) }

fn change_form<R: Owned>(change: pure fn(edit Form) -> R) -> R {
  @papers.change(it => change(edit it.form))
}
