// The person's work, which is kept in this browser and shared by every screen.
import json { Json }
import locale
import storage
import ./desk/history { Direction }
import ./desk/notices
import ./rules/checks
import ./rules/example { example_form }
import ./rules/family { Family }
import ./rules/form { EntryId, Form, Role, TextField, Tier }
import ./rules/gaps { Gap, gaps_in }
import ./rules/money { Sample }
import ./rules/plan { Lapse, PersonId }
import ./rules/planning { plan_from }
import ./rules/signature { Designation, SignedCopy, Signer }

const storage_key = "beneficiaries"

data Papers is Json {
  form: Form = Form(),
  sample: Sample = 500_000,
  signer: Signer = Signer {},
  signed_copy: SignedCopy? = none,
  // A version of the page from before limits skips them as it reads. It skips this too, or it would
  // show the signature under a designation that has lost its limits.
  signed_copy_with_limits: SignedCopy? = none,
}

fn Papers.signed(self) -> SignedCopy? { @signed_copy_with_limits else @signed_copy }

fn Papers.set_signed(edit self, take kept: SignedCopy?) {
  has_limits = kept is some(it) and it.form.entries.any(entry => entry.has_limit())
  @signed_copy = if has_limits { none } else { kept }
  @signed_copy_with_limits = if has_limits { kept } else { none }
}

// This outlasts the review screen, so that someone can change the form and come back to the same
// deaths.
pub var crossed_out = List<PersonId>()

// Undo mustn't take back what another tab has done. The browser may not have told of that yet, so
// whatever uses the history reads the slot again first.
live papers = storage.slot(storage_key, Papers {}, on.outside_change: history.forget())

pub live form = @papers.value.form
pub live sample = @papers.value.sample
pub live has_contingents = not @form.cards(:contingent).is_empty()
pub live family = Family(@form)
pub live problems = checks.problems(@form)
pub live plan = plan_from(@form)
pub live gaps = @plan.map(gaps_in) else []
pub live names_left_behind = notices.due_on(@form)

pub live draft =
  @plan.map(it => Designation { plan: it, sample: @sample, signer: @papers.value.signer })

live last_signed = @papers.value.signed()?.signature()
pub live signed = @last_signed?.if_it_covers(@plan)
pub live has_outdated_signature = @last_signed is not none and @signed is none

pub live is_unreadable = @papers.is_unreadable

pub fn add_card(tier: Tier) -> EntryId { change_form((edit it) => it.add_card(tier)) }

pub fn add(role: Role) -> EntryId { change_form((edit it) => it.blank_entry(role)) }

pub fn remove(id: EntryId) { change_form((edit it) => it.remove(id)) }

pub fn type_in(field: TextField, typed: Str) {
  change_form((edit it) => it.type_in(field, typed), typed_in: field)
}

pub fn set_lapse(id: EntryId, lapse: Lapse) {
  change_form((edit it) => it.change_terms(id, (edit terms) => terms.lapse = lapse))
}

pub fn split_equally(tier: Tier) { change_form((edit it) => it.split_equally(tier)) }

pub fn load_example() {
  change_form((edit it) => it = example_form())
  notices.drop_for_the_example()
}

// This is Undo or Redo.
pub fn step(direction: Direction) {
  @papers.read_again()
  restored = history.step_from(@form, direction) else return
  @papers.change(it => it.form = restored)
}

pub fn set_sample(amount: Sample) { @papers.change(it => it.sample = amount) }

pub fn cross_out_only(dead: [PersonId]) { @crossed_out = dead }

pub fn set_signer(signer: Signer) { @papers.change(it => it.signer = signer) }

pub fn sign(accepted: [Gap]) {
  designation = @draft else return
  today = locale.local_date(Clock.now()) else panic("the browser knows its own time zone")
  kept = signature.sign(designation, accepted, today).copy_to_keep(@form)
  @papers.change(it => it.set_signed(kept))
}

pub fn remove_signature() { @papers.change(it => it.set_signed(none)) }

// The slot sets aside any text that it couldn't read in full, which has names in it too.
pub fn erase() {
  for suffix in ["", ".unread", ".replaced"] {
    _ = Storage.set(:local, "{storage_key}{suffix}", none)
  }

  // It also holds on to whatever it couldn't save. This has to come after the removal, or a slot
  // that can't save goes on believing that the old text is stored.
  @papers.set(Papers {})
  @crossed_out = []
  history.forget()
}

fn change_form<R: Owned>(change: pure fn(edit Form) -> R, typed_in: TextField? = none) -> R {
  @papers.read_again()
  before = copy @form
  answer = @papers.change(it => change(edit it.form))
  if @form != before { history.record_change(before, typed_in) }
  answer
}
