// When the notice of a changed name comes and goes. Each tab has its own, and none is saved.
import ../rules/form { Form, TextField }
import ../rules/old_names { OldName, shared_name }

// The names that rows shared with others when someone began typing in them.
pub var old_names = List<OldName>()

// Each has a notice for as long as its row has left it, and another row still has it.
pub fn due_on(form: Form) -> List<OldName> { @old_names.filter(it => it.is_left_behind(form)) }

// Every step for Undo begins here, and this returns the old names that undoing it brings back.
pub fn begin_step(before: Form, typed_in: TextField?) -> List<OldName> {
  // Any step drops the names whose notices have gone, so that a later edit can't revive them.
  kept = due_on(before)
  @old_names = kept

  // A run of typing is one step, so the names that a row passes through on the way don't count.
  if typed_in is some(:name(row)) and shared_name(before, row) is some(old_name) {
    @old_names.push(old_name)
  }

  kept
}

// Undo and Redo bring a form back with the notices that it had.
pub fn bring_back(earlier: [OldName]) { @old_names = earlier }

// The example has other people in the same rows, so it takes over no notice.
pub fn drop_for_the_example() { @old_names = [] }
