// The steps that Undo and Redo go through. Each tab has its own, and none is saved.
import extra/undo { History }
import ../rules/form { Form, TextField }
import ../rules/old_names { OldName }
import ./notices

pub type Direction = back | forward

data Version { form: Form, old_names: List<OldName> }

var versions = History<Version>.new()
var last_typed_in: TextField? = none

pub live can_undo = @versions.can_undo()
pub live can_redo = @versions.can_redo()

// A run of typing in one field is a single step.
pub fn record_change(before: Form, typed_in: TextField?) {
  if typed_in is none or typed_in != @last_typed_in {
    old_names = notices.begin_step(before, typed_in)
    @versions.record(Version { form: before, old_names })
  }

  @last_typed_in = typed_in
}

pub fn end_run_of_typing() { @last_typed_in = none }

// Returns the form that's one step from this one, if there is one.
pub fn step_from(form: Form, direction: Direction) -> Form? {
  var version = Version { form, old_names: notices.old_names }
  has_moved = match direction {
    :back => @versions.undo(edit version)
    :forward => @versions.redo(edit version)
  }

  if not has_moved { return none }
  notices.bring_back(version.old_names)
  end_run_of_typing()
  version.form
}

pub fn forget() {
  @versions.clear()
  end_run_of_typing()
}
