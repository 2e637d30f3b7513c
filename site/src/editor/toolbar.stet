// The buttons that act on the whole form.
import icons { Icon }
import router
import widgets/dialog
import ../desk
import ../desk/history
import ../rules/example { example_form }

pub view Toolbar() {
  <div class="toolbar row">
    <button class="ghost small" disabled={not history.can_undo} on.click={desk.step(:back)}>
      <Icon name={icons.undo_2}/>"Undo"
    </button>
    <button class="ghost small" disabled={not history.can_redo} on.click={desk.step(:forward)}>
      <Icon name={icons.redo_2}/>"Redo"
    </button>
    <button class="ghost small end" on.click={ask_to_erase()}>
      <Icon name={icons.eraser}/>"Erase the form"
    </button>
  </div>
}

action ask_to_erase() {
  skip if running

  detail = "Everything that you've entered is removed from this browser. This can't be undone."
  if await dialog.confirm(
    "Erase the whole form?",
    detail: detail,
    accept: "Erase",
    is_destructive: true,
  ) {
    desk.erase()
  }
}

pub action open_example() {
  skip if running

  has_own_work = not desk.form.entries.is_empty() and desk.form != example_form()
  if has_own_work
      and not await dialog.confirm("Replace your form with the example?", accept: "Replace") {
    return
  }

  desk.load_example()
  router.push("/name")
}
