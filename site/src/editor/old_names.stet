// Says, beside a row, that an edit has taken it from a name that other rows still have.
import ../desk
import ../rules/form { EntryId }

pub view OldNames(row: EntryId) {
  live left = desk.names_left_behind.filter(old_name => old_name.row == row)

  if not @left.is_empty() {
    <div class="old-name alert warning screen-only" role="status">
      for old_name in @left key old_name.name { <p>{old_name.notice(desk.form)}</p> }
    </div>
  }
}
