// Ties the form's problems to the fields where they can be put right.
import ../desk
import ../rules/form { Field }

pub fn field_id(field: Field) -> HtmlName {
  match field {
    :name(id) => "name-{id}"
    :percent(id) => "percent-{id}"
    :limit(id) => "limit-{id}"
    :lapse(id) => "lapse-{id}"
    :whole_form => "add-beneficiary"
    :relationship(_) => panic("a relationship never has a problem to lead to it")
  }
}

pub fn focus_field(field: Field) { Window.focus(field_id(field)) }

pub fn mistake_in(field: Field) -> Text? {
  desk.problems.first_where(problem => problem.field == field and not problem.is_blank)?.message
}

pub view Mistake(field: Field) {
  if mistake_in(field) is some(message) { <small class="mistake danger">{message}</small> }
}
