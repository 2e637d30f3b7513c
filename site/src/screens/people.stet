// Step 1, where people are named and given their shares.
import icons { Icon }
import ../desk
import ../desk/history
import ../editor/card { Card }
import ../editor/fields { focus_field }
import ../editor/summary { Summary }
import ../editor/toolbar { Toolbar }

pub view People() {
  live beneficiaries = desk.form.cards(:beneficiary)

  <div class="screen">
    <hgroup>
      <h1>"Name your beneficiaries"</h1>
      <p>
        "Use full names. A row is one person, so give everyone their own, and don't write a group "
        "such as “my children”. If a name appears in two places, the form takes it to be one person."
      </p>
    </hgroup>
    if desk.is_unreadable {
      <p class="alert warning">
        "The form that was saved in this browser can't be read, so this one is blank."
      </p>
    } else if desk.signed is not none {
      <p class="alert">
        "You've signed this form. If you change it, you'll need to sign it again."
      </p>
    }
    <div class="with-aside">
      <div class="stack" tabindex="-1" on.focusin={history.end_run_of_typing()}>
        <Toolbar/>
        if @beneficiaries.is_empty() {
          <p class="empty panel">"Nobody is named yet. Who should receive the payment?"</p>
        }
        for entry in @beneficiaries { <Card entry={entry}/> }
        <div class="row">
          <button
            id="add-beneficiary"
            class.primary={@beneficiaries.is_empty()}
            on.click={focus_field(:name(desk.add_card(:beneficiary)))}
          >
            <Icon name={icons.user_plus}/>"Add a beneficiary"
          </button>
          if @beneficiaries.is_empty() {
            <button on.click={toolbar.open_example()}>"Fill it in with the example"</button>
          }
        </div>
        <Contingents/>
      </div>
      <Summary/>
    </div>
  </div>
}

view Contingents() {
  <section id="contingents" class="stack" tabindex="-1" aria-label="Contingent beneficiaries">
    <hgroup>
      <h2>"Contingent beneficiaries"</h2>
      <p>
        "These are optional. They divide any share whose beneficiary dies before you, if neither "
        "your choice for that share nor its backups find anyone living."
        if desk.form.entries.any(entry => entry.has_limit()) {
          " They also divide any excess, if no beneficiary without a limit is living."
        }
      </p>
    </hgroup>
    for entry in desk.form.cards(:contingent) { <Card entry={entry}/> }
    <div class="row">
      <button on.click={focus_field(:name(desk.add_card(:contingent)))}>
        <Icon name={icons.user_plus}/>"Add a contingent"
      </button>
    </div>
  </section>
}
