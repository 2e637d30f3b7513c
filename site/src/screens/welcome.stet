// The first screen, which shows the idea on the example family.
import icons { Icon }
import ../desk
import ../editor/toolbar
import ../flow/diagram { Diagram }
import ../flow/story { Story }
import ../rules/example { example_form }
import ../rules/plan { PersonId, toggled }
import ../rules/planning { plan_from }
import ../rules/statement { Statement }

pub view Welcome() {
  var dead = List<PersonId>()
  live plan = plan_from(example_form()) else panic("the example is complete")
  live statement = Statement(@plan, 500_000, @dead)

  <div class="welcome">
    <div class="pitch">
      <h1>"What if someone you name dies before you?"</h1>
      <p>
        "Their share of your life insurance could pass down to their children, pass across to the "
        "others, or be left to nobody. This form lets you see which, before you sign it."
      </p>
      <div class="row">
        <a class="button primary" href="/name">
          if desk.form.entries.is_empty() { "Start your form" } else { "Continue your form" }
          <Icon name={icons.arrow_right}/>
        </a>
        <button on.click={toolbar.open_example()}>"Open the example"</button>
      </div>
      <ol class="outline">
        <li><strong>"Name"</strong>" people, their children, their shares and their backups."</li>
        <li>
          <strong>"Review"</strong>
          " what any deaths would do. The form tries each single one for you."
        </li>
        <li><strong>"Sign"</strong>" and print it, with the consequences in plain sentences."</li>
      </ol>
      <small class="muted">"What you enter stays in this browser. This isn't legal advice."</small>
    </div>
    <section class="panel stack" aria-label="An example">
      <hgroup>
        <h2>"Try it: cross someone out"</h2>
        <p>"A made-up family, and a $500,000 policy. Start with Maya, Daniel or Ruth."</p>
      </hgroup>
      <Diagram plan={@plan} statement={@statement} on.toggle={@dead = toggled(@dead, value)}/>
      <Story plan={@plan} payout={@statement.payout}/>
    </section>
  </div>
}
