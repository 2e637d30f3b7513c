// Step 2, where people are crossed out to see who would receive what.
import icons { Icon }
import ../desk
import ../flow/diagram { Diagram }
import ../flow/story { Story }
import ../gap_notice { FixLink, GapNotice }
import ../rules/gap_words { sample_caveat, show_me_label }
import ../rules/money { dollars, largest_sample, money_digits, read_sample }
import ../rules/payout { Payout }
import ../rules/plan { PersonId, Plan, toggled }
import ../rules/roster { roster }
import ../rules/statement { Statement }
import ./death_table { DeathTable }
import ./unfinished { Unfinished }

fn show_death_of(id: PersonId) {
  desk.cross_out_only([id])
  Window.scroll_to("scenario")
}

pub view Review() {
  <div class="screen">
    <hgroup>
      <h1>"See who would receive what"</h1>
      <p>"Cross out anyone to suppose that they die before you. This doesn't change your form."</p>
    </hgroup>
    if desk.plan is some(plan) { <Scenario plan={plan}/> } else { <Unfinished/> }
  </div>
}

view Scenario(plan: Plan) {
  live dead = roster(plan).map(member => member.id).filter(id => desk.crossed_out.has(id))
  live statement = Statement(plan, desk.sample, @dead)

  <div class="with-aside" id="scenario">
    <section class="panel stack" aria-label="The sample payment">
      <div class="controls">
        <SampleField/>
        <button class="ghost small" disabled={@dead.is_empty()} on.click={desk.cross_out_only([])}>
          <Icon name={icons.rotate_ccw}/>"Bring everyone back"
        </button>
      </div>
      <Diagram
        plan={plan}
        statement={@statement}
        on.toggle={desk.cross_out_only(toggled(@dead, value))}
      />
    </section>
    <div class="stack">
      <section class="panel stack">
        <h2>"What happens"</h2>
        <Story plan={plan} payout={@statement.payout}/>
      </section>
      <Verdict plan={plan} payout={@statement.payout}/>
    </div>
  </div>
  <DeathTable plan={plan} sample={desk.sample} on.show={show_death_of(value)}/>
}

view SampleField() {
  var draft: Text? = none
  var before_typing = desk.sample
  live is_invalid = @draft is some(typed) and read_sample(typed) is none

  // The figures follow each key. If the entry goes wrong, as "12,50" does, its start isn't kept.
  fn take_entry(typed: Str) {
    if @draft is none { @before_typing = desk.sample }
    @draft = typed
    desk.set_sample(read_sample(typed) else @before_typing)
  }

  <label class="sample">
    "Sample payment"
    <span class="input">
      <span>"$"</span>
      <input
        aria-label="Sample payment"
        aria-invalid={@is_invalid}
        inputmode="decimal"
        autocomplete="off"
        value={@draft else money_digits(desk.sample)}
        on.input={take_entry(value)}
        on.blur={if not @is_invalid { @draft = none }}
      />
    </span>
  </label>
  if @is_invalid {
    <small class="mistake danger">
      "Enter an amount from $0.01 to {dollars(largest_sample)}. "
      "The figures are still for {dollars(desk.sample)}."
    </small>
  }
}

view Verdict(plan: Plan, payout: Payout) {
  <section class="verdict panel stack">
    if desk.gaps.is_empty() {
      <h2 class="success"><Icon name={icons.circle_check}/>" No gaps"</h2>
      <p>
        "Whichever one person dies first, every share has a recipient. Several deaths could still leave one without."
      </p>
    } else {
      <h2>"{desk.gaps.size.with_noun("gap", "gaps")} to look at"</h2>
    }
    for gap in desk.gaps key gap.id() {
      <GapNotice gap={gap} caveat={sample_caveat(plan, gap, payout)}>
        <div class="row">
          <button
            class="link"
            aria-label={show_me_label(gap)}
            on.click={show_death_of(gap.death_of.id)}
          >
            "Show me"
          </button>
          <FixLink gap={gap}/>
        </div>
      </GapNotice>
    }
    <a class="button primary" href="/sign">"Read it and sign"<Icon name={icons.arrow_right}/></a>
  </section>
}
