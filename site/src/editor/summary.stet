// The column beside the form, with the shares so far and what's left to do.
import icons { Icon }
import ../desk
import ../rules/form { Tier }
import ../rules/gap_words { gap_summaries }
import ../rules/money { percent_text }
import ../rules/titles { title_of }
import ../tints { card_tint }
import ./fields { focus_field }

pub view Summary() {
  <aside class="summary panel stack" aria-label="Summary">
    <Shares tier={:beneficiary}/>
    if desk.has_contingents { <Shares tier={:contingent}/> }
    if desk.problems.is_empty() { <Onward/> } else { <ToDo/> }
  </aside>
}

// The words after a tier's total, and on its button.
table tier_wording(tier: Tier) -> (Str, Str) {
  :beneficiary => ("given out", "Make the shares equal")
  :contingent  => ("among contingents", "Make the contingents equal")
}

view Shares(tier: Tier) {
  live cards = desk.form.cards(tier)
  live total = desk.form.total_percent(tier)

  (given_out, make_equal) = tier_wording(tier)

  <h2 class="total" class.danger={@total > 100}>"{percent_text(@total)} {given_out}"</h2>
  <div class="share-bar" aria-hidden="true">
    for at, entry in @cards {
      percent = entry.percent() else continue
      <span class="tint-{card_tint(tier, at)}" style.width="{F64(percent.units) / 100.0}%"></span>
    }
  </div>
  <ul class="legend">
    for at, entry in @cards {
      <li class="tint-{card_tint(tier, at)}">
        <span>"{title_of(desk.form, entry)} "</span>
        <span class="figure">{entry.percent().map(percent_text) else "–"}</span>
      </li>
    }
  </ul>
  if @cards.size > 1 {
    <button class="small" on.click={desk.split_equally(tier)}>{make_equal}</button>
  }
}

view Onward() {
  for at, summary in gap_summaries(desk.gaps) key at { <p class="danger">{summary}</p> }
  <a class="button primary" href="/review">
    "See who would receive what"<Icon name={icons.arrow_right}/>
  </a>
}

view ToDo() {
  <h3>"Still to do"</h3>
  <ul class="to-do">
    for at, problem in desk.problems key at {
      <li>
        if problem.field == :whole_form {
          {problem.message}
        } else {
          <button class="link" on.click={focus_field(problem.field)}>{problem.message}</button>
        }
      </li>
    }
  </ul>
}
