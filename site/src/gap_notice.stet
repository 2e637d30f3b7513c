// Points out a gap, in the same words on every screen. Review may add a caveat about its sample.
import icons { Icon }
import ./desk
import ./rules/family { id_for }
import ./rules/gap_words { gap_warning, remedy_for, remedy_label }
import ./rules/gaps { Gap }

pub view GapNotice(gap: Gap, caveat: Text? = none, children: view()) {
  plan = desk.plan else return

  <div class="gap">
    <Icon name={icons.triangle_alert}/>
    <div>
      <p>{gap_warning(plan, gap)}</p>
      if caveat is some(words) { <span class="caveat">{words}</span> }
      <span class="remedy">
        <a href="/name#contingents">
          if plan.contingents.is_empty() {
            "A contingent beneficiary"
          } else {
            "Another contingent beneficiary"
          }
        </a>
        " would close this gap."
      </span>
      children()
    </div>
  </div>
}

pub view FixLink(gap: Gap) {
  entry = desk.form.cards(:beneficiary)
      .first_where(it => id_for(it.name) == gap.share.beneficiary.id)
    else return

  <a href="/name#card-{entry.id}" aria-label={remedy_label(gap)}>{remedy_for(gap.stranded)}</a>
}
