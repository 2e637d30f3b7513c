// Points out a gap, in the same words on every screen.
import icons { Icon }
import ./rules/consequences { gap_warning }
import ./desk
import ./rules/family { id_for }
import ./rules/plan { Share }

pub view GapNotice(gap: Share, children: view()) {
  plan = desk.plan else return

  <div class="gap">
    <Icon name={icons.triangle_alert}/>
    <div>
      <p>{gap_warning(plan, gap)}</p>
      <span class="remedy">
        <a href="/name#contingents">
          if plan.contingents.is_empty() {
            "A contingent beneficiary"
          } else {
            "Another contingent beneficiary"
          }
        </a>
        " would close this gap."
      </span>
      children()
    </div>
  </div>
}

pub view FixLink(gap: Share) {
  entry = desk.form.cards(:beneficiary).first_where(it => id_for(it.name) == gap.beneficiary.id)
    else return

  <a href="/name#card-{entry.id}" aria-label="Name someone for {gap.beneficiary.name}'s share">
    "Name someone"
  </a>
}
