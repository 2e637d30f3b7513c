// The picture of a payment, in which people are crossed out and the money moves.
import icons { Icon }
import ../rules/money { Money, dollars, percent_text }
import ../rules/payout { Payout, pay_out }
import ../rules/plan { PersonId, Plan }
import ../rules/roster { Member, roster }
import ../tints { tint }
import ./ribbons { Layout, lay_out }

pub view Diagram(plan: Plan, payout: Payout, on.toggle: PersonId) {
  live members = roster(plan)
  live layout = lay_out(payout, @members)
  live with_all_living = pay_out(plan, payout.sample, [])
  live paid = @members.sum(member => payout.paid_to(member.id))

  <div class="diagram">
    <div class="streams">
      <Sources plan={plan} payout={payout} layout={@layout}/>
      <Ribbons layout={@layout} unassigned_row={@members.size}/>
      <ul class="recipients" aria-label="Who receives what">
        for member in @members {
          <Recipient
            member={member}
            amount={payout.paid_to(member.id)}
            usual_amount={@with_all_living.paid_to(member.id)}
            is_dead={payout.dead.has(member.id)}
            on.toggle={on.toggle(member.id)}
          />
        }
        <Unassigned amount={payout.unassigned()}/>
      </ul>
    </div>
    <p class="tally">
      <span class="figure">"{dollars(@paid)} paid"</span>
      " + "
      <span class="figure" class.stranded={payout.unassigned() > 0}>
        "{dollars(payout.unassigned())} unassigned"
      </span>
      " = "
      <strong class="figure">{dollars(@paid + payout.unassigned())}</strong>
    </p>
  </div>
}

view Sources(plan: Plan, payout: Payout, layout: Layout) {
  <ul class="sources" aria-label="Shares">
    for at, share in plan.shares key at {
      <li class="tint-{tint(at)}" style.flex-grow={layout.sources[at].slot}>
        <strong>"{percent_text(share.percent)} · {share.beneficiary.name}"</strong>
        <small class="figure">{dollars(payout.outcomes[at].amount)}</small>
      </li>
    }
  </ul>
}

view Ribbons(layout: Layout, unassigned_row: Int) {
  <div class="ribbons">
    <svg viewBox="0 0 100 {layout.height}" preserveAspectRatio="none" aria-hidden="true">
      for ribbon in layout.ribbons key (ribbon.share, ribbon.row) {
        <g
          class="ribbon tint-{tint(ribbon.share)}"
          class.flowing={not ribbon.is_empty()}
          class.lost={ribbon.row == unassigned_row}
        >
          <path class="band" d={ribbon.outline()}/>
          <path class="coins" d={ribbon.middle_line()}/>
        </g>
      }
      for at, source in layout.sources key at {
        <path class="bar tint-{tint(at)}" d="M0 {source.bar.top} v{source.bar.size}"/>
      }
    </svg>
  </div>
}

view Recipient(member: Member, amount: Money, usual_amount: Money, is_dead: Bool, on.toggle) {
  live roles = member.roles.join(", ")

  <li>
    <label class="recipient" class.dead={is_dead} class.paid={amount > 0}>
      <input
        type="checkbox"
        aria-label="Cross out {member.name}"
        checked={is_dead}
        on.change={on.toggle()}
      />
      <span class="cross" style.margin-left="{min(member.generation, 3) * 14}px">
        <Icon name={icons.x}/>
      </span>
      <span class="who" title="{member.name}: {@roles}">
        <strong class="name">{member.name}</strong>
        <small class="roles">{@roles}</small>
      </span>
      <span class="sum figure">
        <strong class="amount">{dollars(amount)}</strong>
        if is_dead {
          <small class="stranded">"died first"</small>
        } else if amount > usual_amount and usual_amount > 0 {
          <small class="gain">"+{dollars(amount - usual_amount)}"</small>
        }
      </span>
    </label>
  </li>
}

view Unassigned(amount: Money) {
  <li>
    <div class="recipient unassigned" class.stranded={amount > 0}>
      <span class="cross"><Icon name={icons.triangle_alert}/></span>
      <span class="who">
        <strong class="name">"Unassigned"</strong><small>"no recipient"</small>
      </span>
      <span class="sum figure"><strong class="amount">{dollars(amount)}</strong></span>
    </div>
  </li>
}
