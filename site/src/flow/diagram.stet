// The picture of a payment, in which people are crossed out and the money moves.
import icons { Icon }
import ../rules/money { Money, dollars, percent_text }
import ../rules/payout { Payout, pay_out }
import ../rules/plan { PersonId, Plan }
import ../rules/statement { Row, Statement }
import ../tints { tint }
import ./ribbons { Layout, lay_out }

pub view Diagram(plan: Plan, statement: Statement, on.toggle: PersonId) {
  live layout = lay_out(statement.payout, statement.rows.map(row => row.member))
  live with_all_living = pay_out(plan, statement.payout.sample, [])

  <div class="diagram">
    <div class="streams">
      <Sources plan={plan} payout={statement.payout} layout={@layout}/>
      <Ribbons layout={@layout} unassigned_row={statement.rows.size}/>
      <ul class="recipients" aria-label="Who receives what">
        for row in statement.rows key row.member.id {
          <Recipient
            row={row}
            usual_amount={@with_all_living.paid_to(row.member.id)}
            on.toggle={on.toggle(row.member.id)}
          />
        }
        <Unassigned amount={statement.unassigned}/>
      </ul>
    </div>
    if statement.payout.has_excess() {
      <small class="key">"A ribbon with dashed edges is an excess over a share's limit."</small>
    }
    <p class="tally">
      <span class="figure">"{dollars(statement.paid)} paid"</span>
      " + "
      <span class="figure" class.stranded={statement.unassigned > 0}>
        "{dollars(statement.unassigned)} unassigned"
      </span>
      " = "
      <strong class="figure">{dollars(statement.paid + statement.unassigned)}</strong>
    </p>
  </div>
}

view Sources(plan: Plan, payout: Payout, layout: Layout) {
  <ul class="sources" aria-label="Shares">
    for at, share in plan.shares key at {
      <li class="tint-{tint(at)}" style.flex-grow={layout.sources[at].slot}>
        <strong>"{percent_text(share.percent)} · {share.beneficiary.name}"</strong>
        <small class="figure">{dollars(payout.worth(at))}</small>
        if payout.excesses[at].amount > 0 {
          <small class="figure">"excess {dollars(payout.excesses[at].amount)}"</small>
        }
      </li>
    }
  </ul>
}

view Ribbons(layout: Layout, unassigned_row: Int) {
  <div class="ribbons">
    <svg viewBox="0 0 100 {layout.height}" preserveAspectRatio="none" aria-hidden="true">
      for ribbon in layout.ribbons key (ribbon.share, ribbon.is_excess, ribbon.row) {
        <g
          class="ribbon tint-{tint(ribbon.share)}"
          class.flowing={not ribbon.is_empty()}
          class.excess={ribbon.is_excess}
          class.lost={ribbon.row == unassigned_row}
        >
          <path class="band" d={ribbon.outline()}/>
          <path class="coins" d={ribbon.middle_line()}/>
        </g>
      }
      for at, source in layout.sources key at {
        <path class="bar tint-{tint(at)}" d="M0 {source.bar.top} v{source.bar.size}"/>
      }
    </svg>
  </div>
}

view Recipient(row: Row, usual_amount: Money, on.toggle) {
  live roles = row.member.roles.join(", ")

  (member, amount, is_dead) = (row.member, row.amount, row.is_dead)

  <li>
    <label class="recipient" class.dead={is_dead} class.paid={amount > 0} title={@roles}>
      <input
        type="checkbox"
        aria-label="Cross out {member.name}"
        checked={is_dead}
        on.change={on.toggle()}
      />
      <span class="cross" style.margin-left="{min(member.generation, 3) * 14}px">
        <Icon name={icons.x}/>
      </span>
      <span class="who">
        <strong class="name">{member.name}</strong>
        <small class="roles">{@roles}</small>
      </span>
      <span class="sum figure">
        <strong class="amount">{dollars(amount)}</strong>
        if is_dead {
          <small class="stranded">"died first"</small>
        } else if amount > usual_amount and usual_amount > 0 {
          <small class="gain">"+{dollars(amount - usual_amount)}"</small>
        }
      </span>
    </label>
  </li>
}

view Unassigned(amount: Money) {
  <li>
    <div class="recipient unassigned" class.stranded={amount > 0}>
      <span class="cross"><Icon name={icons.triangle_alert}/></span>
      <span class="who">
        <strong class="name">"Unassigned"</strong><small>"no recipient"</small>
      </span>
      <span class="sum figure"><strong class="amount">{dollars(amount)}</strong></span>
    </div>
  </li>
}
