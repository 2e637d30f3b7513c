// The sentences that go with the diagram.
import ../rules/consequences { explain }
import ../rules/payout { Payout }
import ../rules/plan { Plan }

pub view Story(plan: Plan, payout: Payout) {
  live sentences = explain(plan, payout)

  <div class="story stack" role="status">
    if payout.dead.is_empty() and payout.has_excess() {
      <p>"Everyone is living, so each beneficiary receives their own share, up to any limit."</p>
    } else if payout.dead.is_empty() {
      <p>"Everyone is living, so each beneficiary receives their own share."</p>
    } else if payout.net_shares.all(outcome => outcome.route == :kept) {
      <p>"Nothing moves, since every beneficiary is still living."</p>
    }
    for sentence in @sentences { <p>{sentence}</p> }
  </div>
}
