// The words that tell of a gap, on every screen and on the paper.
import ./gaps { Gap, Stranded }
import ./money { dollars, percent_text }
import ./payout { Payout }
import ./plan { Plan, Share }
import ./prose { series }
import ./reasons { why_excess_is_stranded, why_share_is_stranded }

// What would be stranded, as in "Ann's share" or "Ann's excess".
pub fn gap_title(gap: Gap) -> Text { "{owner(gap)} {gap.stranded.name}" }

pub fn gap_warning(plan: Plan, gap: Gap) -> Text {
  share = gap.share
  up_to = if share.limit is some(limit) { ", up to {dollars(limit)}," } else { "" }
  (stranded, why) = match gap.stranded {
    :share =>
      ("{percent_text(share.percent)} of the payment{up_to}", why_share_is_stranded(plan, share))
    :excess => ("any excess over {limit_text(share)}", why_excess_is_stranded(plan))
  }

  "If {gap.death_of.name} dies first, {stranded} has no recipient, because {why}."
}

// A gap that strands nothing at this sample would look like a false alarm. Any payout of the sample
// will do, since what a share and its excess are worth doesn't depend on who has died.
pub fn sample_caveat(plan: Plan, gap: Gap, payout: Payout) -> Text? {
  at = plan.shares.find_where(share => share.beneficiary.id == gap.share.beneficiary.id)
    else panic("the gap is in this plan")
  gives = "This sample gives {owner(gap)} share"
  match gap.stranded {
    :excess if payout.excesses[at].amount == 0 =>
      "{gives} no excess, but a larger payment could, and could leave money unassigned."
    :share if payout.net_shares[at].amount == 0 =>
      "{gives} less than a cent, but a larger payment could leave money unassigned."
    else => none
  }
}

// One sentence for all the gaps in shares, and one for all those in excesses.
pub fn gap_summaries(gaps: [Gap]) -> List<Text> {
  Stranded.all.filter_map(stranded => {
    owners = gaps.filter(gap => gap.stranded == stranded).map(owner)
    if owners.is_empty() { return none }
    "One death could leave {series(owners, last_link: "or")} {stranded.name} without a recipient."
  })
}

// A child or a backup wouldn't take an excess.
pub table remedy_for(stranded: Stranded) -> Str {
  :share  => "Name someone"
  :excess => "Go to the limit"
}

// Each gap has the same controls, and these labels tell them apart.
pub fn remedy_label(gap: Gap) -> Text { "{remedy_for(gap.stranded)} for {owner(gap)} share" }

pub fn show_me_label(gap: Gap) -> Text {
  match gap.stranded {
    :share => "Show me {owner(gap)} gap"
    :excess => "Show me the gap in {gap_title(gap)}"
  }
}

pub fn accept_label(gap: Gap) -> Text { "I accept this gap in {gap_title(gap)}" }

fn owner(gap: Gap) -> Text { "{gap.share.beneficiary.name}'s" }

fn limit_text(share: Share) -> Text {
  limit = share.limit else panic("only a share with a limit has an excess")
  "{share.beneficiary.name}'s limit of {dollars(limit)}"
}
