// Why money finds nobody. A scenario's sentence and a gap's warning give the same reasons.
import ./plan { Plan, Share }
import ./prose { series }

pub fn why_contingents_take_share(share: Share) -> Text { series(dead_ends(share)) }

pub const why_contingents_take_excess = "no beneficiary without a limit is living"

pub fn why_share_is_stranded(plan: Plan, share: Share) -> Text {
  with_contingents(plan, dead_ends(share))
}

pub fn why_excess_is_stranded(plan: Plan) -> Text {
  with_contingents(plan, [why_contingents_take_excess])
}

// Why neither the choice nor the backups took a share.
fn dead_ends(share: Share) -> List<Text> {
  backup = if share.backups.is_empty() { "no backup is named" } else { "no backup is living" }
  match share.lapse {
    :down if share.beneficiary.children.is_empty() => ["no children are listed", backup]
    :down => ["no listed descendant is living", backup]
    :across => ["no other beneficiary is living", backup]
    :backups => [backup]
  }
}

fn with_contingents(plan: Plan, take reasons: List<Text>) -> Text {
  if not plan.contingents.is_empty() {
    reasons.push("no contingent is living or has anyone to take their place")
  }

  series(reasons)
}
