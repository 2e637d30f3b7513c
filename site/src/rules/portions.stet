// Says who is due what fraction of a share. This is the rule that payout.stet is proved to follow,
// so it deals in no money and calls none of that file's helpers.
import ./plan { Contingent, Person, PersonId, Plan, Share, has_living_line }

// Someone is due `weight` parts in `whole`.
pub spec data Portion { to: Person, weight: Int, whole: Int }

// This is empty if the share has no recipient.
pub spec fn portions_of(plan: Plan, share: Share, dead: [PersonId]) -> [Portion] {
  if not dead.has(share.beneficiary.id) {
    return [Portion { to: share.beneficiary, weight: 1, whole: 1 }]
  }

  match share.lapse {
    :down if plan.can_pass(share, :down, dead) => portions_down(share.beneficiary, dead)
    :across if plan.can_pass(share, :across, dead) => portions_across(plan, dead)
    _ if plan.can_pass(share, :backups, dead) => portions_for_backups(share, dead)
    else => portions_for_contingents(plan, dead)
  }
}

// The living beneficiaries who have no limit divide an excess by their percentages.
pub spec fn portions_of_excess(plan: Plan, dead: [PersonId]) -> [Portion] {
  if not plan.can_pass_excess(dead) { return portions_for_contingents(plan, dead) }
  living = plan.shares.filter(share => share.limit is none and not dead.has(share.beneficiary.id))
  whole = living.sum(share => share.percent.units)
  living.map(share => Portion { to: share.beneficiary, weight: share.percent.units, whole })
}

// Each child whose line survives counts for an equal part, which passes down in the same way.
pub spec fn portions_down(person: Person, dead: [PersonId]) -> [Portion] {
  claim every portion in result { portion.weight == 1 }

  if not dead.has(person.id) { return [Portion { to: person, weight: 1, whole: 1 }] }
  branches = person.children.count(child => has_living_line(child, dead))
  person.children.flat_map(child => divided_by(portions_down(child, dead), branches))
}

pub spec fn divided_by(portions: [Portion], branches: Int) -> [Portion] {
  portions.map(portion => Portion { ..portion, whole: portion.whole * branches })
}

pub spec fn portions_across(plan: Plan, dead: [PersonId]) -> [Portion] {
  living = plan.shares.filter(share => not dead.has(share.beneficiary.id))
  whole = living.sum(share => share.percent.units)
  living.map(share => Portion { to: share.beneficiary, weight: share.percent.units, whole })
}

pub spec fn portions_for_backups(share: Share, dead: [PersonId]) -> [Portion] {
  living = share.backups.filter(backup => not dead.has(backup.id))
  living.map(backup => Portion { to: backup, weight: 1, whole: living.size })
}

// Those who count divide a share by their percentages, and a dead one's part passes down.
pub spec fn portions_for_contingents(plan: Plan, dead: [PersonId]) -> [Portion] {
  counting = plan.contingents.filter(contingent => contingent.counts(dead))
  portions_among(counting, counting.sum(contingent => contingent.percent.units), dead)
}

pub spec fn portions_among(contingents: [Contingent], whole: Int, dead: [PersonId]) -> [Portion] {
  contingents.flat_map(it => scaled_by(portions_down(it.person, dead), it.percent.units, whole))
}

// A portion that passes down is always one part in its whole.
pub spec fn scaled_by(down: [Portion], weight: Int, whole: Int) -> [Portion] {
  down.map(portion => Portion { to: portion.to, weight, whole: portion.whole * whole })
}
