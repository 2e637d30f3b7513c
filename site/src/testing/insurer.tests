// Pays a claim as an insurer would, from the printed clauses alone. It never sees the plan.
import ../rules/money { Money }
import ./instructions {
  ExcessClause, Gift, Instructions, LastResorts, Section, Sent, ShareClause, read_instructions,
}

pub const estate = "the estate"

pub type Insurer { paper: Instructions }

// A fraction of the whole payment.
data Part { to: Text, fraction: F64 }

pub fn Insurer.new(shares: Section, contingents: Section) -> Insurer {
  Insurer { paper: read_instructions(shares, contingents) }
}

// Whether the clauses give someone this amount. A part is rounded twice, as a share and then as a
// portion of that, and by less than a cent each time.
pub fn Insurer.would_pay(self, name: Str, amount: Money, sample: Money, dead: [Text]) -> Bool {
  parts = @paper.shares
    .flat_map(share => @pay_within_limit(share, sample, dead))
    .filter(part => part.to == name)
  exact = parts.sum(part => part.fraction) * F64(sample.units)
  (F64(amount.units) - exact).abs() <= F64(2 * parts.size)
}

// The beneficiaries whose shares would go to the estate.
pub fn Insurer.stranded(self, dead: [Text]) -> List<Text> {
  @paper.shares
    .filter(share => @pay_share(share, 1.0, dead).any(part => part.to == estate))
    .map(share => share.gift.to)
}

// Each death that would send an excess to the estate, with the beneficiary whose excess it is.
pub fn Insurer.stranded_excesses(self, people: [Text]) -> List<(Text, Text)> {
  people.flat_map(
    dead => @paper.excesses
      .filter(excess => @pay_excess(excess, 1.0, [dead]).any(part => part.to == estate))
      .map(excess => (dead, excess.beneficiary))
  )
}

fn Insurer.pay_within_limit(self, share: ShareClause, sample: Money, dead: [Text]) -> List<Part> {
  worth = share.gift.fraction
  excess = @excess_of(share.gift.to) else return @pay_share(share, worth, dead)
  most = F64(excess.limit.units) / F64(sample.units)
  if worth <= most { return @pay_share(share, worth, dead) }
  @pay_share(share, most, dead) + @pay_excess(excess, worth - most, dead)
}

fn Insurer.excess_of(self, beneficiary: Text) -> ExcessClause? {
  @paper.excesses.first_where(excess => excess.beneficiary == beneficiary)
}

fn Insurer.pay_share(self, share: ShareClause, fraction: F64, dead: [Text]) -> List<Part> {
  gift = share.gift
  if reaches_someone(gift, gift.to, dead) { return passed_down(gift, gift.to, fraction, dead) }
  if among_living(@percentages_of(share.across), fraction, dead) is some(parts) { return parts }
  equally = share.backups.map(name => Part { to: name, fraction: 1.0 })
  if among_living(equally, fraction, dead) is some(parts) { return parts }
  @pay_stray(@paper.stray_share, gift.to, share.has_contingents, fraction, dead)
}

fn Insurer.pay_excess(self, excess: ExcessClause, fraction: F64, dead: [Text]) -> List<Part> {
  if among_living(@percentages_of(excess.takers), fraction, dead) is some(parts) { return parts }
  @pay_stray(@paper.stray_excess, excess.beneficiary, excess.has_contingents, fraction, dead)
}

// Money goes to the contingents only if its own clause and the general sentences both say so.
fn Insurer.pay_stray(
  self,
  resorts: LastResorts,
  beneficiary: Text,
  has_contingents: Bool,
  fraction: F64,
  dead: [Text],
) -> List<Part> {
  counted = @paper.contingents.filter(gift => reaches_someone(gift, gift.to, dead))
  if counted.is_empty() {
    if @is_sent(resorts.to_estate, beneficiary, dead) { return [Part { to: estate, fraction }] }
  } else if has_contingents and @is_sent(resorts.to_contingents, beneficiary, dead) {
    scale = fraction / counted.sum(gift => gift.fraction)
    return counted.flat_map(gift => passed_down(gift, gift.to, gift.fraction * scale, dead))
  }

  panic("the paper sends money from {beneficiary}'s share nowhere: {dead.join("; ")} died")
}

fn Insurer.is_sent(self, sent: Sent, beneficiary: Text, dead: [Text]) -> Bool {
  match sent {
    :not_at_all => false
    :at_once => true
    :if_all_named_have_died => @named_under(beneficiary).all(name => dead.has(name))
    :if_all_unlimited_have_died => @unlimited().all(name => dead.has(name))
  }
}

// A share's clause includes the paragraph on its excess.
fn Insurer.named_under(self, beneficiary: Text) -> List<Text> {
  @paper.shares.filter(share => share.gift.to == beneficiary).flat_map(share => share.named)
    + (@excess_of(beneficiary)?.named else [])
}

fn Insurer.unlimited(self) -> List<Text> {
  @paper.shares.map(share => share.gift.to).filter(name => @excess_of(name) is none)
}

fn Insurer.percentages_of(self, beneficiaries: [Text]) -> List<Part> {
  @paper.shares
    .filter(share => beneficiaries.has(share.gift.to))
    .map(share => Part { to: share.gift.to, fraction: share.gift.fraction })
}

// Divides a fraction in proportion to the weights. This is none if all of them have died.
fn among_living(weights: [Part], fraction: F64, dead: [Text]) -> List<Part>? {
  living = weights.filter(part => not dead.has(part.to))
  if living.is_empty() { return none }
  whole = living.sum(part => part.fraction)
  living.map(part => Part { to: part.to, fraction: fraction * part.fraction / whole })
}

fn passed_down(gift: Gift, name: Text, fraction: F64, dead: [Text]) -> List<Part> {
  if not dead.has(name) { return [Part { to: name, fraction }] }
  counted = (gift.children.get(name) else []).filter(
    child => not gift.skips_dead_lines or reaches_someone(gift, child, dead)
  )
  if counted.is_empty() { return [Part { to: estate, fraction }] }
  counted.flat_map(child => passed_down(gift, child, fraction / F64(counted.size), dead))
}

fn reaches_someone(gift: Gift, name: Text, dead: [Text]) -> Bool {
  passed_down(gift, name, 1.0, dead).any(part => part.to != estate)
}
