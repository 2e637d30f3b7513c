// A finished designation, and the way that each of its shares goes when people die.
import json { Json }
import ./money { Percent, Sample }

// Someone who is named in several places has the same id in each.
pub type PersonId = Text

pub data Person { id: PersonId, name: Text, children: List<Person> = [] }

// What the signer chose for a share whose beneficiary dies first.
pub type Lapse is Json = down | across | backups

pub type SharePercent = Percent where 0 < it <= 100

// The most that a share can be worth. Anything over that is its excess.
pub type Limit = Sample

pub data Share {
  beneficiary: Person,
  relationship: Text = "",
  percent: SharePercent,
  limit: Limit? = none,
  lapse: Lapse,
  backups: List<Person> = [],
}

// A contingent has no backups.
pub type ContingentLapse = Lapse where it != :backups

// Someone who takes part of any share that finds nobody else.
pub data Contingent {
  person: Person,
  relationship: Text = "",
  percent: SharePercent,
  lapse: ContingentLapse,
}

pub data Plan { shares: List<Share>, contingents: List<Contingent> = [] }
  where shares.sum(share => share.percent.units) == 100_00
    and shares.any(share => share.limit is none)
    and (contingents.is_empty()
      or contingents.sum(contingent => contingent.percent.units) == 100_00)

// The way that a share or an excess actually goes, once it's known who has died.
pub type Route = kept | down | across | backups | contingents | nobody

// An excess has only three of those ways to go.
pub type ExcessRoute = Route where it is :across | :contingents | :nobody

// A person, and everyone who is descended from them.
pub spec fn line_of(person: Person) -> [PersonId] {
  [person.id] + person.children.flat_map(child => line_of(child))
}

pub spec fn has_living_line(person: Person, dead: [PersonId]) -> Bool {
  any id in line_of(person) { not dead.has(id) }
}

// Whether this person, or anyone descended from them, is living.
pub fn line_survives(person: Person, dead: [PersonId]) -> Bool {
  claim result == has_living_line(person, dead)

  not dead.has(person.id) or person.children.any(child => line_survives(child, dead))
}

// The children who count when a share passes down from this person.
pub fn surviving_lines(parent: Person, dead: [PersonId]) -> List<Person> {
  claim result == parent.children.filter(child => has_living_line(child, dead))

  parent.children.filter(child => line_survives(child, dead))
}

pub fn Plan.surviving_shares(self, dead: [PersonId]) -> List<Share> {
  @shares.filter(share => not dead.has(share.beneficiary.id))
}

// The beneficiaries of these shares divide any excess.
pub fn Plan.surviving_unlimited_shares(self, dead: [PersonId]) -> List<Share> {
  @shares.filter(share => share.limit is none and not dead.has(share.beneficiary.id))
}

pub fn Share.surviving_backups(self, dead: [PersonId]) -> List<Person> {
  @backups.filter(backup => not dead.has(backup.id))
}

// A contingent counts if they're living, or if their part can pass down to someone who is.
pub spec fn Contingent.counts(self, dead: [PersonId]) -> Bool {
  not dead.has(@person.id)
    or (@lapse == :down and any child in @person.children { has_living_line(child, dead) })
}

pub spec fn Plan.has_contingent_who_counts(self, dead: [PersonId]) -> Bool {
  any contingent in @contingents { contingent.counts(dead) }
}

pub fn Plan.counting_contingents(self, dead: [PersonId]) -> List<Contingent> {
  claim result == @contingents.filter(contingent => contingent.counts(dead))

  @contingents.filter(contingent => if contingent.lapse == :down {
    line_survives(contingent.person, dead)
  } else {
    not dead.has(contingent.person.id)
  })
}

// Whether this is a beneficiary or a contingent, a descendant of one, or a backup.
pub spec fn Plan.names(self, id: PersonId) -> Bool {
  (any contingent in @contingents { line_of(contingent.person).has(id) }) or any share in @shares {
    line_of(share.beneficiary).has(id) or any backup in share.backups { backup.id == id }
  }
}

// Whether someone is living to take this share in a certain way, if its beneficiary has died.
pub spec fn Plan.can_pass(self, share: Share, way: Lapse, dead: [PersonId]) -> Bool {
  match way {
    :down => any child in share.beneficiary.children { has_living_line(child, dead) }
    :across => any other in @shares { not dead.has(other.beneficiary.id) }
    :backups => any backup in share.backups { not dead.has(backup.id) }
  }
}

// A lapsed share goes where the signer chose, or to its backups if nobody is living there.
// The contingents come last.
pub fn Plan.route(self, share: Share, dead: [PersonId]) -> Route {
  spec has_lapsed = dead.has(share.beneficiary.id)
  spec passes_as_chosen = has_lapsed and @can_pass(share, share.lapse, dead)
  claim (result == :kept) == not has_lapsed
  claim (result == :down) == (passes_as_chosen and share.lapse == :down)
  claim (result == :across) == (passes_as_chosen and share.lapse == :across)

  spec finds_nobody = has_lapsed and not passes_as_chosen and not @can_pass(share, :backups, dead)
  claim (result == :contingents) == (finds_nobody and @has_contingent_who_counts(dead))
  claim (result == :nobody) == (finds_nobody and not @has_contingent_who_counts(dead))

  if not dead.has(share.beneficiary.id) { return :kept }
  match share.lapse {
    :down if not surviving_lines(share.beneficiary, dead).is_empty() => :down
    :across if not @surviving_shares(dead).is_empty() => :across
    _ if not share.surviving_backups(dead).is_empty() => :backups
    _ if not @counting_contingents(dead).is_empty() => :contingents
    else => :nobody
  }
}

pub spec fn Plan.can_pass_excess(self, dead: [PersonId]) -> Bool {
  any share in @shares { share.limit is none and not dead.has(share.beneficiary.id) }
}

// An excess passes across to the beneficiaries who have no limit. It can't return to its share, so
// if they've all died, only the contingents are left.
pub fn Plan.excess_route(self, dead: [PersonId]) -> ExcessRoute {
  claim (result == :across) == @can_pass_excess(dead)
  claim if not @can_pass_excess(dead) {
    result == if @has_contingent_who_counts(dead) { :contingents } else { :nobody }
  }

  if not @surviving_unlimited_shares(dead).is_empty() { return :across }
  if @counting_contingents(dead).is_empty() { :nobody } else { :contingents }
}

// Crosses someone out, or brings them back if they're crossed out already.
pub fn toggled(dead: [PersonId], id: PersonId) -> List<PersonId> {
  claim every other: PersonId { result.has(other) == (dead.has(other) != (other == id)) }

  if dead.has(id) { dead.filter(other => other != id) } else { dead + [id] }
}
