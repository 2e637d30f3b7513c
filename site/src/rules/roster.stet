// Lists everyone in a plan once, with children under their parents and the backups last.
import ./plan { Contingent, Person, PersonId, Plan, Share, line_of }

// `generation` is 0 for someone who isn't listed under a parent.
pub data Member { key id: PersonId, name: Text, generation: Int, roles: List<Text> }

spec fn is_keyed_by_id(members: Map<PersonId, Member>) -> Bool {
  every id, member in members { member.id == id }
}

spec fn keeps_rows(members: Map<PersonId, Member>, before: Map<PersonId, Member>) -> Bool {
  is_keyed_by_id(members) and every id, _ in before { members.has(id) }
}

spec fn has_rows_for(share: Share, members: Map<PersonId, Member>) -> Bool {
  (every id in line_of(share.beneficiary) { members.has(id) })
    and every backup in share.backups { members.has(backup.id) }
}

spec fn has_rows_for_all(contingents: [Contingent], members: Map<PersonId, Member>) -> Bool {
  every contingent in contingents {
    every id in line_of(contingent.person) { members.has(id) }
  }
}

// Everyone who could be paid has exactly one row.
pub fn roster(plan: Plan) -> List<Member> {
  claim result.all_distinct(member => member.id)
  claim every id: PersonId {
    if plan.names(id) {
      any member in result { member.id == id }
    }
  }

  var members = Map<PersonId, Member>()
  for share in plan.shares { add_family(edit members, plan, share.beneficiary, 0) }
  for contingent in plan.contingents { add_family(edit members, plan, contingent.person, 0) }
  for share in plan.shares {
    for backup in share.backups { add_family(edit members, plan, backup, 0) }
  }

  for at, share in plan.shares {
    invariant every done in plan.shares[..at] { members.has(done.beneficiary.id) }

    role = if share.relationship.is_empty() { "beneficiary" } else { share.relationship }
    add_role(edit members, share.beneficiary, role)
  }

  add_contingent_roles(edit members, plan.contingents)

  for at, share in plan.shares {
    invariant every other in plan.shares { members.has(other.beneficiary.id) }
    invariant every done in plan.shares[..at] { has_rows_for(done, members) }
    invariant has_rows_for_all(plan.contingents, members)

    add_child_roles(edit members, share.beneficiary)
    spec before = members
    for backup_at, backup in share.backups {
      invariant keeps_rows(members, before)
      invariant every done in share.backups[..backup_at] { members.has(done.id) }

      add_role(edit members, backup, "backup for {share.beneficiary.name}")
    }
  }

  members.values()
}

fn add_family(edit members: Map<PersonId, Member>, plan: Plan, person: Person, generation: Int) {
  proved require is_keyed_by_id(members)
  claim keeps_rows(members, old members)

  if members.has(person.id) { return }
  members[person.id] = member_for(person, generation)
  for child in person.children {
    heads_a_family = plan.shares.any(share => share.beneficiary.id == child.id)
    if not heads_a_family { add_family(edit members, plan, child, generation + 1) }
  }
}

fn add_contingent_roles(edit members: Map<PersonId, Member>, contingents: [Contingent]) {
  proved require is_keyed_by_id(members)
  claim keeps_rows(members, old members) and has_rows_for_all(contingents, members)

  for contingent in contingents {
    add_role(edit members, contingent.person, "contingent")
    if not contingent.relationship.is_empty() {
      add_role(edit members, contingent.person, contingent.relationship)
    }
  }

  for contingent in contingents { add_child_roles(edit members, contingent.person) }
}

fn add_child_roles(edit members: Map<PersonId, Member>, parent: Person) {
  proved require is_keyed_by_id(members) and members.has(parent.id)
  claim keeps_rows(members, old members)
  claim every id in line_of(parent) { members.has(id) }

  for child in parent.children {
    add_role(edit members, child, "child of {parent.name}")
    add_child_roles(edit members, child)
  }
}

// Everyone who could be paid has a role, so this also makes sure that they have a row.
fn add_role(edit members: Map<PersonId, Member>, person: Person, role: Str) {
  proved require is_keyed_by_id(members)
  claim keeps_rows(members, old members) and members.has(person.id)

  edit member = members.get_or_insert(person.id, member_for(person, 0))
  if not member.roles.has(role) { member.roles.push(role) }
}

fn member_for(person: Person, generation: Int) -> Member {
  Member { id: person.id, name: person.name, generation, roles: [] }
}
