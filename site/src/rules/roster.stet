// Lists everyone in a plan once, with children under their parents and the backups last.
import ./plan { Person, PersonId, Plan }

// `generation` is 0 for someone who isn't listed under a parent.
pub data Member { key id: PersonId, name: Text, generation: Int, roles: List<Text> }

pub fn roster(plan: Plan) -> List<Member> {
  var members = Map<PersonId, Member>()
  for share in plan.shares { add_family(edit members, plan, share.beneficiary, 0) }
  for share in plan.shares {
    for backup in share.backups { add_family(edit members, plan, backup, 0) }
  }

  for share in plan.shares {
    role = if share.relationship.is_empty() { "beneficiary" } else { share.relationship }
    add_role(edit members, share.beneficiary, role)
  }

  for share in plan.shares {
    add_child_roles(edit members, share.beneficiary)
    for backup in share.backups {
      add_role(edit members, backup, "backup for {share.beneficiary.name}")
    }
  }

  members.values()
}

fn add_family(edit members: Map<PersonId, Member>, plan: Plan, person: Person, generation: Int) {
  if members.has(person.id) { return }
  members[person.id] = member_for(person, generation)
  for child in person.children {
    heads_a_family = plan.shares.any(share => share.beneficiary.id == child.id)
    if not heads_a_family { add_family(edit members, plan, child, generation + 1) }
  }
}

fn add_child_roles(edit members: Map<PersonId, Member>, parent: Person) {
  for child in parent.children {
    add_role(edit members, child, "child of {parent.name}")
    add_child_roles(edit members, child)
  }
}

// Everyone who could be paid has a role, so this also makes sure that they have a row.
fn add_role(edit members: Map<PersonId, Member>, person: Person, role: Str) {
  edit member = members.get_or_insert(person.id, member_for(person, 0))
  if not member.roles.has(role) { member.roles.push(role) }
}

fn member_for(person: Person, generation: Int) -> Member {
  Member { id: person.id, name: person.name, generation, roles: [] }
}
