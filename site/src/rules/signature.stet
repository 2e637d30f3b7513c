// Signing, which can't be done past a gap that the signer hasn't accepted.
import json { Json }
import time
import ./as_typed { keeps_form }
import ./family { id_for }
import ./form { Form }
import ./gaps { Gap, Stranded, gap_in, gaps_in, lists_excess, one_death_strands_only_gaps }
import ./money { Money, Sample }
import ./names { could_be_a_name, letters_of }
import ./payout { pay_out }
import ./plan { PersonId, Plan }
import ./planning { plan_from }
import ./roster { roster }

pub data Signer is Json { name: Text = "", policy_number: Text = "" }

// Everything that the printed designation is made from.
pub data Designation { plan: Plan, sample: Sample, signer: Signer }

// A gap is accepted with its whole share, so accepting it doesn't carry over to a larger one.
pub type Signature {
  pub readonly designation: Designation,
  pub readonly day: time.Date,
  pub readonly accepted: List<Gap>,
}
  claim gaps_in(@designation.plan) returns _
  claim every gap in gaps_in(@designation.plan) { @accepted.has(gap) }

// What the browser keeps of a signature. It has to pass `sign` again whenever it's read.
pub data SignedCopy is Json {
  form: Form,
  sample: Sample,
  signer: Signer,
  day: time.Date,
  accepted: List<PersonId>,
  accepted_excesses: List<PersonId> = [],
}

pub type Refusal = gap_not_accepted | no_name | signer_is_named

pub fn sign(designation: Designation, accepted: [Gap], day: time.Date) -> Signature fails Refusal {
  claim if succeeds {
    result.designation == designation and result.accepted == accepted and result.day == day
  }

  spec has_own_name = could_be_a_name(designation.signer.name)
    and every member in roster(designation.plan) {
      letters_of(id_for(member.name)) != letters_of(id_for(designation.signer.name))
    }

  claim succeeds
    == ((every gap in gaps_in(designation.plan) { accepted.has(gap) }) and has_own_name)

  if not gaps_in(designation.plan).all(gap => accepted.has(gap)) { fail Refusal.gap_not_accepted }
  if not could_be_a_name(designation.signer.name) { fail Refusal.no_name }
  signer = letters_of(id_for(designation.signer.name))
  if roster(designation.plan).any(member => letters_of(id_for(member.name)) == signer) {
    fail Refusal.signer_is_named
  }

  Signature { designation, day, accepted }
}

// A signature counts only while the form's plan is exactly the one that was signed.
pub fn Signature.if_it_covers(self, plan: Plan?) -> Signature? {
  if plan == @designation.plan { self } else { none }
}

// While a signature counts, what was signed has each beneficiary, share, choice, descendant and
// backup that's on the form now, and no other.
pub proof fn a_change_voids_the_signature(signature: Signature, form: Form) {
  claim if plan_from(form) returns plan and signature.if_it_covers(plan) is some(counted) {
    keeps_form(counted.designation.plan, form)
  }
}

pub fn Signature.copy_to_keep(self, form: Form) -> SignedCopy {
  gaps = gaps_in(@designation.plan)
  SignedCopy {
    form,
    sample: @designation.sample,
    signer: @designation.signer,
    day: @day,
    accepted: owners_of(gaps, :share),
    accepted_excesses: owners_of(gaps, :excess),
  }
}

fn owners_of(gaps: [Gap], stranded: Stranded) -> List<PersonId> {
  gaps.filter(gap => gap.stranded == stranded).map(gap => gap.share.beneficiary.id)
}

fn SignedCopy.lists(self, gap: Gap) -> Bool {
  match gap.stranded {
    :share => @accepted.has(gap.share.beneficiary.id)
    :excess => @accepted_excesses.has(gap.share.beneficiary.id)
  }
}

pub fn SignedCopy.signature(self) -> Signature? {
  claim if result is some(signature) {
    keeps_form(signature.designation.plan, @form)
      and signature.designation.sample == @sample
      and signature.designation.signer == @signer
      and signature.day == @day
  }

  // Reading a copy back accepts no gap that it doesn't list.
  claim if result is some(signature) {
    every gap in signature.accepted {
      if gap.stranded == :share {
        @accepted.has(gap.share.beneficiary.id)
      } else {
        @accepted_excesses.has(gap.share.beneficiary.id)
      }
    }
  }

  plan = try plan_from(@form)
  accepted = gaps_in(plan).filter(gap => @lists(gap))
  sign(Designation { plan, sample: @sample, signer: @signer }, accepted, @day) catch _ {
    return none
  }
}

// Under a signed form, no single death strands a cent except through a gap that was accepted.
pub proof fn no_death_surprises_the_signer(signature: Signature, amount: Money, id: PersonId) {
  require amount >= 0

  spec plan = signature.designation.plan
  claim if pay_out(plan, amount, [id]) returns payout {
    every at, outcome in payout.net_shares {
      if outcome.unassigned != 0 { signature.accepted.has(gap_in(plan.shares[at])) }
    }
  }

  claim if pay_out(plan, amount, [id]) returns payout {
    every at, excess in payout.excesses {
      if excess.unassigned != 0 { lists_excess(signature.accepted, plan.shares[at], id) }
    }
  }

  one_death_strands_only_gaps(plan, amount, id)
  prove every share in plan.shares {
    if gaps_in(plan).has(gap_in(share)) { signature.accepted.has(gap_in(share)) }
  }

  prove every share in plan.shares {
    if lists_excess(gaps_in(plan), share, id) { lists_excess(signature.accepted, share, id) }
  }
}
