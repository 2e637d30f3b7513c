// The designation, as it's shown for signing and as it's printed.
import locale
import time
import ../rules/clauses {
  contingent_general_clauses, contingent_gift_clause, contingent_lapse_clause, contingents_opening,
  excess_clause, general_clauses, gift_clause, lapse_clause,
}
import ../rules/consequences { explain }
import ../rules/gap_words { gap_warning }
import ../rules/gaps { gaps_in }
import ../rules/money { Money, dollars }
import ../rules/payout { pay_out }
import ../rules/plan { Plan }
import ../rules/prose { payment_series, series }
import ../rules/signature { Designation, Signature }
import ../rules/single_deaths { single_deaths }

pub view DraftPaper(designation: Designation) {
  <Paper designation={designation} signed_on={none}/>
}

pub view SignedPaper(signature: Signature) {
  <Paper designation={signature.designation} signed_on={signature.day}/>
}

view Paper(designation: Designation, signed_on: time.Date?) {
  signer = designation.signer

  <article class="paper" aria-label="Designation">
    <header>
      <h2>"Beneficiary Designation"</h2>
      if signed_on is none { <span class="stamp">"Draft, not signed"</span> }
    </header>
    <div class="blanks">
      <Blank label="Policyholder">{signer.name}</Blank>
      <Blank label="Policy number">{signer.policy_number}</Blank>
    </div>
    <Clauses plan={designation.plan}/>
    if not designation.plan.contingents.is_empty() { <ContingentClauses plan={designation.plan}/> }
    <Consequences plan={designation.plan} sample={designation.sample}/>
    <Gaps plan={designation.plan} is_signed={signed_on is not none}/>
    <div class="blanks">
      <Blank label="Signature">
        if signed_on is not none { <span class="autograph">{signer.name}</span> }
      </Blank>
      <Blank label="Date">
        if signed_on is some(day) { {locale.date(day, style: :long)} }
      </Blank>
    </div>
  </article>
}

view Blank(label: Str, children: view()) {
  <div class="blank"><div class="filled">children()</div><small>{label}</small></div>
}

view Clauses(plan: Plan) {
  <h3>"Who receives the payment"</h3>
  <p>"In place of any earlier designation, I direct that the payment be divided as follows."</p>
  <ol class="clauses">
    for share in plan.shares key share.beneficiary.id {
      <li>
        <strong>{gift_clause(share)}</strong>
        if excess_clause(plan, share) is some(clause) { <p class="excess">{clause}</p> }
        <p>{lapse_clause(plan, share)}</p>
      </li>
    }
  </ol>
  <p class="general">{general_clauses(plan).join(" ")}</p>
}

view ContingentClauses(plan: Plan) {
  <h3>"Contingent beneficiaries"</h3>
  <p>{contingents_opening(plan)}</p>
  <ol class="contingent-clauses">
    for contingent in plan.contingents key contingent.person.id {
      <li>
        <strong>{contingent_gift_clause(contingent)}</strong>
        <p>{contingent_lapse_clause(contingent)}</p>
      </li>
    }
  </ol>
  <p class="contingent-general">{contingent_general_clauses(plan).join(" ")}</p>
}

view Consequences(plan: Plan, sample: Money) {
  live deaths = single_deaths(plan, sample)
  live usual = pay_out(plan, sample, [])
  live harmless = @deaths.filter(death => death.sentences.is_empty()).map(death => death.name)

  <h3>"What this means for a payment of {dollars(sample)}"</h3>
  <ul class="consequences">
    paid = payment_series(
      plan.shares.map(share => (share.beneficiary.name, @usual.paid_to(share.beneficiary.id))),
      (name, amount) => "{name} receives {amount}",
    )
    excesses = explain(plan, @usual).join(" ")
    <li>
      <strong>"If everyone survives me, "</strong>"{paid}."
      if not excesses.is_empty() { " That is because {excesses}" }
    </li>
    for death in @deaths if not death.sentences.is_empty() {
      <li><strong>"If only {death.name} dies before me, "</strong>{death.sentences.join(" ")}</li>
    }
    if not @harmless.is_empty() {
      <li>
        <strong>"If only {series(@harmless, last_link: "or")} dies before me, "</strong>
        "the payments stay the same."
      </li>
    }
  </ul>
}

view Gaps(plan: Plan, is_signed: Bool) {
  live found = gaps_in(plan)

  <h3>"Shares that one death would leave without a recipient"</h3>
  <div class="warnings" class.boxed={not @found.is_empty()}>
    for gap in @found key gap.id() {
      <p>{gap_warning(plan, gap)}</p>
    }
    if @found.is_empty() {
      <p>"There are none."</p>
    } else if is_signed {
      <p>"I was shown this before signing, and I accept it."</p>
    }
  </div>
}
