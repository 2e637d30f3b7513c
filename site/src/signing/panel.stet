// The controls beside the designation, before and after it's signed.
import icons { Icon }
import locale
import ../desk
import ../gap_notice { FixLink, GapNotice }
import ../rules/gap_words { accept_label }
import ../rules/gaps { Gap }
import ../rules/signature { Refusal, Signature, Signer }

table advice(refusal: Refusal) -> Str {
  :gap_not_accepted => "Before you sign, accept each gap above, or name someone to fill it."
  :no_name          => "Enter your full name to sign."
  :signer_is_named  => "Someone on the form has your name, and you can't inherit from yourself. If it's a relative, add their middle name or “Jr.”"
}

pub view SigningPanel(signer: Signer) {
  var accepted = List<Gap>()
  var refusal: Refusal? = none

  fn set_accepted(gap: Gap, is_accepted: Bool) {
    @accepted.retain(other => other != gap)
    if is_accepted { @accepted.push(gap) }
  }

  fn try_to_sign() {
    desk.sign(@accepted) catch reason {
      @refusal = reason
      return
    }

    Window.focus("signed")
  }

  <form
    class="panel stack"
    aria-label="Signing"
    on.submit={try_to_sign()}
    on.input={@refusal = none}
  >
    <h2>"Before you sign"</h2>
    if desk.has_outdated_signature {
      <p class="alert warning">
        "The form has changed since you signed it, so it needs signing again."
      </p>
    }
    if desk.gaps.is_empty() {
      <p class="success">"No single death leaves a share without a recipient."</p>
    }
    for gap in desk.gaps key gap.id() {
      <GapNotice gap={gap}>
        <FixLink gap={gap}/>
        <label>
          <input
            type="checkbox"
            aria-label={accept_label(gap)}
            checked={@accepted.has(gap)}
            on.change={set_accepted(gap, checked)}
          />
          "I accept this gap"
        </label>
      </GapNotice>
    }
    <SignerFields signer={signer}/>
    if @refusal is some(refusal) {
      <p class="refusal danger" role="alert">{advice(refusal)}</p>
    }
    <button class="primary"><Icon name={icons.pen_line}/>"Sign the designation"</button>
    <button type="button" on.click={Window.print()}>
      <Icon name={icons.printer}/>"Print a draft"
    </button>
  </form>
}

view SignerFields(signer: Signer) {
  <label>
    "Your full name"
    <input
      autocomplete="name"
      value={signer.name}
      on.input={desk.set_signer(Signer { ..signer, name: value })}
    />
  </label>
  <label>
    "Policy number"
    <input
      placeholder="optional"
      value={signer.policy_number}
      on.input={desk.set_signer(Signer { ..signer, policy_number: value })}
    />
  </label>
}

pub view SignedPanel(signature: Signature) {
  <section class="panel stack" id="signed" tabindex="-1" aria-label="Signed">
    <h2 class="success"><Icon name={icons.circle_check}/>" Signed"</h2>
    <p>
      "You signed on {locale.date(signature.day, style: :long)}. Nothing has been sent, so print it "
      "and give it to your insurer."
    </p>
    <button class="primary" on.click={Window.print()}>
      <Icon name={icons.printer}/>"Print or save as PDF"
    </button>
    <button on.click={desk.remove_signature()}>"Remove my signature"</button>
  </section>
}
