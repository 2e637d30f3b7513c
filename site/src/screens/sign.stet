// Step 3, where the designation is read, signed and printed.
import ../desk
import ../signing/panel { SignedPanel, SigningPanel }
import ../signing/paper { DraftPaper, SignedPaper }
import ./unfinished { Unfinished }

pub view Sign() {
  <div class="screen">
    <hgroup class="screen-only">
      <h1>"Read it and sign"</h1>
      <p>
        "Your insurer may need its own form, an ink signature or a spouse's consent, so ask before you rely on this."
      </p>
    </hgroup>
    if desk.signed is some(signature) {
      <div class="with-aside">
        <SignedPaper signature={signature}/>
        <aside class="screen-only"><SignedPanel signature={signature}/></aside>
      </div>
    } else if desk.draft is some(draft) {
      <div class="with-aside">
        <DraftPaper designation={draft}/>
        <aside class="screen-only"><SigningPanel signer={draft.signer}/></aside>
      </div>
    } else {
      <Unfinished/>
    }
  </div>
}
