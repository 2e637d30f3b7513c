// Step 3, where the designation is read, signed and printed.
import ../desk
import ../signing/paper { DraftPaper }
import ./unfinished { Unfinished }

pub view Sign() {
  <div class="screen">
    <hgroup class="screen-only">
      <h1>"Read it and sign"</h1>
      <p>
        "Your insurer may need its own form, an ink signature or a spouse's consent, so ask before you rely on this."
      </p>
    </hgroup>
    if desk.draft is some(draft) {
      <DraftPaper designation={draft}/>
    } else {
      <Unfinished/>
    }
  </div>
}
