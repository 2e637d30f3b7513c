// One beneficiary's or contingent's part of the form.
import icons { Icon }
import ../desk
import ../gap_notice { GapNotice }
import ../rules/family { id_for, is_named }
import ../rules/form { Entry, EntryId, Tier, choices_for }
import ../rules/plan { Lapse }
import ../rules/prose { capitalized }
import ../rules/titles { full_title_of, place_of }
import ../tints { card_tint }
import ./fields { Mistake, field_id, mistake_in }
import ./old_names { OldNames }
import ./relatives { Relatives }

pub view Card(entry: Entry) {
  live position = desk.form.position_of(entry)
  live who = full_title_of(desk.form, entry)
  live gaps = desk.gaps.filter(
    gap => entry.tier() == :beneficiary and gap.share.beneficiary.id == id_for(entry.name)
  )

  (some(tier), some(terms)) = (entry.tier(), entry.terms()) else return
  place = place_of(desk.form, entry)

  <section
    id="card-{entry.id}"
    class="person-card {tier.name} panel tint-{card_tint(tier, @position)}"
    aria-label={capitalized(place)}
  >
    <div class="basics">
      <label>
        "Full name"
        <input
          id={field_id(:name(entry.id))}
          aria-label="Full name of {place}"
          aria-invalid={mistake_in(:name(entry.id)) is not none}
          autocomplete="off"
          value={entry.name}
          on.input={desk.type_in(:name(entry.id), value)}
        />
      </label>
      <label>
        "Relationship to you"
        <input
          aria-label="Relationship to you of {place}"
          placeholder="optional"
          value={terms.relationship}
          on.input={desk.type_in(:relationship(entry.id), value)}
        />
      </label>
      <label>
        "Share"
        <span class="input">
          <input
            id={field_id(:percent(entry.id))}
            aria-label="Share of {place}"
            aria-invalid={mistake_in(:percent(entry.id)) is not none}
            inputmode="decimal"
            autocomplete="off"
            value={terms.percent}
            on.input={desk.type_in(:percent(entry.id), value)}
          />
          <span>"%"</span>
        </span>
      </label>
      <button
        class="remove ghost icon"
        aria-label="Remove {place}"
        on.click={desk.remove(entry.id)}
      >
        <Icon name={icons.trash_2}/>
      </button>
    </div>
    <OldNames row={entry.id}/>
    <Mistake field={:name(entry.id)}/>
    <Mistake field={:percent(entry.id)}/>
    if tier == :beneficiary { <LimitField entry={entry} place={place} who={@who}/> }
    <LapseChoice id={entry.id} tier={tier} who={@who} chosen={terms.lapse}/>
    <Relatives entry={entry} who={@who} lapse={terms.lapse}/>
    for gap in @gaps key gap.id() { <GapNotice gap={gap}/> }
    if goes_straight_to_contingents(entry) and not @gaps.any(gap => gap.stranded == :share) {
      <p class="alert">
        "No backup is named, so if {@who} dies first, this share goes straight to the contingents."
      </p>
    }
  </section>
}

view LimitField(entry: Entry, place: Str, who: Str) {
  terms = entry.terms() else return

  <div class="limit">
    <label>
      "At most"
      <span class="input">
        <span>"$"</span>
        <input
          id={field_id(:limit(entry.id))}
          aria-label="At most, for {place}"
          aria-invalid={mistake_in(:limit(entry.id)) is not none}
          placeholder="no limit"
          inputmode="decimal"
          autocomplete="off"
          value={terms.limit}
          on.input={desk.type_in(:limit(entry.id), value)}
        />
      </span>
    </label>
    if entry.has_limit() {
      <small>
        "Any excess goes to the living beneficiaries who have no limit. "
        "The limit is on this share alone, so {who} may receive more from other shares."
      </small>
    }
  </div>
  <Mistake field={:limit(entry.id)}/>
}

fn goes_straight_to_contingents(card: Entry) -> Bool {
  desk.has_contingents
    and card.role is :beneficiary(terms)
    and terms.lapse == :backups
    and not desk.form.with_role(:backup_for(card.id)).any(is_named)
}

table lapse_wording(lapse: Lapse, tier: Tier) -> (Str, Str) {
  :down    | _            => ("Down the family", "to their children, in equal parts")
  :across  | :beneficiary => ("Across to the others", "in proportion to their shares")
  :across  | :contingent  => ("Across to the other contingents", "in proportion to their shares")
  :backups | _            => ("Straight to a backup", "to someone else that you choose")
}

view LapseChoice(id: EntryId, tier: Tier, who: Str, chosen: Lapse?) {
  <fieldset>
    <legend>"If {who} dies before you, this share passes…"</legend>
    <div class="choices">
      for at, lapse in choices_for(tier) key at {
        (title, detail) = lapse_wording(lapse, tier)
        <label class="choice">
          <input
            type="radio"
            id={if at == 0 { field_id(:lapse(id)) }}
            name="lapse-{id}"
            aria-label="{title}, if {who} dies"
            checked={chosen == lapse}
            on.change={desk.set_lapse(id, lapse)}
          />
          <span><strong>{title}</strong><small>{detail}</small></span>
        </label>
      }
    </div>
  </fieldset>
}
