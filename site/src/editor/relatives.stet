// The children on a card, and a beneficiary's backups.
import icons { Icon }
import text_search
import widgets/combobox
import widgets/floating { Placement }
import ../desk
import ../rules/family { id_for, is_named, printed }
import ../rules/form { Entry, Role, Tier }
import ../rules/plan { Lapse }
import ../rules/prose { series }
import ./fields { Mistake, field_id, focus_field, mistake_in }
import ./old_names { OldNames }

pub view Relatives(entry: Entry, who: Str, lapse: Lapse?) {
  tier = entry.tier() else return
  hint = children_hint(lapse, tier, desk.has_contingents)

  <div class="relatives">
    <div class="names" tabindex="-1">
      <p><strong>"Their children"</strong><small>{hint}</small></p>
      for at, child in desk.form.with_role(:child_of(entry.id)) {
        <Child entry={child} place="child {at + 1} of {who}"/>
      }
      <ChildrenElsewhere parent={entry}/>
      <AddButton role={:child_of(entry.id)} label="Add a child of {who}">"Add a child"</AddButton>
    </div>
    if tier == :beneficiary { <Backups entry={entry} who={who} lapse={lapse}/> }
  </div>
}

view Backups(entry: Entry, who: Str, lapse: Lapse?) {
  <div class="names" tabindex="-1">
    <p><strong>"Backups for this share"</strong><small>{backups_hint(lapse)}</small></p>
    for at, backup in desk.form.with_role(:backup_for(entry.id)) {
      <NameRow entry={backup} place="backup {at + 1} for {who}"/>
    }
    <AddButton role={:backup_for(entry.id)} label="Add a backup for {who}">
      "Add a backup"
    </AddButton>
  </div>
}

table children_hint(lapse: Lapse?, tier: Tier, has_contingents: Bool) -> Str {
  none           | _            | _     => "They take over if the share passes down."
  some(:down)    | _            | _     => "Only those that you list can take over."
  some(:across)  | :contingent  | _     => "This share doesn't pass down to them."
  some(:across)  | :beneficiary | false => "The share passes them by, unless they're also beneficiaries or backups."
  some(:across)  | :beneficiary | true  => "The share passes them by, unless they're also beneficiaries or backups, or it reaches them through the contingents."
  some(:backups) | _            | false => "The share passes them by, unless they're also backups."
  some(:backups) | _            | true  => "The share passes them by, unless they're also backups, or it reaches them through the contingents."
}

table backups_hint(lapse: Lapse?) -> Str {
  none           => "They step in if nobody else can."
  some(:down)    => "They step in if no listed descendant is living."
  some(:across)  => "They step in if no other beneficiary is living."
  some(:backups) => "Those who are living take equal parts."
}

view Child(entry: Entry, place: Str) {
  live grandchildren = desk.form.with_role(:child_of(entry.id))

  <NameRow entry={entry} place={place}/>
  if is_named(entry) or not @grandchildren.is_empty() {
    <div class="names grandchildren">
      for at, grandchild in @grandchildren {
        <NameRow entry={grandchild} place="child {at + 1} of {place}"/>
      }
      <ChildrenElsewhere parent={entry}/>
      if is_named(entry) {
        words = "Add a child of {printed(entry.name)}"
        <AddButton role={:child_of(entry.id)} label="{words}, {place}">{words}</AddButton>
      }
    </div>
  }
}

view ChildrenElsewhere(parent: Entry) {
  live here = desk.form.with_role(:child_of(parent.id)).map(child => id_for(child.name))
  live elsewhere = desk.family.children_of(id_for(parent.name)).filter(id => not @here.has(id))

  if not @elsewhere.is_empty() {
    names = series(@elsewhere.map(id => desk.family.name_of(id)))
    <small class="elsewhere">"Also counted, from elsewhere on this form: {names}"</small>
  }
}

view NameRow(entry: Entry, place: Str) {
  live suggestions = desk.family.all_names()
    .filter(name => id_for(name) != id_for(entry.name) and text_search.contains(name, entry.name))

  // Below the field, the suggestions would cover its notice.
  live has_notice = desk.names_left_behind.any(old_name => old_name.row == entry.id)

  <div class="name-row">
    <combobox.Combobox
      id={field_id(:name(entry.id))}
      aria-label="Full name of {place}"
      aria-invalid={mistake_in(:name(entry.id)) is not none}
      placeholder="Full name"
      text={entry.name}
      options={@suggestions}
      placement={Placement { side: if @has_notice { :top } else { :bottom } }}
      on.input={desk.type_in(:name(entry.id), value)}
      on.pick={desk.type_in(:name(entry.id), value)}
    >
      view row(name) { {name} }
    </combobox.Combobox>
    <button class="ghost icon" aria-label="Remove {place}" on.click={desk.remove(entry.id)}>
      <Icon name={icons.x}/>
    </button>
  </div>
  <OldNames row={entry.id}/>
  <Mistake field={:name(entry.id)}/>
}

view AddButton(role: Role, label: Str, children: view()) {
  <button class="add ghost small" aria-label={label} on.click={focus_field(:name(desk.add(role)))}>
    <Icon name={icons.plus}/>children()
  </button>
}
