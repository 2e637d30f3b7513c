// The table in which the form reports on each single death.
import fields
import extra/data_table
import ../rules/money { Money, dollars }
import ../rules/plan { PersonId, Plan }
import ../rules/single_deaths { SingleDeath, single_deaths }

data Row { id: PersonId, name: Text, story: Text, unassigned: Text, leaves_gap: Bool }
Row is fields.Fields

fn row_for(death: SingleDeath) -> Row {
  Row {
    id: death.id,
    name: death.name,
    story: if death.sentences.is_empty() {
      "The payments stay the same."
    } else {
      death.sentences.join(" ")
    },
    unassigned: dollars(death.unassigned),
    leaves_gap: death.leaves_gap,
  }
}

pub view DeathTable(plan: Plan, sample: Money, on.show: PersonId) {
  live columns = [
    data_table.column(
      "name",
      "If this person dies first",
      sortable: false,
      width: 220,
      cell_class: "wrap",
    ),
    data_table.column("story", "Then", sortable: false, cell_class: "wrap"),
    data_table.column("unassigned", "Unassigned", sortable: false, width: 150, numeric: true),
    data_table.actions_column("Show", width: 90),
  ]

  // The gaps come first, and the deaths that change nothing come last.
  live deaths = single_deaths(plan, sample)
    .sorted_by(death => (not death.leaves_gap, death.sentences.is_empty()))
  live table = data_table.table(@deaths.map(row_for), row => row.id, @columns, is_paged: false)

  <section class="deaths panel stack">
    <hgroup>
      <h2>"Every single death, tested"</h2>
      <p>"The form has crossed out each person in turn, with everyone else living."</p>
    </hgroup>
    <data_table.Table table={@table} label="Every single death">
      view cell(row, field) {
        match field {
          "name" => <strong class="person">{row.name}</strong>
          "story" => <span class="result" class.leaves-gap={row.leaves_gap}>{row.story}</span>
          "unassigned" => <span class="remainder" class.danger={row.leaves_gap}>
            {row.unassigned}
          </span>
          else => <button
            class="small"
            aria-label="Show {row.name}'s death"
            on.click={on.show(row.id)}
          >
            "Show"
          </button>
        }
      }
    </data_table.Table>
  </section>
}
