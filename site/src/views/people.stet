// A table of every volunteer, including those who have declined.
import fields
import extra/data_table { DataTable, FilterOption }
import ../navigation
import ../rules/roster { Stage, Volunteer, VolunteerId }
import ../state
import ./parts { setup_of }

data Row {
  id: VolunteerId,
  name: Text,
  email: Text,
  stage: Stage,
  setup: Text,
  sole: Int?,
  fills: Int?,
}

pub Row is fields.Fields

fn row_for(person: Volunteer) -> Row {
  impact: Int? = state.impact_of(person).size
  Row {
    id: person.id,
    name: person.profile.name,
    email: person.profile.email,
    stage: person.stage,
    setup: setup_of(person),
    sole: if person.stage == :active { impact } else { none },
    fills: if person.stage is :active | :declined { none } else { impact },
  }
}

table tone(stage: Stage) -> Literal {
  :waiting  => ""
  :invited  => "is-invited"
  :active   => "is-covered"
  :quiet    => "warning"
  :declined => "danger"
}

pub view People() {
  live rows = state.board.roster.volunteers.map(row_for)
  live stages = Stage.all.map(it => FilterOption { value: it.name, label: it.label })
  live columns = [
    data_table.column("name", "Name"),
    data_table.column("stage", "Stage", options: @stages),
    data_table.column("setup", "Traits", cell_class: "wrap"),
    data_table.column("email", "Email"),
    data_table.column("sole", "Only tester of"),
    data_table.column("fills", "Would fill"),
  ]
  live table = data_table.table(@rows, it => "{it.id}", @columns, default_sort: "name")

  <section class="panel">
    <h2>{@rows.size.with_noun("volunteer", "volunteers")}</h2>
    <DataTable table={@table} label="Volunteers" empty="Nobody is on the board yet.">
      view cell(row, field) {
        match field {
          "name" => <button class="plain name" on.click={navigation.open(:person(row.id))}>
            {row.name}
          </button>
          "stage" => <span class="badge {tone(row.stage)}">{row.stage.label}</span>
          else => "{@table.cell_text(row, field)}"
        }
      }
    </DataTable>
  </section>
}
