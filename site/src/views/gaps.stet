// A table of the pairs that have no active tester.
import fields
import extra/data_table { DataTable, FilterOption }
import ../navigation
import ../rules/catalog { Pair }
import ../rules/coverage { Status, Tally }
import ../state

data Row { pair: Pair, name: Text, status: Status, waiting: Int, outlook: Text }
pub Row is fields.Fields

fn row_for(tally: Tally) -> Row {
  name = state.board.catalog.describe(tally.pair)
  Row {
    pair: tally.pair,
    name,
    status: tally.status(),
    waiting: tally.waiting,
    outlook: outlook(tally),
  }
}

fn outlook(tally: Tally) -> Text {
  if tally.invited > 0 {
    invited =
      state.board.roster.volunteers.filter(it => it.stage == :invited and it.covers(tally.pair))
    return "Waiting to hear from {invited.map(it => it.profile.name).join(", ")}"
  }

  if state.plan.suggestions.first_where(it => it.fills.has(tally.pair)) is some(suggestion) {
    return "{suggestion.person.profile.name} is suggested"
  }

  if tally.waiting > 0 { "Someone on the list could fill it" } else { "Nobody on the list has it" }
}

pub view Gaps() {
  live rows = state.tallies.filter(it => it.status().is_gap).map(row_for)
  live statuses =
    Status.all.filter(it => it.is_gap).map(it => FilterOption { value: it.name, label: it.label })
  live columns = [
    data_table.column("name", "Pair"),
    data_table.column("status", "Status", options: @statuses),
    data_table.column("waiting", "On the waiting list"),
    data_table.column("outlook", "Outlook", cell_class: "wrap"),
    data_table.actions_column("Actions", width: 150),
  ]
  live table = data_table.table(
    @rows,
    it => "{it.pair.low}-{it.pair.high}",
    @columns,
    default_sort: "-waiting",
  )

  <section class="panel">
    <hgroup>
      <h2>"{@rows.size.with_noun("pair has", "pairs have")} no active tester"</h2>
      <p>"The more volunteers share a gap, the more of your users are likely to."</p>
    </hgroup>
    <DataTable table={@table} label="Gaps" empty="There are no gaps.">
      view cell(row, field) {
        match field {
          "name" => <button class="plain name" on.click={navigation.open(:pair(row.pair))}>
            {row.name}
          </button>
          "status" => <span class="badge is-{row.status.name}">{row.status.label}</span>
          "actions" => <button
            class="small ghost"
            aria-label="Mark {row.name} impossible"
            on.click={state.set_impossible(row.pair, true)}
          >
            "Mark impossible"
          </button>
          else => "{@table.cell_text(row, field)}"
        }
      }
    </DataTable>
  </section>
}
