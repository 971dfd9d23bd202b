// The board itself, which has a lane of cards for each stage.
import icons { Icon }
import text_search
import extra/sortable
import widgets/combobox { MultiSelect, Option }
import widgets/toasts
import ../rules/catalog { Trait, TraitId }
import ../rules/choices { Choices }
import ../rules/roster { Stage, Volunteer, VolunteerId }
import ../state
import ./card { Card }
import ./parts { setup_of }

table Lane | stage: Stage | when_empty: Str {
  waiting  | :waiting     | "Nobody is waiting."
  invited  | :invited     | "No invitations are out."
  active   | :active      | "Nobody is testing yet."
  quiet    | :quiet       | "Nobody has gone quiet."
}

const cards_at_a_time = 30

pub view Lanes() {
  var query = ""
  var chosen = Choices(state.board.catalog, [])
  var limit = cards_at_a_time
  live wanted = @chosen.ids_in(state.board.catalog)
  live matching =
    Lane.all.map(lane => state.ranked(lane.stage).filter(it => matches(it, @query, @wanted)))
  live shown = @matching.map(people => people.first_items(@limit).list())
  live dragging =
    sortable.board(@shown, it => it.id, it => it.profile.name, on.move: drop_card(value))

  // A trait that has left the filter doesn't come back with a later board.
  task forget_dropped {
    restart on state.board.catalog

    @chosen = Choices(state.board.catalog, @wanted)
  }

  <div class="filters">
    <input
      type="search"
      aria-label="Search the cards"
      placeholder="Search the cards"
      value={edit @query}
    />
    <TraitFilter wanted={@wanted} on.change={@chosen = Choices(state.board.catalog, value)}/>
  </div>
  <div class="lanes">
    for at, lane in Lane.all key lane {
      people = @matching[at]
      <section class="lane" id="lane-{lane.name}">
        <LaneHeader lane={lane} people={people}/>
        <sortable.Column board={@dragging} index={at} label={lane.stage.label} class="cards">
          view row(person) { <Card person={person}/> }
        </sortable.Column>
        if people.size > @limit {
          <button class="ghost" on.click={@limit += cards_at_a_time}>
            "Show more ({people.size - @limit} left)"
          </button>
        }
      </section>
    }
  </div>
}

fn matches(person: Volunteer, query: Str, wanted: [TraitId]) -> Bool {
  profile = person.profile
  if not wanted.all(id => profile.traits.has(id)) { return false }
  query.is_blank()
    or text_search.contains(
      "{profile.name} {profile.email} {profile.note} {setup_of(person)}",
      query.trim(),
    )
}

fn drop_card(move: sortable.Move<VolunteerId>) {
  if move.to.list == move.from.list {
    toasts.show("Cards stay in order of how much they matter to the coverage.")
  } else if state.board.roster.get(move.id) is some(person) {
    state.move(person, Lane.all[move.to.list].stage)
  }
}

fn option_for(item: Trait) -> Option {
  Option { value: "{item.id}", label: state.board.catalog.label(item) }
}

view TraitFilter(wanted: [TraitId], on.change: List<TraitId>) {
  var typed = ""
  live chosen = wanted.flat_map(id => state.board.catalog.look_up([id])).map(option_for)
  live options =
    state.board.catalog.traits.map(option_for).filter(it => text_search.contains(it.label, @typed))

  <MultiSelect
    aria-label="Filter by traits"
    placeholder="Filter by traits"
    chosen={@chosen}
    options={@options}
    on.search={@typed = value}
    on.change={on.change(value.map(it => it.value.to_int() else panic("a value is an id")))}
  />
}

view LaneHeader(lane: Lane, people: [Volunteer]) {
  live total = state.board.roster.volunteers.count(it => it.stage == lane.stage)
  live addresses = people.map(it => it.profile.email).filter(it => not it.is_empty())

  <header>
    <h2>{lane.stage.label}</h2>
    <span class="count">
      if people.size == @total { "{@total}" } else { "{people.size} of {@total}" }
    </span>
    <button
      class="ghost icon small"
      aria-label="Copy the addresses in {lane.stage.label}"
      data-tip="Copy their email addresses"
      disabled={@addresses.is_empty()}
      on.click={copy_addresses(@addresses)}
    >
      <Icon name={icons.at_sign}/>
    </button>
  </header>
  if people.is_empty() {
    <p class="vacant">
      if @total == 0 { {lane.when_empty} } else { "No card matches." }
    </p>
  }
}

action copy_addresses(addresses: List<Text>) {
  skip if running

  if await Clipboard.write(addresses.join(", ")) {
    toasts.show("Copied {addresses.size.with_noun("address", "addresses")}.")
  } else {
    toasts.show("This browser wouldn't copy the addresses.", kind: :error)
  }
}
