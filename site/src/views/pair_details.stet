// Everyone who has one pair of traits.
import avatar { Avatar }
import ../navigation
import ../rules/catalog { Pair }
import ../rules/choices { Choices }
import ../rules/coverage { Status }
import ../rules/roster { Stage, Volunteer }
import ../state
import ./parts { ImpactBadge, Modal, NameButton, setup_of }

const stages: List<Stage> = [:active, :invited, :waiting, :quiet, :declined]

table explain(status: Status) -> Str {
  :covered => "It would still be tested if one of them left."
  :fragile => "It would go untested if that person left."
  :invited => "It stays a gap until someone becomes active."
  :open    => "Nobody is testing it, and nobody has been invited to."
}

pub view PairDetails(pair: Pair) {
  var chosen = Choices(state.board.catalog, [pair.low, pair.high])
  live is_gone = not @chosen.dropped_from(state.board.catalog).is_empty()
    or not (state.tally_of.has(pair) or state.board.catalog.impossible.has(pair))
  live status = state.tally_of.get(pair)?.status()
  live title = state.board.catalog.describe(pair)
  live strikes = state.board.roster.volunteers.count(it => it.struck.has(pair))

  task close_when_gone {
    run while @is_gone

    navigation.close()
  }

  if @is_gone { return }
  <Modal title={@title}>
    <p id="pair-status">
      if @status is some(status) {
        <span class="badge is-{status.name}">{status.label}</span> " {explain(status)}"
      } else {
        "This pair never counts as a gap, or as covered."
      }
    </p>
    <label>
      <input
        type="checkbox"
        role="switch"
        checked={@status is none}
        on.change={state.set_impossible(pair, checked)}
      />
      "This combination is impossible"
    </label>
    for stage in stages {
      <Holders stage={stage} people={state.ranked(stage).filter(it => it.covers(pair))}/>
    }
    if @strikes > 0 {
      <p class="muted">
        "It's struck out for {@strikes.with_noun("volunteer who has", "volunteers who have")} both traits."
      </p>
    } else if not state.board.roster.volunteers.any(it => it.covers(pair)) {
      <p class="muted">"No volunteer has both of these traits."</p>
    }
  </Modal>
}

view Holders(stage: Stage, people: [Volunteer]) {
  if people.is_empty() { return }
  <section>
    <h3>"{stage.label} ({people.size})"</h3>
    <ul class="people">
      for person in people {
        name = person.profile.name
        <li>
          <Avatar name={name}/>
          <div class="who"><NameButton person={person}/><ImpactBadge person={person}/></div>
          <small>{setup_of(person)}</small>
          if stage == :waiting {
            <button
              class="small"
              aria-label="Invite {name}"
              on.click={state.move(person, :invited)}
            >
              "Invite"
            </button>
          }
        </li>
      }
    </ul>
  </section>
}
