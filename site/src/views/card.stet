// A volunteer's card on the board.
import icons { Icon }
import widgets/menus
import widgets/relative_time { RelativeTime }
import ../rules/impact { conflicts }
import ../rules/roster { Stage, Volunteer, can_move }
import ../state
import ./parts { ImpactBadge, NameButton, PinBadge }

pub view Card(person: Volunteer) {
  live is_suggested = state.plan.ids().has(person.id)

  <article class="person" class.suggested={@is_suggested}>
    <header>
      <NameButton person={person}/>
      <CardMenu person={person}/>
    </header>
    <ul class="traits">
      for it in state.board.catalog.look_up(person.profile.traits) {
        <li>{state.board.catalog.label(it)}</li>
      }
    </ul>
    <footer>
      <PinBadge person={person}/>
      if @is_suggested { <span class="badge primary">"Suggested"</span> }
      <ImpactBadge person={person}/>
      if not conflicts(state.board, person).is_empty() {
        <span class="badge danger">"Impossible setup"</span>
      }
      if person.stage is :invited | :quiet {
        <small><RelativeTime at={person.since} is_past={true}/></small>
      }
    </footer>
  </article>
}

// Moves a card, and pins or unpins it.
view CardMenu(person: Volunteer) {
  <menus.Menu class="ghost icon small" aria-label="Change the stage of {person.profile.name}">
    view label() { <Icon name={icons.ellipsis}/> }
    for stage in Stage.all if can_move(person.stage, stage) {
      <menus.MenuItem on.click={state.move(person, stage)}>"Move to {stage.label}"</menus.MenuItem>
    }
    if state.is_pinned(person) {
      <menus.MenuItem on.click={state.set_pinned(person, false)}>"Unpin"</menus.MenuItem>
    } else if person.stage == :waiting {
      <menus.MenuItem on.click={state.set_pinned(person, true)}>"Pin"</menus.MenuItem>
    }
  </menus.Menu>
}
