// One volunteer's card in full, with the moves that are open to them.
import icons { Icon }
import widgets/relative_time { RelativeTime }
import ../navigation
import ../rules/catalog { Pair }
import ../rules/impact { best_backup, conflicts, pairs_on_card }
import ../rules/roster { Stage, Volunteer, VolunteerId, can_move }
import ../state
import ./parts { ImpactBadge, Modal, NameButton, PairChips, PinBadge }

pub view PersonDetails(person: Volunteer) {
  live impossible = state.board.catalog.in_setup_order(conflicts(state.board, person))

  <Modal title={person.profile.name}>
    <StagePicker person={person}/>
    <Pin person={person}/>
    <Facts person={person}/>
    <Impact person={person}/>
    if not @impossible.is_empty() {
      <section class="stack" id="conflicts">
        <p class="danger">"This setup includes something that's marked impossible:"</p>
        <PairChips pairs={@impossible}/>
      </section>
    }
    <Pairs person={person}/>
    <footer class="row">
      <button on.click={navigation.open(:editing(person.id))}>"Edit"</button>
      <button class="ghost end" on.click={remove(person.id, person.profile.name)}>"Remove"</button>
    </footer>
  </Modal>
}

action remove(id: VolunteerId, name: Text) {
  skip if running

  detail = "The board will forget them, so they could be added and suggested again. If they said no, keep them under Declined instead."
  if not await state.confirm("Remove {name}?", detail: detail, accept: "Remove the card") { return }

  navigation.close()
  state.change("Removed {name}.", it => it.remove_volunteer(id))
}

view StagePicker(person: Volunteer) {
  <div class="segmented" role="group" aria-label="Stage">
    for stage in Stage.all {
      is_current = stage == person.stage
      <button
        aria-pressed={is_current}
        disabled={not is_current and not can_move(person.stage, stage)}
        on.click={state.move(person, stage)}
      >
        {stage.label}
      </button>
    }
  </div>
}

table about_pin(is_pinned: Bool, stage: Stage) -> Str {
  false | _        => "Promised them an invitation?"
  true  | :waiting => "They go ahead of anyone without a pin."
  true  | _        => "That only counts while they're waiting."
}

view Pin(person: Volunteer) {
  live is_pinned = state.is_pinned(person)

  if person.stage != :waiting and not @is_pinned { return }
  <div class="row" id="pin">
    <PinBadge person={person}/>
    <span class="muted">{about_pin(@is_pinned, person.stage)}</span>
    <button class="small" on.click={state.set_pinned(person, not @is_pinned)}>
      if @is_pinned { "Unpin" } else { "Pin" }
    </button>
  </div>
}

view Facts(person: Volunteer) {
  live traits = state.board.catalog.look_up(person.profile.traits)

  <dl class="facts">
    for category in state.board.catalog.categories {
      names = @traits.filter(it => it.category == category.id).map(it => it.name)
      <div>
        <dt>{category.name}</dt>
        <dd>
          {if names.is_empty() { "Not given" } else { names.join(", ") }}
        </dd>
      </div>
    }
    <div><dt>"Last moved"</dt><dd><RelativeTime at={person.since} is_past={true}/></dd></div>
    if not person.profile.email.is_empty() {
      <div class="whole"><dt>"Email"</dt><dd>{person.profile.email}</dd></div>
    }
    if not person.profile.note.is_empty() {
      <div class="whole"><dt>"Note"</dt><dd>{person.profile.note}</dd></div>
    }
  </dl>
}

fn set_struck(person: Volunteer, pair: Pair, is_struck: Bool) {
  (id, verb) = (person.id, if is_struck { "Struck out" } else { "Brought back" })
  state.change(
    "{verb} {state.board.catalog.describe(pair)} for {person.profile.name}.",
    it => it.set_struck(id, pair, is_struck),
  )
}

view Pairs(person: Volunteer) {
  live pairs = state.board.catalog.in_setup_order(pairs_on_card(state.board, person))

  if @pairs.is_empty() { return }
  <section class="stack" id="pairs">
    <p class="muted">
      "Their pairs. Choose one to strike it out if they don't use the two together."
    </p>
    <div class="chips">
      for pair in @pairs key pair {
        (name, is_struck) = (state.board.catalog.describe(pair), person.struck.has(pair))
        action_name = if is_struck { "Bring back" } else { "Strike out" }
        <button
          class="small"
          class.struck={is_struck}
          aria-label="{action_name} {name}"
          on.click={set_struck(person, pair, not is_struck)}
        >
          {name}
          <Icon name={if is_struck { icons.undo_2 } else { icons.x }}/>
        </button>
      }
    </div>
  </section>
}

table without_impact(stage: Stage) -> Str {
  :active            => "No pair would go untested if they left."
  :invited           => "They wouldn't fill a gap."
  :waiting or :quiet => "They wouldn't fill an open gap."
  :declined          => "They won't be suggested. If they volunteer again, move them to Waiting."
}

view Impact(person: Volunteer) {
  live pairs = state.board.catalog.in_setup_order(state.impact_of(person))

  <section class="stack" id="impact">
    if @pairs.is_empty() {
      <p class="muted">{without_impact(person.stage)}</p>
    } else {
      <p><ImpactBadge person={person}/></p>
      <PairChips pairs={@pairs}/>
      if person.stage == :active {
        <p id="backup">
          if best_backup(state.board, @pairs) is some((backup, count)) {
            "The best backup is "
            <NameButton person={backup}/>
            " ({backup.stage.name}), who has {count} of these."
          } else {
            "Nobody who's waiting or invited could take over."
          }
        </p>
      }
    }
  </section>
}
