// The invitations that the page proposes.
import avatar { Avatar }
import icons { Icon }
import ../rules/roster { Volunteer, VolunteerId }
import ../rules/suggestions { Suggestion }
import ../state
import ./parts { NameButton, PinBadge, setup_of }

fn invite(people: [Volunteer]) {
  (ids, now) = (people.map(it => it.id), Clock.now())
  who = if people is [only] { only.profile.name } else { "{people.size} people" }
  state.change("Moved {who} to Invited.", it => it.invite(ids, now))
}

// `on.point` says whose row has the pointer or the focus, so that the map can show their gaps.
pub view Suggested(on.point: VolunteerId?) {
  live people = state.plan.suggestions.map(it => it.person)

  <section class="panel" id="suggested" tabindex="-1">
    <header>
      <h2>"Invite next"</h2>
      if @people.size > 1 {
        <button class="primary" on.click={invite(@people)}>
          <Icon name={icons.send}/>"Invite all {@people.size}"
        </button>
      }
    </header>
    if @people.is_empty() {
      <p class="verdict">{why_nobody()}</p>
    } else {
      <Verdict/>
      <ol class="people">
        for suggestion in state.plan.suggestions key suggestion.person.id {
          id = suggestion.person.id
          <Row
            suggestion={suggestion}
            on.pointerenter={on.point(id)}
            on.pointerleave={on.point(none)}
            on.focusin={on.point(id)}
            on.focusout={on.point(none)}
          />
        }
      </ol>
    }
    <UnlistedPins/>
    if not state.skipped.is_empty() {
      <p>
        <button class="link" on.click={state.forget_skips()}>
          "Bring back {state.skipped.size} skipped"
        </button>
      </p>
    }
  </section>
}

// The list never exceeds the free places, so this keeps the other promises in sight.
view UnlistedPins() {
  live listed = state.plan.ids()
  live names = state.board.pins
    .filter_map(id => state.board.roster.get(id))
    .filter(it => it.stage == :waiting and not @listed.has(it.id))
    .map(it => it.profile.name)

  if @names.is_empty() { return }
  <p id="unlisted-pins" class="warning">
    "Pinned, but waiting for a free place: {@names.join(", ")}."
  </p>
}

fn why_nobody() -> Text {
  if state.tallies.is_empty() { return "There are no pairs to cover yet." }
  if state.plan.left_open.is_empty() { return "Every pair has a tester or an invitation." }
  if state.board.roster.free_places() == 0 {
    return "No place is free. One opens up when someone goes quiet or declines."
  }

  if state.board.roster.at_stage(:waiting).is_empty() {
    return "Nobody is on the waiting list. Add or import some volunteers."
  }

  who = if state.skipped.is_empty() { "Nobody" } else { "Nobody else" }
  "{who} on the waiting list would fill an open gap."
}

view Verdict() {
  live filled = state.plan.gaps_filled()
  live open = @filled + state.plan.left_open.size
  live has_pins = state.plan.suggestions.any(it => state.is_pinned(it.person))

  <p class="verdict">
    "{state.plan.suggestions.size.with_noun("invitation", "invitations")} would fill "
    <strong>"{@filled} of {@open.with_noun("open gap", "open gaps")}"</strong>
    ". {assurance(state.plan.is_best, @has_pins, not state.skipped.is_empty())}"
  </p>
}

table assurance(is_best: Bool, has_pins: Bool, has_skips: Bool) -> Str {
  true  | false | false => "No other choice fills more."
  true  | true  | false => "No other choice fills more with your pins."
  true  | false | true  => "No choice fills more without those you skipped."
  true  | true  | true  => "No choice fills more with your pins and without those you skipped."
  false | _     | _     => "That's the best choice found."
}

view Row(suggestion: Suggestion, ...li) {
  live person = suggestion.person
  live name = @person.profile.name
  live gaps = suggestion.fills.map(pair => state.board.catalog.describe(pair)).join(", ")

  <li ...>
    <Avatar name={@name}/>
    <div class="who">
      <NameButton person={@person}/>
      <span
        class="badge is-open"
        data-tip="Adds {if @gaps.is_empty() { "no open gap" } else { @gaps }}"
      >
        "+{suggestion.fills.size.with_noun("pair", "pairs")}"
      </span>
      <PinBadge person={@person}/>
    </div>
    <small>{setup_of(@person)}</small>
    if state.is_pinned(@person) {
      <button
        class="small ghost"
        aria-label="Unpin {@name}"
        on.click={state.set_pinned(@person, false)}
      >
        "Unpin"
      </button>
    } else {
      <button class="small ghost" aria-label="Skip {@name}" on.click={state.skip(@person)}>
        "Skip"
      </button>
    }
    <button class="small" aria-label="Invite {@name}" on.click={invite([@person])}>"Invite"</button>
  </li>
}
