// Small views that several screens use.
import icons { Icon }
import widgets/dialog
import ../rules/roster { Volunteer }
import ../navigation
import ../state
import ../rules/catalog { Pair }

// Names a person's traits, as in "Linux · Neovim · Rust".
pub fn setup_of(person: Volunteer) -> Text {
  names = state.board.catalog.labels(person.profile.traits)
  if names.is_empty() { "No traits yet" } else { names.join(" · ") }
}

pub view Modal(title: Str, children: view()) {
  <dialog.Dialog class="modal" aria-label={title} on.close={navigation.close()}>
    <ModalTitle title={title}/>
    children()
  </dialog.Dialog>
}

// A stray click outside this one doesn't throw away what's been typed.
pub view FormModal(title: Str, children: view()) {
  <dialog.AlertDialog class="modal" aria-label={title} on.close={navigation.close()}>
    <ModalTitle title={title}/>
    children()
  </dialog.AlertDialog>
}

view ModalTitle(title: Str) {
  <header>
    <h2>{title}</h2>
    <button type="button" class="ghost icon" aria-label="Close" on.click={navigation.close()}>
      <Icon name={icons.x}/>
    </button>
  </header>
}

pub view NameButton(person: Volunteer) {
  <button class="plain name" on.click={navigation.open(:person(person.id))}>
    {person.profile.name}
  </button>
}

// Says why a person matters to the coverage, if they do.
pub view ImpactBadge(person: Volunteer) {
  count = state.impact_of(person).size

  if count == 0 { return }
  if person.stage == :active {
    <span class="badge warning">
      <Icon name={icons.anchor}/>"Only tester of {count.with_noun("pair", "pairs")}"
    </span>
  } else {
    <span
      class="badge"
      class.is-invited={person.stage == :invited}
      class.is-open={person.stage != :invited}
    >
      "Would fill {count.with_noun("gap", "gaps")}"
    </span>
  }
}

pub view PinBadge(person: Volunteer) {
  if state.is_pinned(person) {
    <span class="badge"><Icon name={icons.pin}/>"Pinned"</span>
  }
}

pub view PairChips(pairs: [Pair]) {
  <div class="chips">
    for pair in pairs key pair {
      <button class="small" on.click={navigation.open(:pair(pair))}>
        {state.board.catalog.describe(pair)}
      </button>
    }
  </div>
}
