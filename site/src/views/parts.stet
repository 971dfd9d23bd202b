// Small views that several screens use.
import icons { Icon }
import widgets/dialog
import ../rules/roster { Volunteer }
import ../navigation
import ../state

// Names a person's traits, as in "Linux · Neovim · Rust".
pub fn setup_of(person: Volunteer) -> Text {
  names = state.board.catalog.look_up(person.profile.traits).map(it => it.name)
  if names.is_empty() { "No traits yet" } else { names.join(" · ") }
}

pub view Modal(title: Str, children: view()) {
  <dialog.Dialog class="modal" aria-label={title} on.close={navigation.close()}>
    <ModalTitle title={title}/>
    children()
  </dialog.Dialog>
}

view ModalTitle(title: Str) {
  <header>
    <h2>{title}</h2>
    <button type="button" class="ghost icon" aria-label="Close" on.click={navigation.close()}>
      <Icon name={icons.x}/>
    </button>
  </header>
}
