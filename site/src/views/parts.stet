// Small views that several screens use.
import ../rules/roster { Volunteer }
import ../state

// Names a person's traits, as in "Linux · Neovim · Rust".
pub fn setup_of(person: Volunteer) -> Text {
  names = state.board.catalog.look_up(person.profile.traits).map(it => it.name)
  if names.is_empty() { "No traits yet" } else { names.join(" · ") }
}
