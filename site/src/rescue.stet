// Keeps hold of any saved board that couldn't be read, until its owner discards it.
import storage
import ./state { board_key }

// The text of each saved board that couldn't be read, and hasn't been discarded.
pub var unread: List<Text> = []
live other_tabs = storage.watch(board_key, on.outside_change: find_unread())

task notice_unread {
  restart on state.board, state.is_unreadable

  find_unread()
}

// Before the board's slot saves over a text that it can't read, it copies that to "board.unread",
// or if that's taken to "board.unread.2" and so on.
fn unread_keys() -> List<Text> {
  Storage.keys(:local).filter(key => {
    key.starts_with("{board_key}.unread") or (key == board_key and state.is_unreadable)
  })
}

fn find_unread() {
  @unread = Set.of(unread_keys().filter_map(key => Storage.get(:local, key))).keys()
}

pub action discard_unread(text: Text) {
  skip if running

  detail = "This can't be undone, so download it first if you might need it. The board on the screen stays as it is."
  if not await state.confirm("Discard the board that couldn't be read?", detail, "Discard") {
    return
  }

  keys = unread_keys().filter(key => Storage.get(:local, key) == text)
  for key in keys {
    if key != board_key { _ = Storage.set(:local, key, none) }
  }

  // This comes last, since the copies may have been using the room that the board needs.
  if keys.has(board_key) { state.erase_unreadable() }
  find_unread()
}
