// Getting the board out of this browser and back in, and starting over.
import browser
import json
import uploads
import widgets/toasts
import ../navigation
import ../rescue
import ../rules/backup { forgotten_refusals }
import ../rules/board { Board, SavedBoard }
import ../rules/export { write_sheet }
import ../rules/roster { Volunteer }
import ../rules/sample { blank_board, sample_board }
import ../state
import ./parts { Modal }

pub view Keeping() {
  <Modal title="Export and back up">
    <p>
      "The board is kept in this browser only. Download a backup to keep it safe, or to pass it to a teammate."
    </p>
    <section>
      <h3>"Download"</h3>
      <div class="row">
        <button on.click={Files.download(File([json.encode(state.board)], "beta-board.json"))}>
          "A full backup"
        </button>
        <button on.click={Files.download(File([write_sheet(state.board)], "volunteers.csv"))}>
          "The volunteers as CSV"
        </button>
      </div>
    </section>
    <section>
      <h3>"Replace this board"</h3>
      <div class="row">
        <uploads.FileButton accept=".json" multiple={false} on.files={restore(value)}>
          "Restore a backup"
        </uploads.FileButton>
        <button on.click={start_empty()}>"Start an empty board"</button>
        <button on.click={replace_with(sample_board(Clock.now()), "the sample")}>
          "Load the sample"
        </button>
      </div>
    </section>
  </Modal>
}

pub view UnreadNotices() {
  for at, text in rescue.unread key text {
    <aside class="unread">
      <strong class="danger" role="alert">"Your saved board couldn't be read."</strong>
      if rescue.unread.size > 1 { <span>"Text {at + 1} of {rescue.unread.size}"</span> }
      <button class="link" on.click={Files.download(File([text], "unreadable-board.txt"))}>
        "Download its text"
      </button>
      <button class="link" on.click={rescue.discard_unread(text)}>"Discard its text"</button>
    </aside>
  }
}

// Says so when the board on the screen isn't the person's own.
pub view SampleNotice() {
  if not state.board.is_sample { return }
  <aside>
    <span>"This is a sample beta, with made-up people. Try anything."</span>
    <button class="link" on.click={navigation.open(:importing)}>"Import your volunteers"</button>
    <button class="link" on.click={start_empty()}>"Start from scratch"</button>
  </aside>
}

fn start_empty() { replace_with(blank_board(), "an empty one") }

action restore(files: List<File>) {
  skip if running

  file = files.first() else return
  if await Files.read_text(file) is some(text)
      and json.try_decode<SavedBoard>(text) is some(saved) {
    (misfits, next) = (saved.misfits(), saved.mend())
    warning = about_refusals(forgotten_refusals(state.board, next)) + about_misfits(misfits)
    replace_with(next, "the backup", warning: warning)
  } else {
    toasts.show("That file isn't a backup of a board.", kind: :error)
  }
}

fn about_refusals(people: [Volunteer]) -> Text {
  if people.is_empty() { return "" }
  names = people.map(it => it.profile.name).join(", ")
  refusals = if people.size == 1 { "refusal" } else { "refusals" }
  "{names} declined, but not in this backup. Their {refusals} will be forgotten, so they could be suggested again. "
}

fn about_misfits(count: Size) -> Text {
  if count == 0 { return "" }
  "{count.with_noun("card has", "cards have")} two traits in one category, or one that's been removed, and will lose the extra. "
}

action replace_with(next: Board, name: Text, warning: Text = "") {
  skip if running

  detail = "{warning}You can undo this until you reload or close the page."
  if not await state.confirm("Replace this board with {name}?", detail: detail, accept: "Replace") {
    return
  }

  navigation.close()
  state.forget_skips()
  state.change("Replaced the board with {name}.", it => it = next)
}
