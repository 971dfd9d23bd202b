// The board that's saved in this browser, and all that follows from it.
import ./rules/board { Board }
import ./rules/coverage
import ./rules/roster { VolunteerId }
import ./rules/sample { sample_board }
import ./rules/suggestions { suggest }

import storage
import widgets/toasts

var sample = sample_board(Clock.now())
live saved = storage.slot("board", @sample)

// The people to leave out of the suggestions until the page is next opened.
pub var skipped: List<VolunteerId> = []

pub live board = @saved.value
pub live tallies = coverage.tally(@board)
pub live tally_of = Map.of(@tallies, it => (it.pair, it))
pub live plan = suggest(@board, @skipped)

pub fn skip(id: VolunteerId) { @skipped.push(id) }

pub fn forget_skips() { @skipped = [] }

// Every change to the board comes through here. `news` says what was done.
pub fn change<E>(news: Str, make_change: pure fn(edit Board) fails E) fails E {
  is_changed = @saved.change(it => {
    before = copy it
    make_change(edit it)
    it != before
  })

  if is_changed { toasts.show(news) }
}
