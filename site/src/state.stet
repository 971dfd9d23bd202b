// The board that's saved in this browser, and all that follows from it.
import storage
import ./rules/coverage
import ./rules/sample { sample_board }

var sample = sample_board(Clock.now())
live saved = storage.slot("board", @sample)

pub live board = @saved.value
pub live tallies = coverage.tally(@board)
pub live tally_of = Map.of(@tallies, it => (it.pair, it))
