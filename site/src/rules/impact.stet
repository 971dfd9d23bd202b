// What difference each person makes to the coverage.
import ./board { Board }
import ./catalog { Pair }
import ./coverage { Status, Tally, sole_pairs }
import ./roster { Volunteer, VolunteerId }

// The pairs that depend on each person: those that only they test, or else the gaps that they'd
// fill.
pub fn impacts(board: Board, tallies: [Tally]) -> Map<VolunteerId, List<Pair>> {
  (awaited, open) = (pairs_with(tallies, :invited), pairs_with(tallies, :open))
  Map.of(board.roster.volunteers, person => {
    pairs = match person.stage {
      :active => sole_pairs(board, person)
      :invited => awaited.filter(pair => person.covers(pair))
      :waiting | :quiet => open.filter(pair => person.covers(pair))
      :declined => List<Pair>()
    }

    (person.id, pairs)
  })
}

fn pairs_with(tallies: [Tally], status: Status) -> List<Pair> {
  tallies.filter(it => it.status() == status).map(it => it.pair)
}

// The invited or waiting person who could take over the most of these pairs, and how many.
pub fn best_backup(board: Board, pairs: [Pair]) -> (Volunteer, Size)? {
  board.roster.volunteers
    .filter(it => it.stage is :invited | :waiting)
    .map(it => (it, pairs.count(pair => it.covers(pair))))
    .filter(((_, count)) => count > 0)
    .min_by(((person, count)) => (-count, person.stage != :invited))
}

// The impossible pairs that someone says they have. Either their card or the mark is a mistake.
pub fn conflicts(board: Board, person: Volunteer) -> List<Pair> {
  board.catalog.impossible.filter(pair => person.covers(pair))
}
