// Which pairs of traits are being tested, and which of them rest on one person.
import ./board { Board }
import ./catalog { Pair }
import ./roster { Stage, Volunteer, VolunteerId }

// A gap stays a gap while its tester is only invited, but it doesn't need a second invitation.
pub table Status | label: Str            | is_gap: Bool {
  covered        | "Two or more testers" | false
  fragile        | "One tester"          | false
  invited        | "Invited only"        | true
  open           | "Open gap"            | true
}

// How many people at each stage have both traits of a pair, and haven't had it struck out.
pub data Tally { key pair: Pair, active: Size, invited: Size, waiting: Size }

pub fn Tally.status(self) -> Status {
  claim result.is_gap == (@active == 0)
  claim (result == :invited) == (@active == 0 and @invited > 0)
  claim (result == :fragile) == (@active == 1)

  match (@active, @invited) {
    (0, 0) => :open
    (0, _) => :invited
    (1, _) => :fragile
    else => :covered
  }
}

spec fn testers(board: Board, pair: Pair, stage: Stage) -> Int {
  claim (result > 0) == any it in board.roster.volunteers { it.stage == stage and it.covers(pair) }

  board.roster.volunteers.count(it => {
    it.stage == stage
      and it.profile.traits.has(pair.low)
      and it.profile.traits.has(pair.high)
      and not it.struck.has(pair)
  })
}

fn count_at(board: Board, pair: Pair, stage: Stage) -> Size {
  claim result == testers(board, pair, stage)

  board.roster.volunteers.count(it => it.stage == stage and it.covers(pair))
}

pub fn tally(board: Board) -> List<Tally> {
  claim result.map(it => it.pair) == board.catalog.possible_pairs()
  claim every it in result { not board.catalog.impossible.has(it.pair) }
  claim every it in result { it.active == testers(board, it.pair, :active) }
  claim every it in result { it.invited == testers(board, it.pair, :invited) }
  claim every it in result { it.waiting == testers(board, it.pair, :waiting) }

  board.catalog.possible_pairs().map(pair => Tally {
    pair,
    active: count_at(board, pair, :active),
    invited: count_at(board, pair, :invited),
    waiting: count_at(board, pair, :waiting),
  })
}

// The pairs that have no active tester.
pub fn gaps(board: Board) -> List<Pair> {
  claim every pair: Pair {
    result.has(pair)
      == (board.catalog.possible_pairs().has(pair) and testers(board, pair, :active) == 0)
  }

  claim result.all_distinct(pair => pair)

  active = board.roster.at_stage(:active)

  // This step keeps the proof quick.
  prove every pair: Pair {
    active.any(it => it.covers(pair)) == (testers(board, pair, :active) > 0)
  }

  board.catalog.possible_pairs().filter(pair => not active.any(it => it.covers(pair)))
}

// Whether someone who holds a place has this pair.
pub spec fn is_taken(board: Board, pair: Pair) -> Bool {
  any it in board.roster.volunteers { it.stage is :active | :invited and it.covers(pair) }
}

// The gaps that nobody has been invited to fill.
pub fn open_gaps(board: Board) -> List<Pair> {
  claim every pair: Pair {
    result.has(pair)
      == (board.catalog.possible_pairs().has(pair)
        and testers(board, pair, :active) == 0
        and testers(board, pair, :invited) == 0)
  }

  claim every pair: Pair {
    result.has(pair) == (board.catalog.possible_pairs().has(pair) and not is_taken(board, pair))
  }

  claim result.all_distinct(pair => pair)

  holders = board.roster.volunteers.filter(it => it.stage.holds_place)

  // This step keeps the proof quick.
  prove every pair: Pair { holders.any(it => it.covers(pair)) == is_taken(board, pair) }
  board.catalog.possible_pairs().filter(pair => not holders.any(it => it.covers(pair)))
}

// The pairs that would go untested if this person left.
pub fn sole_pairs(board: Board, person: Volunteer) -> List<Pair> {
  claim every pair: Pair {
    result.has(pair)
      == (person.stage == :active
        and person.covers(pair)
        and board.catalog.possible_pairs().has(pair)
        and every other in board.roster.volunteers {
          if other.stage == :active and other.covers(pair) { other.id == person.id }
        })
  }

  claim result.all_distinct(pair => pair)

  if person.stage != :active { return [] }
  others = board.roster.volunteers.filter(it => it.stage == :active and it.id != person.id)
  board.catalog.possible_pairs().filter(pair => {
    person.covers(pair) and not others.any(it => it.covers(pair))
  })
}

// Nobody's departure comes as a surprise: each pair that it leaves untested was marked beforehand.
pub proof fn departures_are_foreseen(
  board: Board,
  person: Volunteer,
  pair: Pair,
  to: Stage,
  now: Moment,
) {
  require board.roster.volunteers.has(person) and board.catalog.possible_pairs().has(pair)
  claim if testers(board, pair, :active) > 0 and not sole_pairs(board, person).has(pair) {
    testers(after_move(board, person.id, to, now), pair, :active) > 0
  }

  // And no mark is a false alarm.
  claim if sole_pairs(board, person).has(pair) and to != :active {
    testers(after_move(board, person.id, to, now), pair, :active) == 0
  }
}

fn after_move(take board: Board, id: VolunteerId, to: Stage, now: Moment) -> Board {
  board.move(id, to, now)
  board
}
