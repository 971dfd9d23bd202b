// Whom to invite next. The search proposes people, and `admit`, which is proved, decides.
import ./board { Board }
import ./catalog { Pair }
import ./coverage { is_taken, open_gaps }
import ./roster { Volunteer, VolunteerId }
import ./search

// `fills` leaves out what the earlier suggestions fill, so that the numbers add up.
pub data Suggestion { person: Volunteer, fills: List<Pair> }

// `is_best` is true if the search has ruled out every other choice of people to go with the pins.
pub data Plan { suggestions: List<Suggestion>, left_open: List<Pair>, is_best: Bool }

pub fn Plan.gaps_filled(self) -> Int { @suggestions.sum(it => it.fills.size) }

pub fn Plan.ids(self) -> List<VolunteerId> { @suggestions.map(it => it.person.id) }

spec fn accounted_for(plan: Plan) -> Int {
  plan.suggestions.sum(it => it.fills.size) + plan.left_open.size
}

pub spec fn is_credited_once(plan: Plan, gaps: [Pair]) -> Bool {
  every at, it in plan.suggestions {
    every pair: Pair {
      it.fills.has(pair)
        == (gaps.has(pair)
          and it.person.covers(pair)
          and every earlier in 0..at { not plan.suggestions[earlier].person.covers(pair) })
    }
  }
}

// Anyone who isn't listed comes after all who are.
pub spec fn turn_of(id: VolunteerId, turns: [VolunteerId]) -> Int { turns.find(id) else turns.size }

// The plan has its people in this order, and no gap goes to one of them ahead of their turn.
pub spec fn keeps_turns(plan: Plan, turns: [VolunteerId], people: [Volunteer]) -> Bool {
  every later, it in plan.suggestions {
    turn = turn_of(it.person.id, turns)
    (every earlier in 0..later { turn_of(plan.suggestions[earlier].person.id, turns) <= turn })
      and every pair in it.fills {
        every person in people {
          if person.covers(pair) { turn <= turn_of(person.id, turns) }
        }
      }
  }
}

pub spec fn who_can_be_asked(board: Board, skipped: [VolunteerId]) -> [Volunteer] {
  board.roster.volunteers.filter(it => {
    it.stage == :waiting and (board.pins.has(it.id) or not skipped.has(it.id))
  })
}

// This person is pinned and isn't in the plan, or has a gap that it leaves open.
pub spec fn is_left_out(plan: Plan, person: Volunteer, pins: [VolunteerId]) -> Bool {
  (pins.has(person.id) and not plan.suggestions.any(it => it.person == person))
    or plan.left_open.any(pair => person.covers(pair))
}

// Someone who has a turn is only left out if every place has gone to those who come before them.
pub spec fn passes_nobody_over(
  plan: Plan,
  turns: [VolunteerId],
  people: [Volunteer],
  pins: [VolunteerId],
  places: Int,
) -> Bool {
  every person in people {
    if turns.has(person.id) and is_left_out(plan, person, pins) {
      plan.suggestions.size >= places and every it in plan.suggestions {
        turn_of(it.person.id, turns) < turn_of(person.id, turns)
      }
    }
  }
}

// Pinned people go first, and then those of `previous`. The search only gets the places that they
// leave.
pub fn suggest(board: Board, skipped: [VolunteerId], previous: Plan? = none) -> Plan {
  spec held = board.roster.volunteers.count(it => it.stage is :active | :invited)
  claim result.suggestions.size <= max(0, board.roster.places - held)
  claim every it in result.suggestions {
    board.roster.volunteers.has(it.person)
      and it.person.stage == :waiting
      and (board.pins.has(it.person.id) or not skipped.has(it.person.id))
  }

  // Nobody takes up two of the free places.
  claim every later in 0..result.suggestions.size {
    every earlier in 0..later {
      result.suggestions[earlier].person != result.suggestions[later].person
    }
  }

  // Nobody who said no is asked again.
  claim every person in board.roster.volunteers {
    if person.stage == :declined { not result.ids().has(person.id) }
  }

  // Without a pin, no invitation is for nothing. None is for the sake of a pair that can't exist.
  claim every it in result.suggestions { board.pins.has(it.person.id) or not it.fills.is_empty() }
  claim every it in result.suggestions {
    every pair in it.fills {
      it.person.covers(pair)
        and open_gaps(board).has(pair)
        and not board.catalog.impossible.has(pair)
    }
  }

  claim accounted_for(result) == open_gaps(board).size

  // What's left open is exactly the open gaps that no suggested person has.
  claim every pair: Pair {
    result.left_open.has(pair)
      == (open_gaps(board).has(pair) and not result.suggestions.any(it => it.person.covers(pair)))
  }

  // Each gap is credited once, to the first suggested person who has it.
  claim is_credited_once(result, open_gaps(board))
  claim result.left_open.all_distinct(pair => pair)
  claim every it in result.suggestions { it.fills.all_distinct(pair => pair) }

  // A place is only left empty if nobody who could be asked would fill another gap.
  claim if result.suggestions.size < board.roster.places - held {
    every person in board.roster.volunteers {
      if person.stage == :waiting and not skipped.has(person.id) {
        every pair in result.left_open { not person.covers(pair) }
      }
    }
  }

  // Pinned people head the list in the order of their pins, for as long as there are places.
  spec askable = who_can_be_asked(board, skipped)
  claim keeps_turns(result, board.pins, askable)
  claim passes_nobody_over(result, board.pins, askable, board.pins, board.roster.places - held)

  // So a place that was promised to someone who's waiting never goes to someone without a pin.
  claim every person in board.roster.volunteers {
    if person.stage == :waiting and board.pins.has(person.id) {
      result.ids().has(person.id) or result.ids().all(id => board.pins.has(id))
    }
  }

  // After the pins, those from the previous plan who can still be asked keep their turns, and their
  // gaps are filled.
  spec listed = board.pins + (previous?.ids() else [])
  claim keeps_turns(result, listed, askable)
  claim passes_nobody_over(result, listed, askable, board.pins, board.roster.places - held)

  gaps = open_gaps(board)
  places = board.roster.free_places()
  candidates = board.roster.volunteers.filter(it => {
    it.stage == :waiting and (board.pins.has(it.id) or not skipped.has(it.id))
  })

  kept = board.pins + (previous?.ids() else [])
  start = admit(candidates, kept, gaps, places, board.pins)
  (favorites, is_best) = propose(candidates, start.left_open, places - start.suggestions.size)
  turns = kept + favorites + candidates.map(it => it.id)

  prove turns[..listed.size] == listed
  prove every id: VolunteerId {
    turn_of(id, board.pins) == min(turn_of(id, listed), board.pins.size)
  }

  prove every id: VolunteerId { turn_of(id, listed) == min(turn_of(id, turns), listed.size) }

  // The rest of a best choice is still the best once some of its people are invited.
  Plan {
    ..admit(candidates, turns, gaps, places, board.pins),
    is_best: previous?.is_best else is_best,
  }
}

// A plan keeps its word: if it's accepted at once, everyone in it is invited, and the gaps that are
// still open are those that it said would be.
pub fn plans_come_true(
  board: Board,
  skipped: [VolunteerId],
  previous: Plan?,
  now: Moment,
) -> ProofOnly<Bool> {
  claim result

  plan = suggest(board, skipped, previous: previous)
  var after = copy board
  ids = plan.ids()
  after.invite(ids, now)
  prove every before in board.roster.volunteers {
    ids.has(before.id) == plan.suggestions.any(it => it.person == before)
  }

  prove every pair: Pair {
    is_taken(after, pair)
      == (is_taken(board, pair) or plan.suggestions.any(it => it.person.covers(pair)))
  }

  still_open = open_gaps(after)

  proof_only(
    after.roster.volunteers.all(it => it.stage == :invited or not ids.has(it.id))
      and every pair: Pair { still_open.has(pair) == plan.left_open.has(pair) }
  )
}

fn propose(candidates: [Volunteer], gaps: [Pair], places: Int) -> (List<VolunteerId>, Bool) {
  numbers = List.filled_by(gaps.size, at => at)
  offers = candidates.map(person => numbers.filter(at => person.covers(gaps[at])))
  answer = search.best_offers(offers, gaps.size, places)
  (answer.chosen.map(at => candidates[at].id), answer.is_best)
}

// Takes each person in turn who's pinned or fills a gap that's still open, until the places run
// out.
fn admit(
  people: [Volunteer],
  turns: [VolunteerId],
  gaps: [Pair],
  places: Int,
  pins: [VolunteerId],
) -> Plan {
  proved require every one in people {
    every other in people { one.id != other.id or one == other }
  }

  proved require gaps.all_distinct(pair => pair)
  claim result.suggestions.size <= max(0, places)
  claim every it in result.suggestions {
    people.has(it.person) and (pins.has(it.person.id) or not it.fills.is_empty())
  }

  claim every it in result.suggestions {
    every pair in it.fills { gaps.has(pair) and it.person.covers(pair) }
  }

  claim every later in 0..result.suggestions.size {
    every earlier in 0..later {
      result.suggestions[earlier].person != result.suggestions[later].person
    }
  }

  claim accounted_for(result) == gaps.size
  claim every pair: Pair {
    result.left_open.has(pair)
      == (gaps.has(pair) and not result.suggestions.any(it => it.person.covers(pair)))
  }

  claim is_credited_once(result, gaps)
  claim result.left_open.all_distinct(pair => pair)
  claim every it in result.suggestions { it.fills.all_distinct(pair => pair) }
  claim if result.suggestions.size < places {
    every person in people {
      if turns.has(person.id) {
        every pair in result.left_open { not person.covers(pair) }
      }
    }
  }

  claim keeps_turns(result, turns, people)
  claim passes_nobody_over(result, turns, people, pins, places)

  var plan = Plan { suggestions: [], left_open: gaps, is_best: false }
  for done, id in turns {
    invariant every it in plan.suggestions { turn_of(it.person.id, turns) < done }
    invariant keeps_turns(plan, turns, people)
    invariant every later in 0..plan.suggestions.size {
      every earlier in 0..later {
        plan.suggestions[earlier].person != plan.suggestions[later].person
      }
    }

    invariant every it in people {
      if turn_of(it.id, turns) < done { not is_left_out(plan, it, pins) }
    }

    // Someone who's been taken has nothing left to fill, so no gap can get them taken again.
    invariant every it in plan.suggestions {
      every pair in plan.left_open { not it.person.covers(pair) }
    }

    if plan.suggestions.size >= places { break }
    person = people.first_where(it => it.id == id) else continue
    (fills, rest) = split_gaps(plan.left_open, person)
    is_owed = pins.has(id) and not plan.suggestions.any(it => it.person.id == id)
    if fills.is_empty() and not is_owed { continue }
    plan.left_open = rest
    plan.suggestions.push(Suggestion { person, fills })
  }

  plan
}

// Returns the gaps that this person would fill, and then the others.
fn split_gaps(gaps: [Pair], person: Volunteer) -> (List<Pair>, List<Pair>) {
  claim result.0.size + result.1.size == gaps.size
  claim every pair in gaps {
    if person.covers(pair) { result.0.has(pair) } else { result.1.has(pair) }
  }

  claim if gaps.all_distinct(pair => pair) {
    result.0.all_distinct(pair => pair) and result.1.all_distinct(pair => pair)
  }

  claim every pair in result.0 { gaps.has(pair) and person.covers(pair) }
  claim every pair in result.1 { gaps.has(pair) and not person.covers(pair) }

  var filled = List<Pair>(), rest = List<Pair>()
  for done, pair in gaps {
    invariant filled == gaps[..done].filter(it => person.covers(it))
    invariant rest == gaps[..done].filter(it => not person.covers(it))

    if person.covers(pair) { filled.push(pair) } else { rest.push(pair) }
  }

  (filled, rest)
}
