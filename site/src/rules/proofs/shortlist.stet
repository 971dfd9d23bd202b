// Proves that inviting one suggested person leaves the rest of the list steady. None of this runs.
part of shortlist

import ../board { is_unplaced }
import ../catalog { Pair }
import ../coverage { is_taken, open_gaps }
import ../suggestions {
  is_credited_once, is_left_out, keeps_turns, passes_nobody_over, turn_of, who_can_be_asked,
}

// What someone who has written to everyone in a plan needs of the next one, once they've recorded
// that this person is invited.
spec fn carries_on(before: Plan, invited: Volunteer, pins: [VolunteerId], after: Plan) -> Bool {
  // The others stay for just as long as they're pinned or add a gap.
  before.suggestions.all(it => {
    after.suggestions.any(other => other.person == it.person)
      == ((it.person != invited and pins.has(it.person.id))
        or it.fills.any(pair => not invited.covers(pair)))
  })
    // They're in the same order, ahead of anyone new.
    and (every later, it in after.suggestions {
      every was in 0..before.suggestions.size {
        if before.suggestions[was].person == it.person {
          every earlier in 0..later {
            any at in 0..was {
              before.suggestions[at].person == after.suggestions[earlier].person
            }
          }
        }
      }
    })
    // Someone new can only have the place of someone who dropped out.
    and (after.suggestions.size < before.suggestions.size
      or after.suggestions.all(it => before.suggestions.any(other => other.person == it.person)))
    // So accepting them one at a time leaves no gap open that accepting them all would fill.
    and after.left_open.all(pair => before.left_open.has(pair))
}

// The claim that the rest of this file proves. The list carries on whether they're invited from it,
// or their card is moved by hand.
pub fn invitations_keep_the_list(
  list: Shortlist,
  person: Volunteer,
  is_by_hand: Bool,
  now: Moment,
) -> ProofOnly<Bool> {
  claim result

  before = list.plan()
  if not before.suggestions.any(it => it.person == person) { return proof_only(true) }
  prove every later, it in before.suggestions {
    every earlier in 0..later { before.ids()[earlier] != it.person.id }
  }

  var board = copy list.board
  if is_by_hand { board.move(person.id, :invited, now) } else { board.invite([person.id], now) }
  proof filter_same(list.board.pins, id => is_unplaced(board.roster, id), id => id != person.id)
  prove is_invitation(list.board, person, board)
  next = list.follow(board, list.skipped)
  prove next.previous == before
  (gaps, gaps_left, after) = (open_gaps(list.board), open_gaps(board), next.plan())
  proof invitations_take_gaps(list.board, person, board)
  proof invitations_leave_the_rest(list.board, person, board, list.skipped)
  spec asked = who_can_be_asked(list.board, list.skipped)
  spec askable = who_can_be_asked(board, list.skipped)
  spec places = list.board.roster.places - list.board.roster.places_held()
  prove every it in before.suggestions { asked.has(it.person) }
  proof pins_already_lead(before, list.board.pins, person.id, board.pins, asked, askable, places)
  proof places_go_round(before, person, after, board.pins, askable, places)
  proof turns_carry_on(before, person, after, gaps, gaps_left, board.pins, askable)
  proof_only(carries_on(before, person, list.board.pins, after))
}

// Everyone else who could be asked still can be, and nobody new can.
proof fn invitations_leave_the_rest(
  board: Board,
  person: Volunteer,
  next: Board,
  skipped: [VolunteerId],
) {
  require board.roster.volunteers.has(person) and is_invitation(board, person, next)

  spec asked = who_can_be_asked(board, skipped)
  spec askable = who_can_be_asked(next, skipped)
  claim every it in asked { it == person or askable.has(it) }
  claim every it in askable { asked.has(it) and it.id != person.id }
  claim every one in asked {
    every other in asked { one.id != other.id or one == other }
  }
}

// Taking off the invited person's pin leaves any two other people in the same order.
proof fn pins_keep_their_order(pins: [VolunteerId], gone: VolunteerId) {
  spec left = pins.filter(id => id != gone)
  claim every one: VolunteerId {
    every other: VolunteerId {
      if one != gone and other != gone {
        (turn_of(one, left) <= turn_of(other, left)) == (turn_of(one, pins) <= turn_of(other, pins))
      }
    }
  }
}

// Putting the pins first doesn't reorder a plan, since it began with them.
proof fn pins_already_lead(
  before: Plan,
  pins: [VolunteerId],
  gone: VolunteerId,
  pins_left: [VolunteerId],
  asked: [Volunteer],
  askable: [Volunteer],
  places: Int,
) {
  require every at, it in before.suggestions { turn_of(it.person.id, before.ids()) == at }
  require keeps_turns(before, pins, asked) and passes_nobody_over(before, pins, asked, pins, places)
  require pins_left == pins.filter(id => id != gone)
  require every it in askable { asked.has(it) and it.id != gone }
  claim keeps_order(pins_left + before.ids(), before.ids(), askable)

  pins_keep_their_order(pins, gone)
}

// None of these people overtakes another, going from `turns` to `others`.
spec fn keeps_order(turns: [VolunteerId], others: [VolunteerId], people: [Volunteer]) -> Bool {
  every one in people {
    every other in people {
      if turn_of(one.id, turns) <= turn_of(other.id, turns) {
        turn_of(one.id, others) <= turn_of(other.id, others)
      }
    }
  }
}

// The invitation only takes one place, so there's still one for each of the others.
proof fn places_go_round(
  before: Plan,
  person: Volunteer,
  after: Plan,
  pins: [VolunteerId],
  askable: [Volunteer],
  places: Int,
) {
  require before.ids().has(person.id) and before.suggestions.size <= places
  require every it in askable { it.id != person.id }
  require every it in after.suggestions { askable.has(it.person) }
  require every one in askable {
    every other in askable { one.id != other.id or one == other }
  }

  require every later, it in after.suggestions {
    every earlier in 0..later { after.suggestions[earlier].person != it.person }
  }

  require keeps_turns(after, pins + before.ids(), askable)
  require keeps_order(pins + before.ids(), before.ids(), askable)
  require passes_nobody_over(after, pins + before.ids(), askable, pins, places - 1)
  claim keeps_turns(after, before.ids(), askable)
  claim every it in askable {
    if before.ids().has(it.id) { not is_left_out(after, it, pins) }
  }

  prove every it in askable {
    if before.ids().has(it.id) { not is_left_out(after, it, pins) }
  } by {
    if before.ids().has(it.id) and is_left_out(after, it, pins) {
      pigeonhole(after.ids() + [person.id, it.id], id => id, before.ids())
    }
  }
}

// The invitation takes one place, and takes that person's pairs out of the open gaps.
proof fn invitations_take_gaps(board: Board, person: Volunteer, next: Board) {
  require board.roster.volunteers.has(person)
    and person.stage == :waiting
    and is_invitation(board, person, next)
  claim next.roster.places_held() == board.roster.places_held() + 1
  claim every pair: Pair {
    is_taken(next, pair) == (is_taken(board, pair) or person.covers(pair))
  }
}

// Each gap that's left goes to the same person as before, since nobody jumps their turn.
proof fn turns_carry_on(
  before: Plan,
  person: Volunteer,
  after: Plan,
  gaps: [Pair],
  gaps_left: [Pair],
  pins: [VolunteerId],
  askable: [Volunteer],
) {
  require every pair: Pair {
    gaps_left.has(pair) == (gaps.has(pair) and not person.covers(pair))
  }

  require is_credited_once(before, gaps) and is_credited_once(after, gaps_left)
  require every pair: Pair {
    before.left_open.has(pair)
      == (gaps.has(pair) and not before.suggestions.any(it => it.person.covers(pair)))
  }

  require every pair: Pair {
    after.left_open.has(pair)
      == (gaps_left.has(pair) and not after.suggestions.any(it => it.person.covers(pair)))
  }

  require every it in after.suggestions {
    askable.has(it.person) and (pins.has(it.person.id) or not it.fills.is_empty())
  }

  require not askable.has(person)
  require every it in before.suggestions { it.person == person or askable.has(it.person) }
  require every it in before.suggestions {
    every other in askable {
      if other.id == it.person.id { other == it.person }
    }
  }

  require every at, it in before.suggestions { turn_of(it.person.id, before.ids()) == at }
  require every later, it in after.suggestions {
    every earlier in 0..later { after.suggestions[earlier].person != it.person }
  }

  require keeps_turns(after, before.ids(), askable)
  require every it in askable {
    if before.ids().has(it.id) { not is_left_out(after, it, pins) }
  }

  require after.suggestions.size < before.suggestions.size
    or every it in askable { not is_left_out(before, it, pins) }

  claim carries_on(before, person, pins, after)

  prove every pair in after.left_open { before.left_open.has(pair) }
  prove every it in after.suggestions {
    turn = turn_of(it.person.id, before.ids())
    turn == before.suggestions.size or before.suggestions[turn].person == it.person
  }

  prove every it in after.suggestions {
    every pair in it.fills {
      every was in before.suggestions {
        if was.fills.has(pair) { was.person == it.person }
      }
    }
  }

  prove every it in before.suggestions {
    every pair in it.fills {
      person.covers(pair) or after.suggestions.any(other => other.fills.has(pair))
    }
  }

  prove every it in after.suggestions {
    every was in before.suggestions {
      if was.person == it.person {
        every pair in it.fills { was.fills.has(pair) }
      }
    }
  }

  prove every it in after.suggestions {
    it.fills.is_empty()
      or before.left_open.has(it.fills[0])
      or before.suggestions.any(was => was.fills.has(it.fills[0]))
  }

  prove every later, it in after.suggestions {
    every earlier in 0..later {
      turn = turn_of(it.person.id, before.ids())
      turn == before.suggestions.size
        or turn_of(after.suggestions[earlier].person.id, before.ids()) < turn
    }
  }
}
