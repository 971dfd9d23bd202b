// Keeps the suggestions steady while they're being invited. It goes by how the board has changed,
// so it doesn't matter which control, or which tab, made the change.
import ./board { Board, lasting_pins }
import ./catalog { Pair }
import ./coverage { is_taken, open_gaps }
import ./roster { Volunteer, VolunteerId }
import ./suggestions { Plan, count_among, is_credited_once, keeps_turns, suggest, turn_of }

// What a plan is worked out from. The search is left until a screen needs it.
pub type Shortlist { board: Board, skipped: List<VolunteerId>, previous: Plan? = none }

pub fn Shortlist.new(board: Board, skipped: [VolunteerId]) -> Shortlist {
  Shortlist { board, skipped }
}

pub fn Shortlist.plan(self) -> Plan { suggest(@board, @skipped, previous: @previous) }

// The list carries on if all that has happened is that some of its people were invited.
pub fn Shortlist.follow(self, board: Board, skipped: [VolunteerId]) -> Shortlist {
  claim identical(result.board, board) and result.skipped == skipped
  claim every person in @board.roster.volunteers {
    if person.stage == :waiting
        and skipped == @skipped
        and is_invitation(@board, person, board)
        and @plan() returns plan
        and plan.ids().has(person.id) {
      result.previous == plan
    }
  }

  if skipped != @skipped or not only_invites(@board, board) { return Shortlist(board, skipped) }
  (before, after) = (@board.roster.volunteers, board.roster.volunteers)
  if every at, it in before { it.stage == after[at].stage } { return Shortlist { ..self, board } }

  plan = @plan()
  ids = plan.ids()
  were_suggested = every at, it in before { it.stage == after[at].stage or ids.has(it.id) }
  Shortlist { board, skipped, previous: if were_suggested { plan } else { none } }
}

// The dates on the cards aren't compared, since each tab has its own for an unsaved sample.
fn only_invites(before: Board, after: Board) -> Bool {
  before.catalog == after.catalog
    and before.roster.places == after.roster.places
    and before.roster.volunteers.size == after.roster.volunteers.size
    and lasting_pins(before.pins, after.roster) == after.pins
    and every at, was in before.roster.volunteers {
      card = after.roster.volunteers[at]
      card.id == was.id
        and card.profile == was.profile
        and card.struck == was.struck
        and (card.stage == was.stage or (was.stage == :waiting and card.stage == :invited))
    }
}

// The only difference between the boards is that this person has been invited, and so has no pin.
spec fn is_invitation(before: Board, person: Volunteer, after: Board) -> Bool {
  identical(after.catalog, before.catalog)
    and after.pins == before.pins.filter(id => id != person.id)
    and after.roster.places == before.roster.places
    and after.roster.volunteers.size == before.roster.volunteers.size
    and every at, was in before.roster.volunteers {
      card = after.roster.volunteers[at]
      card
        == if was == person { Volunteer { ..was, stage: :invited, since: card.since } } else { was }
    }
}

// What someone who has written to everyone in a plan needs of the next one, once they've recorded
// that this person is invited.
spec fn carries_on(before: Plan, invited: Volunteer, after: Plan) -> Bool {
  // The others stay for just as long as they add a gap.
  before.suggestions.all(it => {
    after.suggestions.any(other => other.person == it.person)
      == it.fills.any(pair => not invited.covers(pair))
  })
    // They're in the same order, ahead of anyone new.
    and (every later, it in after.suggestions {
      every was in 0..before.suggestions.size {
        if before.suggestions[was].person == it.person {
          every earlier in 0..later {
            any at in 0..was {
              before.suggestions[at].person == after.suggestions[earlier].person
            }
          }
        }
      }
    })
    // Someone new can only have the place of someone who dropped out.
    and (after.suggestions.size < before.suggestions.size
      or after.suggestions.all(it => before.suggestions.any(other => other.person == it.person)))
    // So accepting them one at a time leaves no gap open that accepting them all would fill.
    and after.left_open.all(pair => before.left_open.has(pair))
}

// That holds whether they're invited from the list, or their card is moved by hand.
pub fn invitations_keep_the_list(
  list: Shortlist,
  person: Volunteer,
  is_by_hand: Bool,
  now: Moment,
) -> ProofOnly<Bool> {
  claim result

  before = list.plan()
  if not before.suggestions.any(it => it.person == person) { return proof_only(true) }
  prove every later, it in before.suggestions {
    every earlier in 0..later { before.ids()[earlier] != it.person.id }
  }

  prove every at, it in before.suggestions { turn_of(it.person.id, before.ids()) == at }
  var board = copy list.board
  if is_by_hand { board.move(person.id, :invited, now) } else { board.invite([person.id], now) }
  prove is_invitation(list.board, person, board)
  next = list.follow(board, list.skipped)
  prove next.previous == before
  (gaps, gaps_left, after) = (open_gaps(list.board), open_gaps(board), next.plan())
  proof invitations_take_gaps(list.board, person, board)
  spec askable =
    board.roster.volunteers.filter(it => it.stage == :waiting and not list.skipped.has(it.id))
  prove every it in before.suggestions { askable.has(it.person) == (it.person != person) }
  prove every it in after.suggestions { askable.has(it.person) }
  prove before.ids().has(person.id) and not askable.any(it => it.id == person.id)
  prove count_among(before.ids(), askable) < before.suggestions.size
  prove count_among(before.ids(), askable) <= board.roster.places - board.roster.places_held()
  prove every it in askable {
    if before.ids().has(it.id) {
      every pair in after.left_open { not it.covers(pair) }
    }
  }

  proof turns_carry_on(before, person, after, gaps, gaps_left, askable)
  proof_only(carries_on(before, person, after))
}

proof fn invitations_take_gaps(board: Board, person: Volunteer, next: Board) {
  require board.roster.volunteers.has(person)
    and person.stage == :waiting
    and is_invitation(board, person, next)
  claim next.roster.places_held() == board.roster.places_held() + 1
  claim every pair: Pair {
    is_taken(next, pair) == (is_taken(board, pair) or person.covers(pair))
  }
}

// Each gap that's left goes to the same person as before, since nobody jumps their turn.
proof fn turns_carry_on(
  before: Plan,
  person: Volunteer,
  after: Plan,
  gaps: [Pair],
  gaps_left: [Pair],
  askable: [Volunteer],
) {
  require every pair: Pair {
    gaps_left.has(pair) == (gaps.has(pair) and not person.covers(pair))
  }

  require is_credited_once(before, gaps) and is_credited_once(after, gaps_left)
  require every pair: Pair {
    before.left_open.has(pair)
      == (gaps.has(pair) and not before.suggestions.any(it => it.person.covers(pair)))
  }

  require every pair: Pair {
    after.left_open.has(pair)
      == (gaps_left.has(pair) and not after.suggestions.any(it => it.person.covers(pair)))
  }

  require every it in after.suggestions { askable.has(it.person) and not it.fills.is_empty() }
  require every it in before.suggestions { it.person == person or askable.has(it.person) }
  require every it in before.suggestions {
    every other in askable {
      if other.id == it.person.id { other == it.person }
    }
  }

  require every at, it in before.suggestions { turn_of(it.person.id, before.ids()) == at }
  require every later, it in after.suggestions {
    every earlier in 0..later { after.suggestions[earlier].person != it.person }
  }

  require keeps_turns(after, before.ids(), askable)
  require every it in before.suggestions {
    every pair in after.left_open { not it.person.covers(pair) }
  }

  require after.suggestions.size < before.suggestions.size or every it in askable {
    every pair in before.left_open { not it.covers(pair) }
  }

  claim carries_on(before, person, after)

  prove every pair in after.left_open { before.left_open.has(pair) }
  prove every it in after.suggestions {
    turn = turn_of(it.person.id, before.ids())
    turn == before.suggestions.size or before.suggestions[turn].person == it.person
  }

  prove every it in after.suggestions {
    every pair in it.fills {
      every was in before.suggestions {
        if was.fills.has(pair) { was.person == it.person }
      }
    }
  }

  prove every it in before.suggestions {
    every pair in it.fills {
      person.covers(pair) or after.suggestions.any(other => other.fills.has(pair))
    }
  }

  prove every it in after.suggestions {
    every was in before.suggestions {
      if was.person == it.person {
        every pair in it.fills { was.fills.has(pair) }
      }
    }
  }

  prove every it in after.suggestions {
    before.left_open.has(it.fills[0]) or before.suggestions.any(was => was.fills.has(it.fills[0]))
  }

  prove every later, it in after.suggestions {
    every earlier in 0..later {
      turn = turn_of(it.person.id, before.ids())
      turn == before.suggestions.size
        or turn_of(after.suggestions[earlier].person.id, before.ids()) < turn
    }
  }
}
