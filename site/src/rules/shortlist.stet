// Keeps the suggestions steady while they're being invited. It goes by how the board has changed,
// so it doesn't matter which control, or which tab, made the change.
import ./board { Board, lasting_pins }
import ./roster { Volunteer, VolunteerId }
import ./suggestions { Plan, suggest }

part proofs/shortlist

// What a plan is worked out from. The search is left until a screen needs it.
pub type Shortlist { board: Board, skipped: List<VolunteerId>, previous: Plan? = none }

pub fn Shortlist.new(board: Board, skipped: [VolunteerId]) -> Shortlist {
  Shortlist { board, skipped }
}

pub fn Shortlist.plan(self) -> Plan { suggest(@board, @skipped, previous: @previous) }

// The list carries on if all that has happened is that some of its people were invited.
pub fn Shortlist.follow(self, board: Board, skipped: [VolunteerId]) -> Shortlist {
  claim identical(result.board, board) and result.skipped == skipped
  claim every person in @board.roster.volunteers {
    if person.stage == :waiting
        and skipped == @skipped
        and is_invitation(@board, person, board)
        and @plan() returns plan
        and plan.ids().has(person.id) {
      result.previous == plan
    }
  }

  // Pinning or unpinning works the list out afresh.
  claim if identical(board.roster, @board.roster) and board.pins != @board.pins {
    result.previous is none
  }

  if skipped != @skipped or not only_invites(@board, board) { return Shortlist(board, skipped) }
  (before, after) = (@board.roster.volunteers, board.roster.volunteers)
  if every at, it in before { it.stage == after[at].stage } { return Shortlist { ..self, board } }

  plan = @plan()
  ids = plan.ids()
  were_suggested = every at, it in before { it.stage == after[at].stage or ids.has(it.id) }
  Shortlist { board, skipped, previous: if were_suggested { plan } else { none } }
}

// The dates on the cards aren't compared, since each tab has its own for an unsaved sample.
fn only_invites(before: Board, after: Board) -> Bool {
  before.catalog == after.catalog
    and before.roster.places == after.roster.places
    and before.roster.volunteers.size == after.roster.volunteers.size
    and lasting_pins(before.pins, after.roster) == after.pins
    and every at, was in before.roster.volunteers {
      card = after.roster.volunteers[at]
      card.id == was.id
        and card.profile == was.profile
        and card.struck == was.struck
        and (card.stage == was.stage or (was.stage == :waiting and card.stage == :invited))
    }
}

// The only difference between the boards is that this person has been invited, and so has no pin.
spec fn is_invitation(before: Board, person: Volunteer, after: Board) -> Bool {
  identical(after.catalog, before.catalog)
    and after.pins == before.pins.filter(id => id != person.id)
    and after.roster.places == before.roster.places
    and after.roster.volunteers.size == before.roster.volunteers.size
    and every at, was in before.roster.volunteers {
      card = after.roster.volunteers[at]
      card
        == if was == person { Volunteer { ..was, stage: :invited, since: card.since } } else { was }
    }
}
