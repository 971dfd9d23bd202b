// What's lost when a backup takes the board's place.
import ./board { Board }
import ./identity { Identity, has_declined, is_declined_in }
import ./roster { Volunteer }
import ./sample { is_made_up }

// The real people who have declined, and wouldn't be known to have once the backup is restored.
pub fn forgotten_refusals(board: Board, backup: Board) -> List<Volunteer> {
  claim every it in result { board.roster.volunteers.has(it) and it.stage == :declined }
  claim every it in board.roster.volunteers {
    if it.stage == :declined {
      result.has(it)
        == (not is_made_up(it) and not is_declined_in(backup.roster.volunteers, it.profile))
    }
  }

  cards = backup.roster.volunteers
  identities = cards.map(it => Identity(it.profile))
  var forgotten = List<Volunteer>()
  for done, person in board.roster.volunteers {
    invariant every it in forgotten {
      board.roster.volunteers.has(it)
        and it.stage == :declined
        and not is_made_up(it)
        and not is_declined_in(cards, it.profile)
    }

    invariant every it in board.roster.volunteers[..done] {
      if it.stage == :declined {
        forgotten.has(it) or is_made_up(it) or is_declined_in(cards, it.profile)
      }
    }

    if person.stage != :declined or is_made_up(person) { continue }
    if not has_declined(person.profile, identities, cards) { forgotten.push(person) }
  }

  forgotten
}
