// What's lost when a backup takes the board's place.
import ./board { Board }
import ./identity { Identity, is_index_of, is_same_person, shares_address }
import ./roster { Profile, Volunteer }
import ./sample { is_made_up }

// An address is better evidence than a name, so a card that has theirs rules out any that don't.
spec fn could_be_theirs(card: Volunteer, person: Profile, cards: [Volunteer]) -> Bool {
  if cards.any(it => shares_address(person, it.profile)) {
    shares_address(person, card.profile)
  } else {
    is_same_person(person, card.profile)
  }
}

// If their name fits several cards, it takes all of those to be sure.
spec fn is_declined_in(cards: [Volunteer], person: Profile) -> Bool {
  cards.any(it => could_be_theirs(it, person, cards))
    and cards.all(it => it.stage == :declined or not could_be_theirs(it, person, cards))
}

// The real people who have declined, and wouldn't be known to have once the backup is restored.
pub fn forgotten_refusals(board: Board, backup: Board) -> List<Volunteer> {
  claim every it in result { board.roster.volunteers.has(it) and it.stage == :declined }
  claim every it in board.roster.volunteers {
    if it.stage == :declined {
      result.has(it)
        == (not is_made_up(it) and not is_declined_in(backup.roster.volunteers, it.profile))
    }
  }

  cards = backup.roster.volunteers
  identities = cards.map(it => Identity(it.profile))
  var forgotten = List<Volunteer>()
  for done, person in board.roster.volunteers {
    invariant every it in forgotten {
      board.roster.volunteers.has(it)
        and it.stage == :declined
        and not is_made_up(it)
        and not is_declined_in(cards, it.profile)
    }

    invariant every it in board.roster.volunteers[..done] {
      if it.stage == :declined {
        forgotten.has(it) or is_made_up(it) or is_declined_in(cards, it.profile)
      }
    }

    if person.stage != :declined or is_made_up(person) { continue }
    if not has_declined(person.profile, identities, cards) { forgotten.push(person) }
  }

  forgotten
}

fn has_declined(person: Profile, identities: [Identity], cards: [Volunteer]) -> Bool {
  proved require is_index_of(identities, cards)
  claim result == is_declined_in(cards, person)

  found = Identity(person).find_all_in(identities)
  not found.is_empty() and found.all(at => cards[at].stage == :declined)
}
