// The words that an import's claims are written in. None of this runs.
import unicode
import ../columns { Purpose, person_in }
import ../identity { is_same_person, person_key, shares_address }
import ../roster { Profile, Stage, Volunteer }
import ../sheet { Row }
import ./rows { has_bad_address, read_stage }

// A file may be older than the board, so the only move that it can make is to record a refusal, and
// it never moves an active tester.
pub spec fn keeps_stages(before: [Volunteer], after: [Volunteer]) -> Bool {
  before.size <= after.size and every at, it in before {
    after[at].id == it.id
      and (after[at].stage == it.stage or (it.stage != :active and after[at].stage == :declined))
  }
}

// No card is renamed or loses its address, and a refusal that has none isn't given one.
pub spec fn keeps_identities(before: [Volunteer], after: [Volunteer]) -> Bool {
  before.size <= after.size and every at, it in before {
    after[at].profile.name == it.profile.name
      and (it.stage != :declined or after[at].stage == :declined)
      and if it.stage == :declined or not unicode.lower(it.profile.email).is_empty() {
        unicode.lower(after[at].profile.email) == unicode.lower(it.profile.email)
      }
  }
}

// None of the cards from position `first` on is for someone who has an earlier one.
pub spec fn are_newcomers(cards: [Volunteer], first: Int) -> Bool {
  opaque

  every later, card in cards {
    every earlier in 0..later {
      later < first or not is_same_person(card.profile, cards[earlier].profile)
    }
  }
}

// Whether the board would know this person for one who declined, if they were offered again.
pub spec fn has_refused(cards: [Volunteer], person: Profile) -> Bool {
  any it in cards { it.stage == :declined and is_same_person(person, it.profile) }
}

// The card at this position has the person's address, or else no other card could be theirs.
pub spec fn is_surely_theirs(cards: [Volunteer], at: Int, person: Profile) -> Bool {
  every other, it in cards {
    if other == at {
      is_same_person(person, it.profile)
    } else {
      shares_address(person, cards[at].profile) or not is_same_person(person, it.profile)
    }
  }
}

// The card is this person's, under their address if they gave one, and is declined if they said
// no, unless they're an active tester.
spec fn records(card: Volunteer, given: Profile, stage: Stage) -> Bool {
  (stage != :declined or card.stage is :declined | :active)
    and if unicode.lower(given.email).is_empty() {
      person_key(card.profile.name) == person_key(given.name)
    } else {
      unicode.lower(card.profile.email) == unicode.lower(given.email)
    }
}

pub spec fn is_recorded(cards: [Volunteer], given: Profile, stage: Stage) -> Bool {
  opaque

  any it in cards { records(it, given, stage) }
}

// Two cards have this name, or a refusal that has no address does.
pub spec fn is_unclear(cards: [Volunteer], name: Str) -> Bool {
  opaque

  any at, it in cards {
    person_key(it.profile.name) == person_key(name)
      and ((it.stage == :declined and unicode.lower(it.profile.email).is_empty())
        or any earlier in 0..at { person_key(cards[earlier].profile.name) == person_key(name) })
  }
}

// If the row's address and stage can be read, it has a card, unless it's unclear whose row it is.
// `before` has the cards as they were before the import.
pub spec fn is_taken_in(
  before: [Volunteer],
  cards: [Volunteer],
  row: Row,
  purposes: [Purpose],
) -> Bool {
  person = person_in(row, purposes)
  if not has_bad_address(person) and read_stage(row, purposes) returns stage {
    is_recorded(cards, person, stage)
      or if person.name.is_empty() {
        not before.any(it => shares_address(person, it.profile))
      } else {
        is_unclear(cards, person.name)
      }
  }
}

pub spec fn are_named(cards: [Volunteer], first: Int) -> Bool {
  every at, it in cards { at < first or not it.profile.name.is_empty() }
}
