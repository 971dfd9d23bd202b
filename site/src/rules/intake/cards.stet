// Gives a row's person a card, or brings theirs up to date.
import unicode
import ../board { Board }
import ../catalog { Catalog, Pair }
import ../identity { Identity, is_in_doubt, is_index_of, is_same_person }
import ../roster { Profile, Stage, Volunteer, keeps_strikes }
import ./promises {
  are_newcomers, is_recorded, is_surely_theirs, is_unclear, keeps_identities, keeps_stages,
}

pub fn yields_to_refusal(stage: Stage) -> Bool { stage is :waiting | :invited | :quiet }

// Puts a row's person on the board, and returns true if they're new to it. `original` has the cards
// as they were before the import.
pub fn enter(
  edit board: Board,
  edit identities: List<Identity>,
  original: [Volunteer],
  given: Profile,
  stage: Stage,
  now: Moment,
) -> Bool {
  proved require is_index_of(identities, board.roster.volunteers)
  proved require not is_in_doubt(board.roster.volunteers, given)
  claim keeps_identities(old board.roster.volunteers, board.roster.volunteers)
  claim is_index_of(identities, board.roster.volunteers)
  claim keeps_stages(old board.roster.volunteers, board.roster.volunteers)
  claim if keeps_strikes(original, old board.roster.volunteers) {
    keeps_strikes(original, board.roster.volunteers)
  }

  claim board.roster.volunteers.size
    == old board.roster.volunteers.size + if result { 1 } else { 0 }
  claim every first: Int {
    if are_newcomers(old board.roster.volunteers, first) {
      are_newcomers(board.roster.volunteers, first)
    }
  }

  claim board.catalog == old board.catalog and board.roster.places == old board.roster.places
  claim board.pins == old board.pins

  // It never guesses between namesakes, which could give one of them the other's traits or refusal.
  claim every at, before in old board.roster.volunteers {
    board.roster.volunteers[at] == before
      or is_surely_theirs(old board.roster.volunteers, at, given)
  }

  claim is_recorded(board.roster.volunteers, given, stage)
  claim every other: Profile {
    every said: Stage {
      if is_recorded(old board.roster.volunteers, other, said) {
        is_recorded(board.roster.volunteers, other, said)
      }
    }
  }

  claim every other: Profile {
    if is_unclear(old board.roster.volunteers, other.name) {
      is_unclear(board.roster.volunteers, other.name)
    }
  }

  at = Identity(given).find_in(identities) else {
    board.add_volunteer(given, stage, now)
    identities.push(Identity(given))
    return true
  }

  profile = revised(board.catalog, board.roster.volunteers[at].profile, given)
  revise(edit board, at, profile, original.get(at)?.struck else [], stage, now)
  prove is_same_person(given, board.roster.volunteers[at].profile)
  identities[at] = Identity(profile)
  false
}

fn revise(
  edit board: Board,
  at: Int,
  profile: Profile,
  strikes: [Pair],
  stage: Stage,
  now: Moment,
) {
  proved require 0 <= at < board.roster.volunteers.size
  claim board.roster.volunteers.size == old board.roster.volunteers.size
  claim keeps_stages(old board.roster.volunteers, board.roster.volunteers)
  claim every place, before in old board.roster.volunteers {
    if place != at { board.roster.volunteers[place] == before }
  }

  claim board.roster.volunteers[at].profile.name == profile.name
    and board.roster.volunteers[at].profile.email == profile.email
  claim every pair: Pair {
    board.roster.volunteers[at].struck.has(pair)
      == (board.roster.volunteers[at].has_both(pair)
        and (strikes.has(pair) or (old board.roster.volunteers[at].struck).has(pair)))
  }

  claim stage != :declined or board.roster.volunteers[at].stage is :declined | :active
  claim board.catalog == old board.catalog and board.roster.places == old board.roster.places
  claim board.pins == old board.pins
  claim if stage != :declined {
    board.roster.volunteers[at].stage == old board.roster.volunteers[at].stage
  }

  id = board.roster.volunteers[at].id
  board.update_volunteer(id, profile)

  // If they signed up twice, their earlier row may have taken off a trait that this one gives back.
  for pair in strikes { board.set_struck(id, pair, true) }

  if stage == :declined and yields_to_refusal(board.roster.volunteers[at].stage) {
    board.move(id, :declined, now)
  }
}

fn revised(catalog: Catalog, take known: Profile, given: Profile) -> Profile {
  claim result.email
    == if unicode.lower(old known.email).is_empty() { given.email } else { old known.email }

  if known.email.is_empty() { known.email = given.email }
  if known.note.is_empty() { known.note = given.note }
  known.traits = catalog.replace_answers(known.traits, given.traits)
  known
}
