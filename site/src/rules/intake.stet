// Brings a spreadsheet's people onto the board.
import email { Email }
import unicode
import ./answers { has_separator, split_answers }
import ./board { Board, changes_only_answers }
import ./catalog {
  Catalog, CatalogError, CategoryId, Pair, TraitId, is_retired, is_same_term, max_traits,
  only_adds_new_names,
}
import ./columns { Purpose, cell_for, check_purposes, person_in }
import ./identity {
  Identity, doubt_about, is_in_doubt, is_index_of, is_same_person, person_key, shares_address,
}
import ./intake/report { LeftOut, Problem, Refusal, Report, Switch }
import ./mentions { columns_saying_declined, find_mentions, is_noticed }
import ./roster { Profile, Stage, Volunteer, keeps_refusals, keeps_strikes }
import ./sheet { Row, Sheet, SheetError }

const too_many_traits =
  "That makes more than {max_traits} traits. Leave out a column that has many answers."

// A file may be older than the board, so the only move that it can make is to record a refusal, and
// it never moves an active tester.
spec fn keeps_stages(before: [Volunteer], after: [Volunteer]) -> Bool {
  before.size <= after.size and every at, it in before {
    after[at].id == it.id
      and (after[at].stage == it.stage or (it.stage != :active and after[at].stage == :declined))
  }
}

// No card is renamed or loses its address, and a refusal that has none isn't given one.
spec fn keeps_identities(before: [Volunteer], after: [Volunteer]) -> Bool {
  before.size <= after.size and every at, it in before {
    after[at].profile.name == it.profile.name
      and (it.stage != :declined or after[at].stage == :declined)
      and if it.stage == :declined or not unicode.lower(it.profile.email).is_empty() {
        unicode.lower(after[at].profile.email) == unicode.lower(it.profile.email)
      }
  }
}

// None of the cards from position `first` on is for someone who has an earlier one.
spec fn are_newcomers(cards: [Volunteer], first: Int) -> Bool {
  opaque

  every later, card in cards {
    every earlier in 0..later {
      later < first or not is_same_person(card.profile, cards[earlier].profile)
    }
  }
}

// Whether the board would know this person for one who declined, if they were offered again.
spec fn has_refused(cards: [Volunteer], person: Profile) -> Bool {
  any it in cards { it.stage == :declined and is_same_person(person, it.profile) }
}

// The card at this position has the person's address, or else no other card could be theirs.
spec fn is_surely_theirs(cards: [Volunteer], at: Int, person: Profile) -> Bool {
  every other, it in cards {
    if other == at {
      is_same_person(person, it.profile)
    } else {
      shares_address(person, cards[at].profile) or not is_same_person(person, it.profile)
    }
  }
}

// The card is this person's, under their address if they gave one, and is declined if they said
// no, unless they're an active tester.
spec fn records(card: Volunteer, given: Profile, stage: Stage) -> Bool {
  (stage != :declined or card.stage is :declined | :active)
    and if unicode.lower(given.email).is_empty() {
      person_key(card.profile.name) == person_key(given.name)
    } else {
      unicode.lower(card.profile.email) == unicode.lower(given.email)
    }
}

spec fn is_recorded(cards: [Volunteer], given: Profile, stage: Stage) -> Bool {
  opaque

  any it in cards { records(it, given, stage) }
}

// Two cards have this name, or a refusal that has no address does.
spec fn is_unclear(cards: [Volunteer], name: Str) -> Bool {
  opaque

  any at, it in cards {
    person_key(it.profile.name) == person_key(name)
      and ((it.stage == :declined and unicode.lower(it.profile.email).is_empty())
        or any earlier in 0..at { person_key(cards[earlier].profile.name) == person_key(name) })
  }
}

// `before` has the cards as they were before the import.
spec fn is_taken_in(
  before: [Volunteer],
  cards: [Volunteer],
  row: Row,
  purposes: [Purpose],
) -> Bool {
  if read_person(row, purposes) returns person {
    is_recorded(cards, person.0, person.1)
      or if person.0.name.is_empty() {
        not before.any(it => shares_address(person.0, it.profile))
      } else {
        is_unclear(cards, person.0.name)
      }
  }
}

spec fn are_named(cards: [Volunteer], first: Int) -> Bool {
  every at, it in cards { at < first or not it.profile.name.is_empty() }
}

// If this fails, the board is left part changed, so give it a copy.
pub fn take_in(edit board: Board, sheet: Sheet, purposes: [Purpose], now: Moment) -> Report {
  claim keeps_stages(old board.roster.volunteers, board.roster.volunteers)

  // Someone who declined stays declined, and doesn't come back on a second card.
  claim keeps_refusals(old board.roster.volunteers, board.roster.volunteers)
  claim are_newcomers(board.roster.volunteers, old board.roster.volunteers.size)

  // Nor can a later import or the form let them in.
  claim every person: Profile {
    if has_refused(old board.roster.volunteers, person) {
      has_refused(board.roster.volunteers, person)
    }
  }

  // A row with no name neither blanks a card's nor makes a card.
  claim keeps_identities(old board.roster.volunteers, board.roster.volunteers)
  claim are_named(board.roster.volunteers, old board.roster.volunteers.size)

  // Only the switches that were asked for can change the traits and marks that were there.
  claim if after_switching(old board, sheet.headings, purposes) returns switched {
    only_adds_new_names(switched.catalog, board.catalog)
      and board.catalog.impossible == switched.catalog.impossible
  }

  claim keeps_strikes(old board.roster.volunteers, board.roster.volunteers)
  claim board.roster.places == old board.roster.places
  claim board.pins == old board.pins

  // Each row is either taken in or reported.
  claim if succeeds {
    result.added + result.known + result.left_out.size == sheet.rows.size
      and board.roster.volunteers.size == old board.roster.volunteers.size + result.added
  }

  claim if succeeds {
    every row in sheet.rows {
      is_taken_in(old board.roster.volunteers, board.roster.volunteers, row, purposes)
    }
  }

  // A refusal in a column that isn't used for Stage never goes unnoticed.
  claim if succeeds {
    every row in sheet.rows {
      is_noticed(row, purposes, board.roster.volunteers, result.mentions)
    }
  }

  original = copy board
  board = after_switching(original, sheet.headings, purposes)
  check_purposes(purposes)
  var report = Report {}
  var identities = board.roster.volunteers.map(it => Identity(it.profile))
  for done, row in sheet.rows {
    invariant are_newcomers(board.roster.volunteers, old board.roster.volunteers.size)
    invariant every it in sheet.rows[..done] {
      is_taken_in(old board.roster.volunteers, board.roster.volunteers, it, purposes)
    }

    invariant are_named(board.roster.volunteers, old board.roster.volunteers.size)
    invariant is_index_of(identities, board.roster.volunteers)
    invariant keeps_strikes(original.roster.volunteers, board.roster.volunteers)
    invariant keeps_identities(old board.roster.volunteers, board.roster.volunteers)

    person = person_in(row, purposes)
    if person.name.is_empty() and Identity(person).find_by_address(identities) is none {
      report.left_out.push(LeftOut { line: row.line, problem: :no_name })
      continue
    }

    (given, stage) = read_person(row, purposes) catch problem {
      report.left_out.push(LeftOut { line: row.line, problem })
      continue
    }

    if doubt_about(given, identities, board.roster.volunteers) is some(doubt) {
      prove is_unclear(board.roster.volunteers, given.name)
      prove is_taken_in(old board.roster.volunteers, board.roster.volunteers, row, purposes)
      report.left_out.push(LeftOut { line: row.line, problem: :in_doubt(doubt, given.name) })
      continue
    }

    if stage == :declined and Identity(given).find_in(identities) is some(at) {
      note_refusal(edit report, row, given, board.roster.volunteers[at])
    }

    traits = read_traits(edit board, sheet.headings, row, purposes)
    is_new = enter(
      edit board,
      edit identities,
      original.roster.volunteers,
      Profile { ..given, traits },
      stage,
      now,
    )

    // These two steps keep the proof quick.
    prove is_taken_in(old board.roster.volunteers, board.roster.volunteers, row, purposes)
    prove every it in sheet.rows[..done] {
      is_taken_in(old board.roster.volunteers, board.roster.volunteers, it, purposes)
    }

    if is_new { report.added += 1 } else { report.known += 1 }
  }

  report.switches = switches_between(original.catalog, board.catalog)
  report.mentions = find_mentions(sheet, purposes, board.roster.volunteers)
  report.mentioning_columns = columns_saying_declined(sheet.headings, purposes)
  report
}

spec fn keeps_single_answers(before: Catalog, after: Catalog) -> Bool {
  every item in before.traits {
    has_separator(item.name) or after.traits.any(it => it.id == item.id and it.name == item.name)
  }
}

// Switches on the board's categories that are to take several answers. A new category waits for its
// first answer, as it does when it takes one.
fn after_switching(take board: Board, headings: [Text], purposes: [Purpose]) -> Board {
  claim if succeeds {
    result.roster.places == old board.roster.places
      and result.pins == old board.pins
      and changes_only_answers(old board.roster.volunteers, result.roster.volunteers)
      and keeps_strikes(old board.roster.volunteers, result.roster.volunteers)
  }

  claim if succeeds { keeps_single_answers(old board.catalog, result.catalog) }

  // No switch goes off, and a board whose switches don't change is left as it was.
  claim if succeeds {
    every it in old board.catalog.categories {
      if it.allows_several { result.catalog.allows_several(it.id) }
    }
  }

  claim if succeeds {
    identical(result, old board)
      or (purposes.has(:several) and any it in old board.catalog.categories {
        not it.allows_several and result.catalog.allows_several(it.id)
      })
  }

  for column, purpose in purposes {
    // A trait that one split takes off a card is never put back by the next.
    invariant every at, before in old board.roster.volunteers {
      every id in before.profile.traits {
        board.roster.volunteers[at].profile.traits.has(id) or is_retired(board.catalog, id)
      }
    }

    invariant keeps_strikes(old board.roster.volunteers, board.roster.volunteers)

    if purpose != :several { continue }
    category = board.catalog.category_known_as(headings[column]) else continue
    if board.catalog.allows_several(category) { continue }
    board.allow_several(category) catch _ { fail SheetError { message: too_many_traits } }
  }

  board
}

fn switches_between(before: Catalog, after: Catalog) -> List<Switch> {
  after.categories
    .filter(it => it.allows_several and not before.allows_several(it.id))
    .map(it => Switch { category: it.name, compounds: before.compounds_in(it.id) })
}

fn yields_to_refusal(stage: Stage) -> Bool { stage is :waiting | :invited | :quiet }

// Says what this row's refusal is about to do to the person's card.
fn note_refusal(edit report: Report, row: Row, given: Profile, card: Volunteer) {
  if yields_to_refusal(card.stage) {
    report.moves.push(Refusal { line: row.line, name: card.profile.name, stage: card.stage })
  } else if card.stage != :declined {
    name = if given.name.is_empty() { card.profile.name } else { given.name }
    report.unheeded.push(Refusal { line: row.line, name, stage: card.stage })
  }
}

// Puts a row's person on the board, and returns true if they're new to it. `original` has the cards
// as they were before the import.
fn enter(
  edit board: Board,
  edit identities: List<Identity>,
  original: [Volunteer],
  given: Profile,
  stage: Stage,
  now: Moment,
) -> Bool {
  proved require is_index_of(identities, board.roster.volunteers)
  proved require not is_in_doubt(board.roster.volunteers, given)
  claim keeps_identities(old board.roster.volunteers, board.roster.volunteers)
  claim is_index_of(identities, board.roster.volunteers)
  claim keeps_stages(old board.roster.volunteers, board.roster.volunteers)
  claim if keeps_strikes(original, old board.roster.volunteers) {
    keeps_strikes(original, board.roster.volunteers)
  }

  claim board.roster.volunteers.size
    == old board.roster.volunteers.size + if result { 1 } else { 0 }
  claim every first: Int {
    if are_newcomers(old board.roster.volunteers, first) {
      are_newcomers(board.roster.volunteers, first)
    }
  }

  claim board.catalog == old board.catalog and board.roster.places == old board.roster.places
  claim board.pins == old board.pins

  // It never guesses between namesakes, which could give one of them the other's traits or refusal.
  claim every at, before in old board.roster.volunteers {
    board.roster.volunteers[at] == before
      or is_surely_theirs(old board.roster.volunteers, at, given)
  }

  claim is_recorded(board.roster.volunteers, given, stage)
  claim every other: Profile {
    every said: Stage {
      if is_recorded(old board.roster.volunteers, other, said) {
        is_recorded(board.roster.volunteers, other, said)
      }
    }
  }

  claim every other: Profile {
    if is_unclear(old board.roster.volunteers, other.name) {
      is_unclear(board.roster.volunteers, other.name)
    }
  }

  at = Identity(given).find_in(identities) else {
    board.add_volunteer(given, stage, now)
    identities.push(Identity(given))
    return true
  }

  profile = revised(board.catalog, board.roster.volunteers[at].profile, given)
  revise(edit board, at, profile, original.get(at)?.struck else [], stage, now)
  prove is_same_person(given, board.roster.volunteers[at].profile)
  identities[at] = Identity(profile)
  false
}

fn revise(
  edit board: Board,
  at: Int,
  profile: Profile,
  strikes: [Pair],
  stage: Stage,
  now: Moment,
) {
  proved require 0 <= at < board.roster.volunteers.size
  claim board.roster.volunteers.size == old board.roster.volunteers.size
  claim keeps_stages(old board.roster.volunteers, board.roster.volunteers)
  claim every place, before in old board.roster.volunteers {
    if place != at { board.roster.volunteers[place] == before }
  }

  claim board.roster.volunteers[at].profile.name == profile.name
    and board.roster.volunteers[at].profile.email == profile.email
  claim every pair: Pair {
    board.roster.volunteers[at].struck.has(pair)
      == (board.roster.volunteers[at].has_both(pair)
        and (strikes.has(pair) or (old board.roster.volunteers[at].struck).has(pair)))
  }

  claim stage != :declined or board.roster.volunteers[at].stage is :declined | :active
  claim board.catalog == old board.catalog and board.roster.places == old board.roster.places
  claim board.pins == old board.pins
  claim if stage != :declined {
    board.roster.volunteers[at].stage == old board.roster.volunteers[at].stage
  }

  id = board.roster.volunteers[at].id
  board.update_volunteer(id, profile)

  // If they signed up twice, their earlier row may have taken off a trait that this one gives back.
  for pair in strikes { board.set_struck(id, pair, true) }

  if stage == :declined and yields_to_refusal(board.roster.volunteers[at].stage) {
    board.move(id, :declined, now)
  }
}

fn read_person(row: Row, purposes: [Purpose]) -> (Profile, Stage) {
  person = person_in(row, purposes)
  if not person.email.is_empty() and Email.read(person.email) is none {
    fail Problem.bad_address(person.email)
  }

  (
    Profile { ..person, note: cell_for(row, purposes, :note) },
    read_stage(cell_for(row, purposes, :stage)),
  )
}

// An unknown word might mean a refusal, as "opted out" does, so it's never taken for waiting.
fn read_stage(word: Str) -> Stage {
  if word.is_empty() { return :waiting }
  Stage.all.first_where(it => is_same_term(word, it.label) or is_same_term(word, it.name))
    else fail Problem.unknown_stage(word)
}

fn revised(catalog: Catalog, take known: Profile, given: Profile) -> Profile {
  claim result.email
    == if unicode.lower(old known.email).is_empty() { given.email } else { old known.email }

  if known.email.is_empty() { known.email = given.email }
  if known.note.is_empty() { known.note = given.note }
  known.traits = catalog.replace_answers(known.traits, given.traits)
  known
}

// The traits that a row gives. Any that are new are added to the catalog.
fn read_traits(
  edit board: Board,
  headings: [Text],
  row: Row,
  purposes: [Purpose],
) -> List<TraitId> {
  claim identical(board.roster, old board.roster) and board.pins == old board.pins
  claim only_adds_new_names(old board.catalog, board.catalog)
  claim board.catalog.impossible == old board.catalog.impossible

  var traits = List<TraitId>()
  for column, purpose in purposes {
    written = row.cells[column]
    if purpose is not :category | :several or written.is_empty() { continue }
    category = find_or_add_category(edit board, headings, purposes, headings[column])
    answers = if board.catalog.allows_several(category) {
      split_answers(written)
    } else {
      [written]
    }

    traits += board.find_or_add_traits(category, answers) catch _ {
      fail SheetError { message: too_many_traits }
    }
  }

  board.catalog.settle(traits)
}

fn find_or_add_category(
  edit board: Board,
  headings: [Text],
  purposes: [Purpose],
  heading: Str,
) -> CategoryId {
  claim only_adds_new_names(old board.catalog, board.catalog)

  if board.catalog.category_known_as(heading) is some(known) { return known }
  allows_several = any column, it in purposes {
    it == :several and is_same_term(headings[column], heading)
  }

  board.add_category(heading, allows_several: allows_several) catch _ {
    fail SheetError { message: "A column of traits needs a heading." }
  }
}
