// Reads what one row of a sheet says about a person.
import email { Email }
import ../answers { split_answers }
import ../board { Board }
import ../catalog { CategoryId, TraitId, is_same_term, max_traits, only_adds_new_names }
import ../columns { Purpose, cell_for, person_in }
import ../identity { Identity, doubt_about, is_index_of }
import ../roster { Profile, Stage, Volunteer }
import ../sheet { Row, SheetError }
import ./report { Problem }

pub const too_many_traits =
  "That makes more than {max_traits} traits. Leave out a column that has many answers."

// Who the row is about, without their traits, and the stage that it gives them. This fails with the
// reason if the row has to be left out.
pub fn read_person(
  row: Row,
  purposes: [Purpose],
  identities: [Identity],
  cards: [Volunteer],
) -> (Profile, Stage) {
  proved require is_index_of(identities, cards)

  person = person_in(row, purposes)
  if name_of(person, identities, cards) is none { fail Problem.no_name }
  if has_bad_address(person) { fail Problem.bad_address(person.email) }
  stage = read_stage(row, purposes)
  if doubt_about(person, identities, cards) is some(doubt) {
    fail Problem.in_doubt(doubt, person.name)
  }

  (Profile { ..person, note: cell_for(row, purposes, :note) }, stage)
}

// A row with no name is for the card that has its address, and goes by that card's name.
fn name_of(person: Profile, identities: [Identity], cards: [Volunteer]) -> Text? {
  if not person.name.is_empty() { return person.name }
  cards[try Identity(person).find_by_address(identities)].profile.name
}

// What a report calls a row's person.
pub fn name_for(person: Profile, identities: [Identity], cards: [Volunteer]) -> Text {
  name_of(person, identities, cards)
    else if person.email.is_empty() { "someone with no name" } else { person.email }
}

pub fn has_bad_address(person: Profile) -> Bool {
  not person.email.is_empty() and Email.read(person.email) is none
}

// An unknown word might mean a refusal, as "opted out" does, so it's never taken for waiting.
pub fn read_stage(row: Row, purposes: [Purpose]) -> Stage {
  word = cell_for(row, purposes, :stage)
  if word.is_empty() { return :waiting }
  Stage.all.first_where(it => is_same_term(word, it.label) or is_same_term(word, it.name))
    else fail Problem.unknown_stage(word)
}

// The traits that a row gives. Any that are new are added to the catalog.
pub fn read_traits(
  edit board: Board,
  headings: [Text],
  row: Row,
  purposes: [Purpose],
) -> List<TraitId> {
  claim identical(board.roster, old board.roster) and board.pins == old board.pins
  claim only_adds_new_names(old board.catalog, board.catalog)
  claim board.catalog.impossible == old board.catalog.impossible

  var traits = List<TraitId>()
  for column, purpose in purposes {
    written = row.cells[column]
    if purpose is not :category | :several or written.is_empty() { continue }
    category = find_or_add_category(edit board, headings, purposes, headings[column])
    answers = if board.catalog.allows_several(category) {
      split_answers(written)
    } else {
      [written]
    }

    traits += board.find_or_add_traits(category, answers) catch _ {
      fail SheetError { message: too_many_traits }
    }
  }

  board.catalog.settle(traits)
}

fn find_or_add_category(
  edit board: Board,
  headings: [Text],
  purposes: [Purpose],
  heading: Str,
) -> CategoryId {
  claim only_adds_new_names(old board.catalog, board.catalog)

  if board.catalog.category_known_as(heading) is some(known) { return known }
  allows_several = any column, it in purposes {
    it == :several and is_same_term(headings[column], heading)
  }

  board.add_category(heading, allows_several: allows_several) catch _ {
    fail SheetError { message: "A column of traits needs a heading." }
  }
}
