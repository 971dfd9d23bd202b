// Reads what one row of a sheet says about a person.
import email { Email }
import ../answers { split_answers }
import ../board { Board }
import ../catalog { CategoryId, TraitId, is_same_term, max_traits, only_adds_new_names }
import ../columns { Purpose, cell_for, person_in }
import ../roster { Profile, Stage }
import ../sheet { Row, SheetError }
import ./report { Problem }

pub const too_many_traits =
  "That makes more than {max_traits} traits. Leave out a column that has many answers."

pub fn read_person(row: Row, purposes: [Purpose]) -> (Profile, Stage) {
  person = person_in(row, purposes)
  if not person.email.is_empty() and Email.read(person.email) is none {
    fail Problem.bad_address(person.email)
  }

  (
    Profile { ..person, note: cell_for(row, purposes, :note) },
    read_stage(cell_for(row, purposes, :stage)),
  )
}

// An unknown word might mean a refusal, as "opted out" does, so it's never taken for waiting.
fn read_stage(word: Str) -> Stage {
  if word.is_empty() { return :waiting }
  Stage.all.first_where(it => is_same_term(word, it.label) or is_same_term(word, it.name))
    else fail Problem.unknown_stage(word)
}

// The traits that a row gives. Any that are new are added to the catalog.
pub fn read_traits(
  edit board: Board,
  headings: [Text],
  row: Row,
  purposes: [Purpose],
) -> List<TraitId> {
  claim identical(board.roster, old board.roster) and board.pins == old board.pins
  claim only_adds_new_names(old board.catalog, board.catalog)
  claim board.catalog.impossible == old board.catalog.impossible

  var traits = List<TraitId>()
  for column, purpose in purposes {
    written = row.cells[column]
    if purpose is not :category | :several or written.is_empty() { continue }
    category = find_or_add_category(edit board, headings, purposes, headings[column])
    answers = if board.catalog.allows_several(category) {
      split_answers(written)
    } else {
      [written]
    }

    traits += board.find_or_add_traits(category, answers) catch _ {
      fail SheetError { message: too_many_traits }
    }
  }

  board.catalog.settle(traits)
}

fn find_or_add_category(
  edit board: Board,
  headings: [Text],
  purposes: [Purpose],
  heading: Str,
) -> CategoryId {
  claim only_adds_new_names(old board.catalog, board.catalog)

  if board.catalog.category_known_as(heading) is some(known) { return known }
  allows_several = any column, it in purposes {
    it == :several and is_same_term(headings[column], heading)
  }

  board.add_category(heading, allows_several: allows_several) catch _ {
    fail SheetError { message: "A column of traits needs a heading." }
  }
}
