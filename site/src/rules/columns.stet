// What each column of a sheet is used for, and the page's first guess at that.
import unicode
import ./answers { split_answers }
import ./catalog { Catalog, is_same_term }
import ./roster { Profile, Stage }
import ./sheet { Row, Sheet, SheetError }

// A column with more answers than this is likelier to be free text than a category.
const most_answers_in_a_category = 12

pub table Purpose | label: Str        | headings: List<Text> {
  person          | "Name"            | ["name", "full name", "your name", "volunteer", "tester"]
  email           | "Email"           | ["email", "e-mail", "email address", "your email"]
  stage           | "Stage"           | ["stage", "status"]
  note            | "Note"            | ["note", "notes", "comment", "comments"]
  category        | "Traits"          | []
  several         | "Several answers" | []
  ignored         | "Leave out"       | []
}

pub fn check_purposes(purposes: [Purpose]) {
  if not purposes.has(:person) {
    fail SheetError { message: "Choose the column that has the names." }
  }

  for purpose in [Purpose.person, Purpose.email, Purpose.stage, Purpose.note] {
    if purposes.count(it => it == purpose) > 1 {
      fail SheetError { message: "Only one column can be the {purpose.label}." }
    }
  }
}

// The row's cell in the column that has this use. It's empty if no column has.
pub fn cell_for(row: Row, purposes: [Purpose], purpose: Purpose) -> Text {
  row.cells[purposes.find(purpose) else return ""]
}

// Who the row says that it's about.
pub fn person_in(row: Row, purposes: [Purpose]) -> Profile {
  Profile { name: cell_for(row, purposes, :person), email: cell_for(row, purposes, :email) }
}

pub fn guess_purposes(sheet: Sheet, catalog: Catalog) -> List<Purpose> {
  var purposes = List<Purpose>()
  for column, heading in sheet.headings {
    named = Purpose.all.first_where(
      it => it.headings.has(unicode.lower(heading)) and not purposes.has(it)
    )
    purposes.push(named else guess_category(sheet, column, catalog))
  }

  // A refusal that's taken for a trait would put that person on the waiting list.
  for column in 0..purposes.size {
    if not purposes.has(:stage)
        and purposes[column] is :category | :several | :ignored
        and has_refusals(sheet, column) {
      purposes[column] = :stage
    }
  }

  purposes
}

fn has_refusals(sheet: Sheet, column: Int) -> Bool {
  sheet.answers(column).any(it => is_same_term(it, Stage.declined.label))
}

fn guess_category(sheet: Sheet, column: Int, catalog: Catalog) -> Purpose {
  (heading, cells) = (sheet.headings[column], sheet.answers(column))
  if catalog.category_known_as(heading) is some(category) {
    unknown = cells.filter(it => catalog.trait_known_as(category, it) is none)
    is_several = catalog.allows_several(category) or has_list(unknown, cells)
    return if is_several { :several } else { :category }
  }

  if unicode.lower(heading) is "" | "timestamp" | "date" | "id" { return :ignored }
  (purpose, count) = if has_list(cells, cells) {
    (Purpose.several, Set.of(cells.flat_map(it => keys_in(it))).size)
  } else {
    (Purpose.category, cells.size)
  }

  if 1 <= count <= most_answers_in_a_category { purpose } else { :ignored }
}

// Whether any of these cells holds two answers that each stand alone elsewhere in the column. A
// comma isn't enough to go on, as in "Yes, daily".
fn has_list(cells: [Text], column: [Text]) -> Bool {
  alone = Set.of(column.map(it => keys_in(it)).filter(it => it.size == 1).map(it => it[0]))
  cells.any(it => keys_in(it).count(key => alone.has(key)) >= 2)
}

fn keys_in(cell: Str) -> List<Text> { split_answers(cell).map(it => unicode.name_key(it)) }
