// Reads and writes a spreadsheet of volunteers, as CSV.
import csv
import unicode
import ./answers { join_answers, split_answers }
import ./board { Board }
import ./catalog { Catalog, is_same_name }
import ./roster { Profile, Stage }
import ./tabs { is_tab_separated, quote_strictly }

// The page works everything out again after each change, which has been timed up to this size.
const max_rows = 2000

// A column with more answers than this is likelier to be free text than a category.
const most_answers_in_a_category = 12

// Every row has a cell for each heading.
pub data Sheet { headings: List<Text>, rows: List<Row> }
pub data Row { line: Int, cells: List<Text> }
pub data SheetError { message: Text }

pub table Purpose | label: Str        | headings: List<Text> {
  person          | "Name"            | ["name", "full name", "your name", "volunteer", "tester"]
  email           | "Email"           | ["email", "e-mail", "email address", "your email"]
  stage           | "Stage"           | ["stage", "status"]
  note            | "Note"            | ["note", "notes", "comment", "comments"]
  category        | "Traits"          | []
  several         | "Several answers" | []
  ignored         | "Leave out"       | []
}

pub fn read_sheet(text: Str) -> Sheet {
  var rows = read_rows(text) catch error {
    fail SheetError { message: "That couldn't be read as CSV: {error}" }
  }

  if rows.size < 2 {
    fail SheetError { message: "It needs a row of headings, and then a row for each person." }
  }

  headings = rows.remove(0).cells
  if rows.size > max_rows {
    fail SheetError { message: "It can have up to {max_rows.with_commas()} people." }
  }

  for edit row in rows {
    if row.cells.size > headings.size {
      fail SheetError { message: "Line {row.line} has more cells than there are headings." }
    }

    row.cells.grow_by(headings.size - row.cells.size, "")
  }

  Sheet { headings, rows }
}

fn read_rows(text: Str) -> List<Row> {
  separator = separator_of(text)
  strict = if separator == '\t' { quote_strictly(text) } else { Text(text) }
  var reader = csv.reader(strict, separator), rows = List<Row>()
  while reader.next() {
    cells = reader.row.map(cell => Text(unicode.trim(csv.unescape_formula(cell))))
    if cells.any(it => not it.is_empty()) { rows.push(Row { line: reader.line, cells }) }
  }

  rows
}

fn separator_of(text: Str) -> csv.Separator {
  if is_tab_separated(text) { return '\t' }

  // The usual guess allows for a title above the headings, and so can take the lines of a long cell
  // for rows. Here the headings come first, so it only stands if it splits them.
  guess = csv.guess_separator(text)
  choices: List<csv.Separator> = [guess, ',', ';', '\t', '|']
  choices.first_where(it => splits_first_row(text, it)) else guess
}

fn splits_first_row(text: Str, separator: csv.Separator) -> Bool {
  var reader = csv.reader(text, separator)
  (reader.next() catch _ { false }) and reader.row.size > 1
}

// The cell in the column that has this use. It's empty if no column has.
pub fn Row.cell(self, purposes: [Purpose], purpose: Purpose) -> Text {
  @cells[purposes.find(purpose) else return ""]
}

// Who the row says that it's about.
pub fn Row.person(self, purposes: [Purpose]) -> Profile {
  Profile { name: @cell(purposes, :person), email: @cell(purposes, :email) }
}

// The different answers in a column.
pub fn Sheet.answers(self, column: Int) -> List<Text> {
  Set.of(@rows.map(row => row.cells[column]).filter(it => not it.is_empty())).keys()
}

pub fn Sheet.guess_purposes(self, catalog: Catalog) -> List<Purpose> {
  var purposes = List<Purpose>()
  for column, heading in @headings {
    named = Purpose.all.first_where(
      it => it.headings.has(unicode.lower(heading)) and not purposes.has(it)
    )
    purposes.push(named else @guess_category(column, catalog))
  }

  // A refusal that's taken for a trait would put that person on the waiting list.
  for column in 0..purposes.size {
    if not purposes.has(:stage)
        and purposes[column] is :category | :several | :ignored
        and @has_refusals(column) {
      purposes[column] = :stage
    }
  }

  purposes
}

fn Sheet.has_refusals(self, column: Int) -> Bool {
  @answers(column).any(it => is_same_name(it, Stage.declined.label))
}

fn Sheet.guess_category(self, column: Int, catalog: Catalog) -> Purpose {
  (heading, cells) = (@headings[column], @answers(column))
  if catalog.category_known_as(heading) is some(category) {
    unknown = cells.filter(it => catalog.trait_known_as(category, it) is none)
    is_several = catalog.allows_several(category) or has_list(unknown, cells)
    return if is_several { :several } else { :category }
  }

  if unicode.lower(heading) is "" | "timestamp" | "date" | "id" { return :ignored }
  (purpose, count) = if has_list(cells, cells) {
    (Purpose.several, Set.of(cells.flat_map(it => keys_in(it))).size)
  } else {
    (Purpose.category, cells.size)
  }

  if 1 <= count <= most_answers_in_a_category { purpose } else { :ignored }
}

// Whether any of these cells holds two answers that each stand alone elsewhere in the column. A
// comma isn't enough to go on, as in "Yes, daily".
fn has_list(cells: [Text], column: [Text]) -> Bool {
  alone = Set.of(column.map(it => keys_in(it)).filter(it => it.size == 1).map(it => it[0]))
  cells.any(it => keys_in(it).count(key => alone.has(key)) >= 2)
}

fn keys_in(cell: Str) -> List<Text> { split_answers(cell).map(it => unicode.name_key(it)) }

pub fn write_sheet(board: Board) -> Text {
  var writer = csv.Writer.for_people(',')
  headings: List<Text> = ["Name", "Email", "Stage", "Note"]
  writer.write_row(headings + board.catalog.categories.map(it => it.name))
  for person in board.roster.volunteers {
    profile = person.profile
    traits = board.catalog.look_up(profile.traits)
    var cells: List<Text> = [profile.name, profile.email, person.stage.label, profile.note]
    for category in board.catalog.categories {
      cells.push(join_answers(traits.filter(it => it.category == category.id).map(it => it.name)))
    }

    writer.write_row(cells)
  }

  // Excel needs this mark to read the file as UTF-8.
  "\u{feff}{writer.take_text()}"
}
