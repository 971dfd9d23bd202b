// Writes the board's people as CSV, in a form that an import reads back.
import csv
import ./answers { join_answers }
import ./board { Board }

pub fn write_sheet(board: Board) -> Text {
  var writer = csv.Writer.for_people(',')
  headings: List<Text> = ["Name", "Email", "Stage", "Note"]
  writer.write_row(headings + board.catalog.categories.map(it => it.name))
  for person in board.roster.volunteers {
    profile = person.profile
    traits = board.catalog.look_up(profile.traits)
    var cells: List<Text> = [profile.name, profile.email, person.stage.label, profile.note]
    for category in board.catalog.categories {
      cells.push(join_answers(traits.filter(it => it.category == category.id).map(it => it.name)))
    }

    writer.write_row(cells)
  }

  // Excel needs this mark to read the file as UTF-8.
  "\u{feff}{writer.take_text()}"
}
