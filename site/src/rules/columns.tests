import csv
import ./helpers { board_of, import_text, with_categories }

// Guesses the use of a column whose cells are separated by bars. The board has OS, with the trait
// "Mac, Linux" that used to be "Mac; Linux", and Editor, which allows several answers.
fn guess(heading: Str, cells: Str) -> Purpose {
  var catalog = Catalog()
  catalog.rename_trait(catalog.add_trait(catalog.add_category("OS"), "Mac; Linux"), "Mac, Linux")
  _ = catalog.add_category("Editor", allows_several: true)
  rows = cells.split('|').list().map(cell => Row { line: 0, cells: [cell] })
  guess_purposes(Sheet { headings: [heading], rows }, catalog)[0]
}

test guess {
  "Shell", "sh, zsh|SH|zsh;zsh"                        => :several
  "Shell", "sh, zsh, fish|sh|fish"                     => :several
  "Shell", "sh, zsh|sh|zsh, fish"                      => :category
  "Shell", "sh, sh|sh"                                 => :category
  "Shell", "a|b|a, b|c, d, e, f, g, h, i, j, k, l|A;B" => :several
  "Shell", "a|b|a, b|c, d, e, f, g, h, i, j, k, l, m"  => :ignored
  "Shell", "a|b|c|d|a,b|a,c|a,d|b,c|b,d|c,d|a,b,c|a,b,d|b,c,d" => :several
  "Date", "a|b|a, b"                                   => :ignored
  "Beta", "waiting|declined|waiting, declined"         => :stage
  "OS", "Mac|Linux|mac, linux|Mac; Linux"              => :category
  "OS", "Mac|Linux|Linux, Mac"                         => :several
  "OS", "a|b|a, b|c, d, e, f, g, h, i, j, k, l, m"     => :several
  "Editor", "Vim"                                      => :several
}

test "a heading such as Status is taken for that before a category of the same name" {
  board = with_categories([("Status", "Busy"), ("Notes", "None")])
  sheet = Sheet { headings: ["Status", "Notes", "Status"], rows: [] }
  expect guess_purposes(sheet, board.catalog) == [:stage, :note, :category]
}

test "whatever its heading and place, a column of stages is found by its refusals" (
  heading: Text,
  stages: List<Stage>,
) {
  var board = board_of([]), rows: List<List<Text>> = [["Name", "Editor"]]
  all = stages + [Stage.declined]
  place = each(0..=2)
  rows[0].insert(place, "Beta {heading}")
  for at, stage in all {
    var cells: List<Text> = ["Person {at}", "Vim"]
    cells.insert(place, if at % 2 == 0 { stage.label } else { stage.name })
    rows.push(cells)
  }

  var writer = csv.Writer.for_people(',')
  for row in rows { writer.write_row(row) }
  _ = import_text(edit board, writer.take_text())
  expect board.roster.volunteers.map(it => it.stage) == all
  expect board.catalog == board_of([]).catalog
}
