import ./backup { forgotten_refusals }
import ./board { Board }
import ./intake { take_in }
import ./sheet { Row, Sheet }

table Space    | text: Str {
  plain        | " "
  tab          | "\t"
  line_break   | "\n"
  non_breaking | "\u{a0}"
  thin         | "\u{2009}"
  narrow       | "\u{202f}"
  ideographic  | "\u{3000}"
  zero_width   | "\u{200b}"
}

type Run = List<Space> where 1 <= it.size <= 3

// One of the ways that "Ann Mae Lee" might be typed or pasted.
data Spelling { first: Run, second: Run, is_shouted: Bool }

fn written(run: [Space]) -> Text { run.map(it => it.text).join("") }

fn Spelling.name(self) -> Text {
  name = "Ann{written(@first)}Mae{written(@second)}Lee"
  if @is_shouted { name.upper_ascii() } else { name }
}

fn declined(name: Str) -> Board {
  var board = Board()
  board.add_volunteer(Profile { name }, :declined, Clock.now())
  board
}

// Whether an import, the form and a restore each take this name for the one that declined.
fn recognitions(refuser: Str, name: Str) -> List<Bool> {
  board = declined(refuser)
  sheet = Sheet { headings: ["Name"], rows: [Row { line: 2, cells: [name] }] }
  var after = copy board
  [
    take_in(edit after, sheet, [:person], Clock.now()).known == 1,
    find_twin(board.roster, Profile { name }, none) is not none,
    forgotten_refusals(board, declined(name)).is_empty(),
  ]
}

test "a name is known everywhere by its words, whatever spaces are between them" (
  one: Spelling,
  other: Spelling,
) {
  expect recognitions(one.name(), other.name()) == [true, true, true]
  expect recognitions(one.name(), each("AnnMae Lee", "Ann Ma eLee", "Ann Lee"))
    == [false, false, false]
}

// The card that stops an edit of the first. The second is a twin from before spaces were ignored.
fn blocker(name: Str, email: Str) -> VolunteerId? {
  var board = declined("Ann Lee")
  for it in [("Ann  Lee", "ann@x.io"), ("Bob", "")] {
    board.add_volunteer(Profile { name: it.0, email: it.1 }, :waiting, Clock.now())
  }

  find_twin(board.roster, Profile { name, email }, 1)?.id
}

test blocker {
  "Ann Lee", ""         => none
  "Ann Lee", "lee@x.io" => none
  "Ann Lee", "ANN@x.io" => 2
  "bob", ""             => 3
}
