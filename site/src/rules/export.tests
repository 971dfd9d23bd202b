import ./helpers { board_of, import_text }
import ./intake/report { Report }
import ./roster { Profile }
import ./sample { sample_board }
import ./sheet { read_sheet }

test "an export reads back the same, and importing it where it came from changes nothing" {
  var original = sample_board(Clock.now())
  original.add_volunteer(Profile { name: "=Zoë, \"Z\"", note: "Two\nlines" }, :waiting, Clock.now())
  var fresh = Board(), again = copy original
  expect import_text(edit fresh, write_sheet(original)) == Report { added: 241 }
  expect write_sheet(fresh) == write_sheet(original)
  expect import_text(edit again, write_sheet(original)) == Report { known: 241 }
  expect again == original
}

test "semicolons on several lines of a note or a heading aren't taken for the separator" {
  var original = Board(), fresh = Board()
  note = "Crashes on:\nint a;\nint b;\nint c;\nint d;"
  original.add_volunteer(Profile { name: "Ann", note }, :declined, Clock.now())
  expect import_text(edit fresh, write_sheet(original)) == Report { added: 1 }
  expect write_sheet(fresh) == write_sheet(original)
  expect read_sheet("\"Name\",\"Beta ;;\r;\r\"\r\n\"Ann\",\"Declined\"").headings.size == 2
}

// Each of these means something in CSV, to a spreadsheet, or in a list of answers.
const awkward: List<Text> = [
  "a", "A", "b", ", ", ",", ";", "(", ")", "\"", "'", "=", "+", "-", "@", "|", "\t", "\n", "\r",
]

type Spelling = List<u8> where it.size <= 5

fn spell(numbers: [u8]) -> Text { numbers.map(it => awkward[it % awkward.size]).join("") }

data Drawn { name: Spelling, answers: List<Spelling>, is_on: Bool }
type DrawnCategories = List<Drawn> where it.size <= 3

test "importing a board's own export changes nothing, whatever its names and switches" (
  categories: DrawnCategories,
  people: List<List<u8>>,
  strikes: List<(u8, u8)>,
) {
  var board = board_of([("Ann", :active, "Mac Vim Small")])
  for drawn in categories {
    id = board.add_category(spell(drawn.name)) catch _ { continue }
    for answer in drawn.answers {
      _ = board.add_trait(id, spell(answer)) catch _ { continue }
    }

    if drawn.is_on {
      board.allow_several(id) catch _ { continue }
    }
  }

  (traits, pairs) = (copy board.catalog.traits, board.catalog.possible_pairs())
  for at, picks in people {
    held = picks.map(it => traits[it % traits.size].id)
    board.add_volunteer(Profile { name: "Person {at}", traits: held }, :waiting, Clock.now())
  }

  for (who, which) in strikes {
    person = copy board.roster.volunteers[who % board.roster.volunteers.size]
    held = pairs.filter(pair => person.has_both(pair))
    if not held.is_empty() { board.set_struck(person.id, held[which % held.size], true) }
  }

  var again = copy board
  expect import_text(edit again, write_sheet(board)) == Report { known: people.size + 1 }
  expect again == board
}
