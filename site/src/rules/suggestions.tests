import ./helpers { board_of, pair_of }

fn summary(board: Board, skipped: [VolunteerId] = []) -> List<Text> {
  suggest(board, skipped).suggestions.map(it => "{it.person.profile.name} +{it.fills.size}")
}

fn with_places(places: Size) -> Board {
  board_of(
    [
      ("Ann", :active, "Mac Vim Small"),
      ("Bob", :declined, "Linux Xcode Large"),
      ("Cy", :quiet, "Linux Xcode Large"),
      ("Di", :waiting, "Mac Vim Small"),
      ("Ed", :waiting, "Mac Vim Large"),
      ("Flo", :waiting, "Linux Vim Large"),
    ],
    places: places,
  )
}

test "suggestions stop at the free places, and leave out anyone who adds nothing" {
  expect summary(with_places(each(0, 1))) == []
  expect summary(with_places(2)) == ["Flo +3"]
  expect summary(with_places(9)) == ["Flo +3", "Ed +1"]
}

test "a skipped person's place goes to the next best" {
  expect summary(with_places(2), [6]) == ["Ed +2"]
}

test "an invitation holds a place, and its gaps aren't offered again" {
  var board = with_places(3)
  board.roster.invite([6], Clock.now())
  expect summary(board) == ["Ed +1"]
  board.roster.places = 2
  expect summary(board) == []
}

test "nobody is invited for the sake of an impossible pair" {
  var board = with_places(9)
  board.catalog.set_impossible(pair_of(board, "Mac Large"), true)
  expect summary(board) == ["Flo +3"]
}

test "an empty board has no suggestions" {
  expect suggest(Board(), []) == Plan { suggestions: [], left_open: [], is_best: true }
}
