// The boards that the tests share, and ways to fill them and to name what's on them. People's ids
// count from 1.
import ./board { Board }
import ./catalog { CategoryId, Pair, TraitId }
import ./columns { guess_purposes }
import ./intake { take_in }
import ./intake/report { Report }
import ./roster { Places, Profile, Stage }
import ./sheet { read_sheet }

// A board with nobody on it. Each category is written as in ("OS", "Mac Linux").
pub fn with_categories(categories: [(Str, Str)], places: Places = 30) -> Board {
  var board = Board()
  board.set_places(places)
  for (name, traits) in categories {
    category = board.add_category(name)
    for word in traits.split(' ') { _ = board.add_trait(category, word) }
  }

  board
}

pub fn add_person(edit board: Board, name: Str, stage: Stage, setup: Str, email: Str = "") {
  board.add_volunteer(Profile { name, email, traits: ids_of(board, setup) }, stage, Clock.now())
}

const os_and_editor: List<(Str, Str)> = [("OS", "Mac Linux"), ("Editor", "Vim Xcode")]

// Has thirty places and all four pairs of OS and Editor, and Ann and Bob are waiting.
pub fn ann_and_bob() -> Board {
  var board = with_categories(os_and_editor)
  add_person(edit board, "Ann", :waiting, "Mac Vim", email: "ann@x.io")
  add_person(edit board, "Bob", :waiting, "Linux Vim", email: "bob@x.io")
  board
}

// Has three places and nobody on it. Its pairs are Mac + Vim, Mac + Xcode and Linux + Vim.
pub fn two_by_two() -> Board {
  var board = with_categories(os_and_editor, places: 3)
  board.set_impossible(pair_of(board, "Linux Xcode"), true)
  board
}

// Has two places and nobody on it, and both categories allow several answers. Its pairs are Mac +
// Xcode, and Vim with each of Mac, Linux and Windows.
pub fn three_by_two() -> Board {
  var board = with_categories(os_and_editor, places: 2)
  _ = board.add_trait(category_id(board, "OS"), "Windows")
  for names in ["Linux Xcode", "Windows Xcode"] {
    board.set_impossible(pair_of(board, names), true)
  }

  for name in ["OS", "Editor"] { board.allow_several(category_id(board, name)) }

  board
}

// Has the twelve pairs of OS, Editor and Size. Each person is written as in
// ("Ann", :active, "Mac Vim Small").
pub fn board_of(people: [(Str, Stage, Str)], places: Places = 30) -> Board {
  var board = with_categories(os_and_editor + [("Size", "Small Large")], places: places)
  for (name, stage, setup) in people {
    add_person(edit board, name, stage, setup, email: "{name.lower_ascii()}@example.com")
  }

  board
}

// Has someone at each stage, and two free places. Most page tests' answers are worked out from it.
//   Two testers:  Mac + Vim
//   Only Ann:     Mac + Small, Vim + Small
//   Only Bob:     Mac + Large, Vim + Large
//   Invited only: Linux + Vim, Linux + Large
//   Open:         Mac + Xcode, Linux + Small, Xcode + Small, Xcode + Large
//   Impossible:   Linux + Xcode
pub fn at_every_stage() -> Board {
  var board = board_of(
    [
      ("Ann", :active, "Mac Vim Small"),
      ("Bob", :active, "Mac Vim Large"),
      ("Cy", :invited, "Linux Vim Large"),
      ("Di", :waiting, "Mac Vim Small"),
      ("Ed", :waiting, "Linux Vim Small"),
      ("Flo", :waiting, "Mac Xcode Small"),
      ("Gus", :quiet, "Mac Xcode Large"),
      ("Hal", :declined, "Mac Xcode Large"),
    ],
    places: 5,
  )
  board.set_impossible(pair_of(board, "Linux Xcode"), true)
  board
}

// Has three free places, and six people waiting for them. Ann confirms 3 of the 11 pairs, and the
// other 8 are open.
pub fn six_waiting() -> Board {
  var board = board_of(
    [
      ("Ann", :active, "Mac Vim Small"),
      ("Bob", :waiting, "Mac Vim Small"),
      ("Cy", :waiting, "Linux Vim Large"),
      ("Di", :waiting, "Mac Xcode Large"),
      ("Ed", :waiting, "Mac Xcode Small"),
      ("Flo", :waiting, "Linux Vim Small"),
      ("Gus", :waiting, "Linux Vim"),
    ],
    places: 4,
  )
  board.set_impossible(pair_of(board, "Linux Xcode"), true)
  board
}

// Imports a sheet with the page's guesses.
pub fn import_text(edit board: Board, text: Str) -> Report {
  sheet = read_sheet(text)
  take_in(edit board, sheet, guess_purposes(sheet, board.catalog), Clock.now())
}

pub fn category_id(board: Board, name: Str) -> CategoryId {
  board.catalog.category_named(name) else panic("the test's board has this category")
}

pub fn trait_id(board: Board, name: Str) -> TraitId {
  board.catalog.traits.first_where(it => it.name == name)?.id
    else panic("the test's board has this trait")
}

pub fn ids_of(board: Board, names: Str) -> List<TraitId> {
  board.catalog.traits.filter(it => names.contains(it.name)).map(it => it.id)
}

pub fn pair_of(board: Board, names: Str) -> Pair {
  ids = ids_of(board, names)
  Pair(ids[0], ids[1])
}

pub fn names_of(board: Board, pairs: [Pair]) -> List<Text> {
  pairs.map(pair => board.catalog.describe(pair))
}
