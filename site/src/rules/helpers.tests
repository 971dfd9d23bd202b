import ./board { Board }
import ./catalog { Pair, TraitId }
import ./roster { Places, Profile, Stage, Volunteer }

// Makes a board that has twelve pairs. Each person is written as in ("Ann", :active, "Mac Vim
// Small").
pub fn board_of(people: [(Str, Stage, Str)], places: Places = 30) -> Board {
  var board = Board()
  board.set_places(places)
  for (name, traits) in [
    ("System", "Mac Linux"), ("Editor", "Vim Xcode"), ("Size", "Small Large"),
  ] {
    category = board.add_category(name)
    for word in traits.split(' ') { _ = board.add_trait(category, word) }
  }

  for (name, stage, setup) in people {
    email = "{name.lower_ascii()}@example.com"
    board.add_volunteer(Profile { name, email, traits: ids_of(board, setup) }, stage, Clock.now())
  }

  board
}

pub fn ids_of(board: Board, names: Str) -> List<TraitId> {
  board.catalog.traits.filter(it => names.contains(it.name)).map(it => it.id)
}

pub fn pair_of(board: Board, names: Str) -> Pair {
  ids = ids_of(board, names)
  Pair(ids[0], ids[1])
}

pub fn names_of(board: Board, pairs: [Pair]) -> List<Text> {
  pairs.map(pair => board.catalog.describe(pair))
}
