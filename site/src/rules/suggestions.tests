import random
import ./helpers { board_of, pair_of }
import ./roster { Profile, Stage }

fn summary(board: Board, skipped: [VolunteerId] = []) -> List<Text> {
  suggest(board, skipped).suggestions.map(it => "{it.person.profile.name} +{it.fills.size}")
}

fn with_places(places: Size) -> Board {
  board_of(
    [
      ("Ann", :active, "Mac Vim Small"),
      ("Bob", :declined, "Linux Xcode Large"),
      ("Cy", :quiet, "Linux Xcode Large"),
      ("Di", :waiting, "Mac Vim Small"),
      ("Ed", :waiting, "Mac Vim Large"),
      ("Flo", :waiting, "Linux Vim Large"),
    ],
    places: places,
  )
}

test "suggestions stop at the free places, and leave out anyone who adds nothing" {
  expect summary(with_places(each(0, 1))) == []
  expect summary(with_places(2)) == ["Flo +3"]
  expect summary(with_places(9)) == ["Flo +3", "Ed +1"]
}

test "a skipped person's place goes to the next best" {
  expect summary(with_places(2), [6]) == ["Ed +2"]
}

test "an invitation holds a place, and its gaps aren't offered again" {
  var board = with_places(3)
  board.invite([6], Clock.now())
  expect summary(board) == ["Ed +1"]
  board.set_places(2)
  expect summary(board) == []
}

test "nobody is invited for the sake of an impossible pair" {
  var board = with_places(9)
  board.set_impossible(pair_of(board, "Mac Large"), true)
  expect summary(board) == ["Flo +3"]
}

test "an empty board has no suggestions" {
  expect suggest(Board(), []) == Plan { suggestions: [], left_open: [], is_best: true }
}

fn random_board(seed: Int, categories: Int, traits: Int, stages: [Stage]) -> Board {
  var rng = random.new(seed), board = Board()
  for number in 0..categories {
    category = board.add_category("Category {number}")
    for answer in 0..traits { _ = board.add_trait(category, "Trait {answer}") }
  }

  for stage in stages {
    setup = board.catalog.categories.map(it => board.catalog.traits_in(it.id)[rng.below(traits)].id)
    board.add_volunteer(Profile { name: "Someone", traits: setup }, stage, Clock.now())
  }

  for pair in rng.sample(board.catalog.possible_pairs(), 3) { board.set_impossible(pair, true) }

  board
}

fn open_after_inviting(take board: Board, ids: [VolunteerId]) -> List<Pair> {
  board.invite(ids, Clock.now())
  open_gaps(board)
}

test "no three invitations leave fewer gaps than the suggested ones do" {
  var board = random_board(each(0..30), 4, 3, Stage.all + List.filled(7, Stage.waiting))
  board.set_places(5)
  plan = suggest(board, [])
  expect plan.is_best and open_after_inviting(board, plan.ids()) == plan.left_open
  for first in 1..=12 {
    for second in 1..first {
      for third in 1..second {
        expect open_after_inviting(board, [first, second, third]).size >= plan.left_open.size
      }
    }
  }
}

test "two thousand people with eighty traits get a full plan that does what it says" {
  set_time_limit(120s)
  board = random_board(1, 10, 8, List.filled(2000, Stage.waiting))
  plan = suggest(board, [])
  expect Set.of(plan.ids()).size == 30 and open_after_inviting(board, plan.ids()) == plan.left_open
}
