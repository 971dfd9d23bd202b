import random
import ./helpers { board_of, pair_of }
import ./roster { Places, Profile, Stage }
import ./sample { blank_board }
import ./shortlist { Shortlist }

fn summary(board: Board, skipped: [VolunteerId] = []) -> List<Text> {
  suggest(board, skipped).suggestions.map(it => "{it.person.profile.name} +{it.fills.size}")
}

fn with_places(places: Size) -> Board {
  board_of(
    [
      ("Ann", :active, "Mac Vim Small"),
      ("Bob", :declined, "Linux Xcode Large"),
      ("Cy", :quiet, "Linux Xcode Large"),
      ("Di", :waiting, "Mac Vim Small"),
      ("Ed", :waiting, "Mac Vim Large"),
      ("Flo", :waiting, "Linux Vim Large"),
    ],
    places: places,
  )
}

test "suggestions stop at the free places, and leave out anyone who adds nothing" {
  expect summary(with_places(each(0, 1))) == []
  expect summary(with_places(2)) == ["Flo +3"]
  expect summary(with_places(9)) == ["Flo +3", "Ed +1"]
}

test "a skipped person's place goes to the next best" {
  expect summary(with_places(2), [6]) == ["Ed +2"]
}

test "an invitation holds a place, and its gaps aren't offered again" {
  var board = with_places(3)
  board.invite([6], Clock.now())
  expect summary(board) == ["Ed +1"]
  board.set_places(2)
  expect summary(board) == []
}

test "nobody is invited for the sake of an impossible pair" {
  var board = with_places(9)
  board.set_impossible(pair_of(board, "Mac Large"), true)
  expect summary(board) == ["Flo +3"]
}

test "an empty board has no suggestions" {
  expect suggest(Board(), []) == Plan { suggestions: [], left_open: [], is_best: true }
}

fn random_board(seed: Int, categories: Int, traits: Int, stages: [Stage]) -> Board {
  var rng = random.new(seed), board = Board()
  for number in 0..categories {
    category = board.add_category("Category {number}")
    for answer in 0..traits { _ = board.add_trait(category, "Trait {answer}") }
  }

  for stage in stages {
    setup = board.catalog.categories.map(it => board.catalog.traits_in(it.id)[rng.below(traits)].id)
    board.add_volunteer(Profile { name: "Someone", traits: setup }, stage, Clock.now())
  }

  for pair in rng.sample(board.catalog.possible_pairs(), 3) { board.set_impossible(pair, true) }

  board
}

fn open_after_inviting(take board: Board, ids: [VolunteerId]) -> List<Pair> {
  board.invite(ids, Clock.now())
  open_gaps(board)
}

test "no three invitations leave fewer gaps than the suggested ones do" {
  var board = random_board(each(0..30), 4, 3, Stage.all + List.filled(7, Stage.waiting))
  board.set_places(5)
  plan = suggest(board, [])
  expect plan.is_best and open_after_inviting(board, plan.ids()) == plan.left_open
  for first in 1..=12 {
    for second in 1..first {
      for third in 1..second {
        expect open_after_inviting(board, [first, second, third]).size >= plan.left_open.size
      }
    }
  }
}

test "two thousand people with eighty traits get a full plan that does what it says" {
  set_time_limit(120s)
  board = random_board(1, 10, 8, List.filled(2000, Stage.waiting))
  plan = suggest(board, [])
  expect Set.of(plan.ids()).size == 30 and open_after_inviting(board, plan.ids()) == plan.left_open
}

// Everyone is waiting, and has the sample's kinds of traits, of which some are much the commonest.
fn first_import(seed: Int, people: Int, places: Places) -> Board {
  var rng = random.new(seed), board = blank_board()
  board.set_places(places)
  for _ in 0..people {
    var traits = List<Int>()
    for category in board.catalog.categories {
      choices = board.catalog.traits_in(category.id)
      traits.push(choices[min(rng.below(choices.size), rng.below(choices.size))].id)
    }

    board.add_volunteer(Profile { name: "Someone", traits }, :waiting, Clock.now())
  }

  board
}

// Puts a person's gaps in or takes them out, and returns the change in how many are filled.
fn shift(edit holders: List<Int>, gaps: [Int], by: Int) -> Int {
  var change = 0
  for gap in gaps {
    if holders[gap] == 0 { change += 1 }
    holders[gap] += by
    if holders[gap] == 0 { change -= 1 }
  }

  change
}

// A rival for boards that are too large to try every choice. It's simulated annealing, which shares
// no code with the page's search, and it gets several times the work.
fn most_by_annealing(board: Board) -> Int {
  gaps = open_gaps(board)
  offers = board.roster.at_stage(:waiting).map(person => {
    List.filled_by(gaps.size, at => at).filter(at => person.covers(gaps[at]))
  })

  var rng = random.new(1), holders = List.filled(gaps.size, 0), filled = 0, most = 0
  var team = List.filled_by(board.roster.free_places(), at => at)
  for member in team { filled += shift(edit holders, offers[member], 1) }

  tries = 400_000
  for tried in 0..tries {
    (seat, next) = (rng.below(team.size), rng.below(offers.size))
    change = shift(edit holders, offers[team[seat]], -1) + shift(edit holders, offers[next], 1)
    heat = 0.45 - 0.35 * F64(tried) / F64(tries)
    if change >= 0 or rng.float() < (F64(change) / heat).exp() {
      team[seat] = next
      filled += change
      most = max(most, filled)
    } else {
      _ = shift(edit holders, offers[next], -1) + shift(edit holders, offers[team[seat]], 1)
    }
  }

  most
}

// Taking the largest offer each time falls short by about six gaps on these boards.
test "on a first import, the suggestions fill about as many gaps as a much longer search does" {
  set_time_limit(120s)
  places = each(8, 15, 30)
  shortfalls = List.filled_by(10, seed => {
    board = first_import(seed, 300, places)
    most_by_annealing(board) - suggest(board, []).gaps_filled()
  })

  expect shortfalls.all(it => it <= 2) and shortfalls.sum() <= 3
}

test "inviting the suggestions one at a time, in any order, does as well as inviting them all" {
  set_time_limit(120s)
  seed = each(0..3)
  var board = first_import(seed, 300, 30), list = Shortlist(board, []), rng = random.new(seed)
  promised = list.plan().left_open
  while rng.sample(list.plan().ids(), 1) is [id] {
    board.invite([id], Clock.now())
    list = list.follow(board, [])
  }

  expect open_gaps(board).all(pair => promised.has(pair))
}

test "a list that has been carried on is only called the best if it is" {
  var board = random_board(each(0..30), 4, 3, Stage.all + List.filled(7, Stage.waiting))
  board.set_places(6)
  var list = Shortlist(board, [])
  while list.plan().ids().last() is some(id) {
    board.move(id, :invited, Clock.now())
    list = list.follow(board, [])
    expect list.plan().is_best and list.plan().gaps_filled() == suggest(board, []).gaps_filled()
  }
}

test "someone who no longer adds a gap drops out, and only their place goes to someone new" {
  var board = board_of(
    [
      ("Ann", :waiting, "Mac Vim"),
      ("Bob", :waiting, "Linux Vim"),
      ("Cy", :waiting, "Mac Vim Small"),
      ("Di", :waiting, "Linux Xcode Large"),
      ("Ed", :waiting, "Mac Xcode Large"),
    ],
    places: 3,
  )
  previous = admit(board.roster.volunteers, [1, 2, 3], open_gaps(board), 3)
  board.invite([3], Clock.now())
  plan = suggest(board, [], previous: previous)
  expect previous.ids() == [1, 2, 3] and plan.ids() == [2, 4] and not plan.is_best
}

test "a plan that wasn't searched to the end still lists the largest additions first" {
  plan = suggest(first_import(each(0..3), 300, 30), [])
  expect not plan.is_best and plan.suggestions.is_sorted_by(it => -it.fills.size)
}
