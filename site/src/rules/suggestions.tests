import random
import ./helpers { board_of, pair_of }
import ./roster { Places, Profile, Stage }
import ./sample { blank_board }
import ./shortlist { Shortlist }

fn summary(board: Board, skipped: [VolunteerId] = []) -> List<Text> {
  suggest(board, skipped).suggestions.map(it => "{it.person.profile.name} +{it.fills.size}")
}

fn with_places(places: Size) -> Board {
  board_of(
    [
      ("Ann", :active, "Mac Vim Small"),
      ("Bob", :declined, "Linux Xcode Large"),
      ("Cy", :quiet, "Linux Xcode Large"),
      ("Di", :waiting, "Mac Vim Small"),
      ("Ed", :waiting, "Mac Vim Large"),
      ("Flo", :waiting, "Linux Vim Large"),
    ],
    places: places,
  )
}

test "suggestions stop at the free places, and leave out anyone who adds nothing" {
  expect summary(with_places(each(0, 1))) == []
  expect summary(with_places(2)) == ["Flo +3"]
  expect summary(with_places(9)) == ["Flo +3", "Ed +1"]
}

test "a skipped person's place goes to the next best" {
  expect summary(with_places(2), [6]) == ["Ed +2"]
}

test "an invitation holds a place, and its gaps aren't offered again" {
  var board = with_places(3)
  board.invite([6], Clock.now())
  expect summary(board) == ["Ed +1"]
  board.set_places(2)
  expect summary(board) == []
}

test "nobody is invited for the sake of an impossible pair" {
  var board = with_places(9)
  board.set_impossible(pair_of(board, "Mac Large"), true)
  expect summary(board) == ["Flo +3"]
}

test "an empty board has no suggestions" {
  expect suggest(Board(), []) == Plan { suggestions: [], left_open: [], is_best: true }
}

fn random_board(seed: Int, categories: Int, traits: Int, stages: [Stage]) -> Board {
  var rng = random.new(seed), board = Board()
  for number in 0..categories {
    category = board.add_category("Category {number}")
    for answer in 0..traits { _ = board.add_trait(category, "Trait {answer}") }
  }

  for stage in stages {
    setup = board.catalog.categories.map(it => board.catalog.traits_in(it.id)[rng.below(traits)].id)
    board.add_volunteer(Profile { name: "Someone", traits: setup }, stage, Clock.now())
  }

  for pair in rng.sample(board.catalog.possible_pairs(), 3) { board.set_impossible(pair, true) }

  board
}

fn open_after_inviting(take board: Board, ids: [VolunteerId]) -> List<Pair> {
  board.invite(ids, Clock.now())
  open_gaps(board)
}

test "no three invitations leave fewer gaps than the suggested ones do" {
  var board = random_board(each(0..30), 4, 3, Stage.all + List.filled(7, Stage.waiting))
  board.set_places(5)
  plan = suggest(board, [])
  expect plan.is_best and open_after_inviting(board, plan.ids()) == plan.left_open
  for first in 1..=12 {
    for second in 1..first {
      for third in 1..second {
        expect open_after_inviting(board, [first, second, third]).size >= plan.left_open.size
      }
    }
  }
}

test "two thousand people with eighty traits get a full plan that does what it says" {
  set_time_limit(120s)
  board = random_board(1, 10, 8, List.filled(2000, Stage.waiting))
  plan = suggest(board, [])
  expect Set.of(plan.ids()).size == 30 and open_after_inviting(board, plan.ids()) == plan.left_open
}

// Everyone is waiting, and has the sample's kinds of traits, of which some are much the commonest.
fn first_import(seed: Int, people: Int, places: Places) -> Board {
  var rng = random.new(seed), board = blank_board()
  board.set_places(places)
  for _ in 0..people {
    var traits = List<Int>()
    for category in board.catalog.categories {
      choices = board.catalog.traits_in(category.id)
      traits.push(choices[min(rng.below(choices.size), rng.below(choices.size))].id)
    }

    board.add_volunteer(Profile { name: "Someone", traits }, :waiting, Clock.now())
  }

  board
}

// Puts a person's gaps in or takes them out, and returns the change in how many are filled.
fn shift(edit holders: List<Int>, gaps: [Int], by: Int) -> Int {
  var change = 0
  for gap in gaps {
    if holders[gap] == 0 { change += 1 }
    holders[gap] += by
    if holders[gap] == 0 { change -= 1 }
  }

  change
}

// A rival for boards that are too large to try every choice. It's simulated annealing, which shares
// no code with the page's search, and it gets several times the work.
fn most_by_annealing(board: Board) -> Int {
  gaps = open_gaps(board)
  offers = board.roster.at_stage(:waiting).map(person => {
    List.filled_by(gaps.size, at => at).filter(at => person.covers(gaps[at]))
  })

  var rng = random.new(1), holders = List.filled(gaps.size, 0), filled = 0, most = 0
  var team = List.filled_by(board.roster.free_places(), at => at)
  for member in team { filled += shift(edit holders, offers[member], 1) }

  tries = 400_000
  for tried in 0..tries {
    (seat, next) = (rng.below(team.size), rng.below(offers.size))
    change = shift(edit holders, offers[team[seat]], -1) + shift(edit holders, offers[next], 1)
    heat = 0.45 - 0.35 * F64(tried) / F64(tries)
    if change >= 0 or rng.float() < (F64(change) / heat).exp() {
      team[seat] = next
      filled += change
      most = max(most, filled)
    } else {
      _ = shift(edit holders, offers[next], -1) + shift(edit holders, offers[team[seat]], 1)
    }
  }

  most
}

// Taking the largest offer each time falls short by about six gaps on these boards.
test "on a first import, the suggestions fill about as many gaps as a much longer search does" {
  set_time_limit(120s)
  places = each(8, 15, 30)
  shortfalls = List.filled_by(10, seed => {
    board = first_import(seed, 300, places)
    most_by_annealing(board) - suggest(board, []).gaps_filled()
  })

  expect shortfalls.all(it => it <= 2) and shortfalls.sum() <= 3
}

test "inviting the suggestions one at a time, in any order, does as well as inviting them all" {
  set_time_limit(120s)
  seed = each(0..3)
  var board = first_import(seed, 300, 30), list = Shortlist(board, []), rng = random.new(seed)
  promised = list.plan().left_open
  while rng.sample(list.plan().ids(), 1) is [id] {
    board.invite([id], Clock.now())
    list = list.follow(board, [])
  }

  expect open_gaps(board).all(pair => promised.has(pair))
}

test "a list that has been carried on is only called the best if it is" {
  var board = random_board(each(0..30), 4, 3, Stage.all + List.filled(7, Stage.waiting))
  board.set_places(6)
  var list = Shortlist(board, [])
  while list.plan().ids().last() is some(id) {
    board.move(id, :invited, Clock.now())
    list = list.follow(board, [])
    expect list.plan().is_best and list.plan().gaps_filled() == suggest(board, []).gaps_filled()
  }
}

test "someone who no longer adds a gap drops out, and only their place goes to someone new" {
  var board = board_of(
    [
      ("Ann", :waiting, "Mac Vim"),
      ("Bob", :waiting, "Linux Vim"),
      ("Cy", :waiting, "Mac Vim Small"),
      ("Di", :waiting, "Linux Xcode Large"),
      ("Ed", :waiting, "Mac Xcode Large"),
    ],
    places: 3,
  )
  previous = admit(board.roster.volunteers, [1, 2, 3], open_gaps(board), 3, [])
  board.invite([3], Clock.now())
  plan = suggest(board, [], previous: previous)
  expect previous.ids() == [1, 2, 3] and plan.ids() == [2, 4] and not plan.is_best
}

test "a plan that wasn't searched to the end still lists the largest additions first" {
  plan = suggest(first_import(each(0..3), 300, 30), [])
  expect not plan.is_best and plan.suggestions.is_sorted_by(it => -it.fills.size)
}

// These two lists were recorded before there were pins. The search only finishes the second.
test "with nobody pinned, even the ties on a large board go as they always have" {
  var board = first_import(1, 300, 30)
  for is_pinned in [true, false] { board.set_pinned(9, is_pinned) }
  expect suggest(board, []).ids() == [
    2, 6, 44, 50, 58, 72, 45, 297, 10, 54, 73, 160, 262, 188, 199, 223, 253, 257, 278, 41, 96, 294,
    70, 169, 197, 235, 243, 268, 218, 286,
  ]
  expect suggest(first_import(2, 300, 8), [5, 6]).ids() == [1, 7, 11, 18, 57, 120, 138, 164]
}

fn summary_with_pins(places: Size, pins: [VolunteerId], skipped: [VolunteerId]) -> List<Text> {
  var board = with_places(places)
  for id in pins { board.set_pinned(id, true) }
  summary(board, skipped: skipped)
}

test summary_with_pins {
  9, [4], []       => ["Di +0", "Flo +3", "Ed +1"]
  9, [5, 4], []    => ["Ed +2", "Di +0", "Flo +2"]
  9, [5], [5, 6]   => ["Ed +2"]
  3, [4, 5, 6], [] => ["Di +0", "Ed +2"]
  1, [4], []       => []
}

test "a pinned person isn't listed while they're quiet or have declined, and then has their turn" {
  var board = with_places(3)
  for id in [4, 5] { board.set_pinned(id, true) }
  board.move(4, each(Stage.quiet, Stage.declined), Clock.now())
  expect summary(board) == ["Ed +2", "Flo +2"]
  board.move(4, :waiting, Clock.now())
  expect summary(board) == ["Di +0", "Ed +2"]
}

fn filled_by(board: Board, ids: [VolunteerId]) -> Int {
  people = board.roster.volunteers.filter(it => ids.has(it.id))
  open_gaps(board).count(pair => people.any(it => it.covers(pair)))
}

// Tries every way to give the places that are left to these people.
fn most_filled(board: Board, chosen: [VolunteerId], others: [VolunteerId]) -> Int {
  if others.is_empty() or chosen.size >= board.roster.free_places() {
    return filled_by(board, chosen)
  }

  max(
    most_filled(board, chosen + [others[0]], others[1..]),
    most_filled(board, chosen, others[1..]),
  )
}

// Each step picks a card by its position, on the board or else on the list.
type Step = pin(u8) | unpin(u8) | move(u8, Stage) | invite_listed(u8) | set_places(u8)
type Steps = List<Step> where it.size <= 20

test "the pins and the list agree with a plain model after any steps" (seed: u8, steps: Steps) {
  var board = random_board(seed, 3, 3, [Stage.active] + List.filled(7, Stage.waiting))
  board.set_places(5)
  var list = Shortlist(board, []), pins = List<VolunteerId>()
  for step in [Step.pin(seed)] + steps {
    (before, cards) = (list.plan().ids(), copy board.roster.volunteers)
    match step {
      :pin(at) => {
        card = cards[at % cards.size]
        board.set_pinned(card.id, true)
        if card.stage == :waiting and not pins.has(card.id) { pins.push(card.id) }
      }
      :unpin(at) => {
        board.set_pinned(cards[at % cards.size].id, false)
        pins.retain(id => id != cards[at % cards.size].id)
      }
      :move(at, stage) => board.move(cards[at % cards.size].id, stage, Clock.now())
      :invite_listed(at) => if not before.is_empty() {
        board.invite([before[at % before.size]], Clock.now())
      }
      :set_places(count) => board.set_places(count % 8)
    }

    pins.retain(id => board.roster.volunteers[id - 1].stage is not :invited | :active)
    list = list.follow(board, [])
    (plan, waiting) = (list.plan(), board.roster.at_stage(:waiting).map(it => it.id))
    head = pins.filter(id => waiting.has(id)).first_items(board.roster.free_places()).list()
    ids = plan.ids()
    expect board.pins == pins and ids[..head.size] == head
    expect plan.is_best
      and plan.gaps_filled() == most_filled(board, head, waiting.filter(id => not head.has(id)))
    for at, it in plan.suggestions {
      expect it.fills.size == filled_by(board, ids[..at + 1]) - filled_by(board, ids[..at])
      expect at < head.size or not it.fills.is_empty()
    }

    if step is :invite_listed(_) {
      stayers = before.filter(id => ids.has(id))
      expect ids[..stayers.size] == stayers
    }
  }
}

test "a crowd's list stays steady as its pinned people are invited, and a new pin starts it afresh" {
  set_time_limit(120s)
  var board = first_import(1, 300, 30)
  for id in [300, 299, 298] { board.set_pinned(id, true) }
  var list = Shortlist(board, [])
  first = list.plan().ids()
  board.invite([300, 299], Clock.now())
  list = list.follow(board, [])
  expect first[..3] == [300, 299, 298] and list.plan().ids() == first[2..]

  if each(true, false) { board.set_pinned(first[29], true) } else { board.set_pinned(298, false) }
  expect list.follow(board, []).plan() == suggest(board, [])
}
