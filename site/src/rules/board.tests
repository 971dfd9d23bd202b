import json
import ./helpers { add_person, board_of, category_id, ids_of, names_of, pair_of, trait_id }

fn setups(board: Board) -> List<Text> {
  board.roster.volunteers.map(it => board.catalog.labels(it.profile.traits).join(" "))
}

// This is how the page's first version wrote a board. Bob has two systems, and Cy a removed trait.
const first_version = `
  {
    "catalog": {
      "categories": [{"id": 1, "name": "OS"}, {"id": 4, "name": "Editor"}],
      "traits": [
        {"id": 2, "category": 1, "name": "Mac"},
        {"id": 3, "category": 1, "name": "Linux"},
        {"id": 5, "category": 4, "name": "Vim"}
      ],
      "impossible": [{"low": 3, "high": 5}],
      "next_id": 6
    },
    "roster": {
      "places": 5,
      "volunteers": [
        {"id": 1, "profile": {"name": "Ann", "traits": [5, 2]}, "stage": "active", "since": "2027-01-01T09:00:00Z"},
        {"id": 2, "profile": {"name": "Bob", "traits": [3, 5, 2]}, "stage": "declined", "since": "2027-01-01T09:00:00Z"},
        {"id": 3, "profile": {"name": "Cy", "traits": [6, 3]}, "stage": "waiting", "since": "2027-01-01T09:00:00Z"}
      ],
      "next_id": 4
    },
    "is_sample": false
  }
  `

test "a board with bad cards still opens, and only those cards are changed" {
  var board = json.decode<Board>(first_version)
  expect board.roster.volunteers.map(it => it.profile.traits) == [[5, 2], [5, 2], [3]]
  expect board.roster.places == 5 and board.catalog.impossible == [Pair(3, 5)]
  expect json.decode<SavedBoard>(first_version).misfits() == 2
  expect json.decode<Board>(json.encode(board)) == board

  // The next trait takes the id that Cy's card had.
  expect board.add_trait(category_id(board, "Editor"), "Zed") == 6
  expect setups(board) == ["Mac Vim", "Mac Vim", "Linux"]
}

test "a card keeps the last trait that it's given in each category" {
  var board = board_of([("Ann", :active, "Mac Vim")])
  profile = Profile { name: "Bob", traits: ids_of(board, "Mac Linux Xcode") + [99] }
  board.add_volunteer(profile, :waiting, Clock.now())
  board.update_volunteer(1, Profile { name: "Ann", traits: profile.traits.reversed() })
  expect setups(board) == ["Mac Xcode", "Linux Xcode"]
}

test "a trait can only be merged into another of its category" {
  var board = board_of([("Ann", :active, "Mac Vim"), ("Bob", :active, "Linux")])
  [mac, linux, vim] = ids_of(board, "Mac Linux Vim") else panic("the board has these")
  expect board.merge_trait(mac, each(mac, vim, 99)) fails CatalogError.gone
  board.merge_trait(mac, linux)
  expect setups(board) == ["Linux Vim", "Linux"]
}

// Adds each of these to OS, after Mac and Linux, for a person of its own.
fn with_systems(names: [Str]) -> Board {
  var board = board_of([])
  for name in names {
    traits = [board.add_trait(category_id(board, "OS"), name)] + ids_of(board, "Vim")
    board.add_volunteer(Profile { name, traits }, :active, Clock.now())
  }

  board
}

fn systems(board: Board) -> List<Text> {
  board.catalog.traits_in(category_id(board, "OS")).map(it => it.name)
}

test "a card keeps all that it's given in a category with several answers, each once" {
  var board = board_of([])
  board.allow_several(category_id(board, "OS"))
  traits = ids_of(board, "Mac Linux Vim Xcode") + ids_of(board, "Mac")
  board.add_volunteer(Profile { name: "Ann", traits }, :waiting, Clock.now())
  expect setups(board) == ["Mac Linux Xcode"]
  expect board.roster.volunteers[0].profile.traits.size == 3
  expect json.decode<Board>(json.encode(board)) == board
}

test "switching on gives people the parts of their trait, which goes with its marks" {
  var board = with_systems(["mac, BSD", "Ubuntu;bsd;Linux", ";", "Linux (a, b)"])
  [linux, vim, xcode] = ids_of(board, "Linux Vim Xcode") else panic("the board has these")
  for name in ["Ubuntu", "Arch, Void"] {
    board.merge_trait(board.add_trait(category_id(board, "OS"), name), linux)
  }

  for id in [linux, board.catalog.traits_in(category_id(board, "OS"))[2].id] {
    board.set_impossible(Pair(id, xcode), true)
  }

  board.rename_trait(vim, "Vi, Vim")
  board.rename_trait(vim, "Vim")

  board.allow_several(category_id(board, "OS"))
  expect systems(board) == ["Mac", "Linux", "Linux (a, b)", "BSD"]
  expect setups(board) == ["Mac BSD Vim", "Linux BSD Vim", "Vim", "Linux (a, b) Vim"]
  expect board.catalog.impossible == [Pair(linux, xcode)]
  expect board.catalog.traits.flat_map(it => it.earlier_names) == ["Ubuntu", "Vi, Vim"]
}

test "a part isn't read as the earlier name of a trait that's being split" {
  var board = board_of([("Ann", :active, "Mac")])
  board.rename_trait(trait_id(board, "Mac"), "Mac, Intel")
  board.allow_several(category_id(board, "OS"))
  expect systems(board) == ["Linux", "Mac", "Intel"] and setups(board) == ["Mac Intel"]
}

test "a split may end at eighty traits, and changes nothing if it would pass that" {
  var board = with_systems(["BSD, Haiku, Plan 9", "Mac, Linux"])
  for n in 8..79 {
    _ = board.add_trait(category_id(board, "Editor"), "Editor {n}")
  }

  var fuller = copy board
  board.allow_several(category_id(board, "OS"))
  expect board.catalog.traits.size == 80

  _ = fuller.add_trait(category_id(fuller, "Editor"), "One more")
  before = copy fuller
  expect fuller.allow_several(category_id(fuller, "OS")) fails CatalogError.full
  expect fuller == before
}

test "a name with a separator is refused only where several answers are on" {
  var board = board_of([])
  board.allow_several(category_id(board, "OS"))
  name = each("Mac, Intel", "Mac (Intel; Arm)", "Mac,")
  expect board.add_trait(category_id(board, "OS"), name) fails CatalogError.compound
  expect board.rename_trait(trait_id(board, "Mac"), name) fails CatalogError.compound
  expect json.try_decode<Board>(json.encode(board).replace("Mac", name)) is none
  board.rename_trait(trait_id(board, "Mac"), "Mac (Intel, Arm)")
  _ = board.add_trait(category_id(board, "Editor"), name)
  expect board.allow_several(99) fails CatalogError.missing
}

test "switching off is refused until no card has several, and a merge leaves each trait once" {
  var board = with_systems(["Mac, Linux", "Linux; Mac", "Mac; mac"])
  board.move(2, :declined, Clock.now())
  board.allow_several(category_id(board, "OS"))
  expect board.allow_one(category_id(board, "OS")) fails SeveralInUse { cards: 2 }
  board.merge_trait(trait_id(board, "Mac"), trait_id(board, "Linux"))
  expect board.roster.volunteers.all(it => it.profile.traits.sorted() == ids_of(board, "Linux Vim"))
  board.allow_one(category_id(board, "OS"))
  expect not board.catalog.allows_several(category_id(board, "OS"))
}

// Ann has Vim, Small and these systems, and has these pairs struck out. Mac is merged into Linux.
fn struck_after_merge(held: Str, strikes: [Str]) -> List<Text> {
  var board = board_of([])
  board.allow_several(category_id(board, "OS"))
  add_person(edit board, "Ann", :active, "{held} Vim Small")
  for names in strikes { board.set_struck(1, pair_of(board, names), true) }
  board.merge_trait(trait_id(board, "Mac"), trait_id(board, "Linux"))
  names_of(board, board.roster.volunteers[0].struck)
}

test struck_after_merge {
  "Mac", ["Mac Vim"]                      => ["Linux + Vim"]
  "Linux", ["Linux Vim", "Mac Small"]     => ["Linux + Vim"]
  "Mac Linux", ["Mac Vim", "Linux Small"] => []
  "Mac Linux", ["Mac Vim", "Linux Vim"]   => ["Linux + Vim"]
  "Mac Linux", ["Vim Small"]              => ["Vim + Small"]
}

test "a strike goes with a trait that's split or removed, and the others stay" {
  var board = with_systems(["Mac, Linux"])
  traits = board.roster.volunteers[0].profile.traits + ids_of(board, "Small")
  board.update_volunteer(1, Profile { name: "Ann", traits })
  for pair in board.catalog.possible_pairs() { board.set_struck(1, pair, true) }
  expect board.roster.volunteers[0].struck.size == 3
  match each(0..3) {
    0 => board.allow_several(category_id(board, "OS"))
    1 => board.remove_trait(traits[0])
    else => board.remove_category(category_id(board, "OS"))
  }

  expect names_of(board, board.roster.volunteers[0].struck) == ["Vim + Small"]
}

test "a backup's strike is dropped if its card lacks one of the traits" {
  board = board_of([("Ann", :active, "Mac Vim")])
  edited = json.encode(board).replace(`"struck":[]`, `"struck":[{"low":3,"high":5}]`)
  expect edited != json.encode(board) and json.decode<Board>(edited) == board
}

// Ann, Bob and Cy are waiting, and were pinned in the order Cy, Ann, Bob.
fn with_pins() -> Board {
  var board = board_of([("Ann", :waiting, "Mac"), ("Bob", :waiting, "Vim"), ("Cy", :waiting, "")])
  for id in [3, 1, 2] { board.set_pinned(id, true) }

  board
}

test "only someone who's waiting can be pinned" {
  stage = each(Stage.all)
  var board = board_of([("Ann", stage, "Mac Vim")])
  for id in [1, 99] { board.set_pinned(id, true) }
  expect board.pins.size == if stage == :waiting { 1 } else { 0 }
}

test "a second pin changes nothing, and one that's taken off and put back goes last" {
  var board = with_pins()
  board.set_pinned(3, true)
  expect board.pins == [3, 1, 2]
  board.set_pinned(3, false)
  expect board.pins == [1, 2]
  board.set_pinned(3, true)
  expect board.pins == [1, 2, 3] and board.roster == with_pins().roster
}

fn pins_after_visit(stage: Stage) -> List<VolunteerId> {
  var board = with_pins()
  for to in [stage, :waiting] { board.move(1, to, Clock.now()) }

  board.pins
}

test pins_after_visit {
  :invited  => [3, 2]
  :active   => [3, 2]
  :quiet    => [3, 1, 2]
  :declined => [3, 1, 2]
}

test "a pin goes with its card, or with an invitation that there was a place for" {
  var board = with_pins()
  board.remove_volunteer(1)
  board.set_places(1)
  board.invite([3, 2], Clock.now())
  expect board.pins == [2]
  board.clear()
  expect board.pins == []
}

test "pins are saved in order, and an older board has none" {
  expect json.decode<Board>(json.encode(with_pins())).pins == [3, 1, 2]
  expect json.decode<Board>(first_version).pins == []
}

test "a backup's pin is dropped if it's a repeat, or its person has a place or no card" {
  var board = with_pins()
  board.move(1, :active, Clock.now())
  edited = json.encode(board).replace(`"pins":[3,2]`, `"pins":[4,3,1,2,3]`)
  expect edited != json.encode(board) and json.decode<Board>(edited) == board
}
