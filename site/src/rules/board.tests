import json
import ./helpers { board_of, ids_of }

fn setups(board: Board) -> List<Text> {
  board.roster.volunteers.map(it => board.catalog.labels(it.profile.traits).join(" "))
}

// This is how the page's first version wrote a board. Bob has two systems, and Cy a removed trait.
const first_version = `
  {
    "catalog": {
      "categories": [{"id": 1, "name": "System"}, {"id": 4, "name": "Editor"}],
      "traits": [
        {"id": 2, "category": 1, "name": "Mac"},
        {"id": 3, "category": 1, "name": "Linux"},
        {"id": 5, "category": 4, "name": "Vim"}
      ],
      "impossible": [{"low": 3, "high": 5}],
      "next_id": 6
    },
    "roster": {
      "places": 5,
      "volunteers": [
        {"id": 1, "profile": {"name": "Ann", "traits": [5, 2]}, "stage": "active", "since": "2027-01-01T09:00:00Z"},
        {"id": 2, "profile": {"name": "Bob", "traits": [3, 5, 2]}, "stage": "declined", "since": "2027-01-01T09:00:00Z"},
        {"id": 3, "profile": {"name": "Cy", "traits": [6, 3]}, "stage": "waiting", "since": "2027-01-01T09:00:00Z"}
      ],
      "next_id": 4
    },
    "is_sample": false
  }
  `

test "a board with bad cards still opens, and only those cards are changed" {
  var board = json.decode<Board>(first_version)
  expect board.roster.volunteers.map(it => it.profile.traits) == [[5, 2], [5, 2], [3]]
  expect board.roster.places == 5 and board.catalog.impossible == [Pair(3, 5)]
  expect json.decode<SavedBoard>(first_version).misfits() == 2
  expect json.decode<Board>(json.encode(board)) == board

  // The next trait takes the id that Cy's card had.
  expect board.add_trait(4, "Zed") == 6
  expect setups(board) == ["Mac Vim", "Mac Vim", "Linux"]
}

test "a card keeps the last trait that it's given in each category" {
  var board = board_of([("Ann", :active, "Mac Vim")])
  profile = Profile { name: "Bob", traits: ids_of(board, "Mac Linux Xcode") + [99] }
  board.add_volunteer(profile, :waiting, Clock.now())
  board.update_volunteer(1, Profile { name: "Ann", traits: profile.traits.reversed() })
  expect setups(board) == ["Mac Xcode", "Linux Xcode"]
}

test "a trait can only be merged into another of its category" {
  var board = board_of([("Ann", :active, "Mac Vim"), ("Bob", :active, "Linux")])
  [mac, linux, vim] = ids_of(board, "Mac Linux Vim") else panic("the board has these")
  expect board.merge_trait(mac, each(mac, vim, 99)) fails CatalogError.gone
  board.merge_trait(mac, linux)
  expect setups(board) == ["Linux Vim", "Linux"]
}
