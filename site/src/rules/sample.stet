// A made-up beta, so that there's something to try on a first visit. It's the same every time.
import random
import text_search
import ./board { Board }
import ./catalog { Catalog, Pair, TraitId }
import ./roster { Profile, Stage, Volunteer }

// Each trait has the percentage of volunteers who have it.
const categories: List<(Text, List<(Text, F64)>)> = [
  ("Operating system", [("macOS", 45.0), ("Linux", 25.0), ("Windows", 22.0), ("WSL", 8.0)]),
  (
    "Editor",
    [
      ("VS Code", 36.0), ("JetBrains", 20.0), ("Neovim", 12.0), ("Zed", 6.0),
      ("Visual Studio", 13.0), ("Xcode", 13.0),
    ],
  ),
  (
    "Language",
    [
      ("TypeScript", 30.0), ("Python", 24.0), ("Go", 14.0), ("Rust", 12.0), ("C#", 11.0),
      ("Swift", 9.0),
    ],
  ),
  ("Project size", [("Small", 36.0), ("Medium", 34.0), ("Large", 20.0), ("Monorepo", 10.0)]),
  ("Network", [("Direct", 68.0), ("Proxy", 23.0), ("Offline", 9.0)]),
]

const impossible: List<(Text, Text)> = [
  ("Xcode", "Linux"), ("Xcode", "Windows"), ("Xcode", "WSL"), ("Xcode", "C#"), ("Xcode", "Go"),
  ("Visual Studio", "macOS"), ("Visual Studio", "Linux"), ("Visual Studio", "Swift"),
  ("Visual Studio", "Go"),
]

const crowd: List<(Stage, Int)> = [
  (:active, 21), (:invited, 3), (:quiet, 5), (:declined, 9), (:waiting, 202),
]

// These have 31 and 29 names. Those are primes, so stepping through both never repeats a full name.
const first_names =
  "Amara Bruno Chiara Dev Elif Farid Greta Hugo Imani Jonas Keiko Luca Maya Nikhil "
    + "Olga Pablo Quinn Rania Soren Tariq Uma Viktor Wen Ximena Yusuf Zofia Anders Bea Callum Dalia Emeka"

const last_names =
  "Okafor Lindqvist Tanaka Moreau Patel Novak Silva Haddad Kim Brennan Rossi Mensah "
    + "Kowalski Nguyen Ortega Fischer Yilmaz Chen Dubois Rao Petrov Adeyemi Larsen Costa Ito Weiss Khan Vega Berg"

// A board with the sample's traits, and nobody on it.
pub fn blank_board() -> Board {
  with_sample_traits() catch _ { panic("the sample's names are all different") }
}

pub fn sample_board(now: Moment) -> Board {
  var board = blank_board()
  board.is_sample = true
  var rng = random.new(7)
  for (stage, count) in crowd {
    for _ in 0..count {
      name = name_of(board.roster.volunteers.size)
      email = address_of(name)
      traits = draw_setup(board.catalog, edit rng)
      days_ago = 1 + rng.below(if stage == :invited { 6 } else { 45 })
      board.add_volunteer(Profile { name, email, traits }, stage, now - 24h * days_ago)
    }
  }

  board
}

// Whether this card is one of the sample's, and hasn't been typed over with someone else's name.
pub fn is_made_up(person: Volunteer) -> Bool {
  if not (1 <= person.id <= crowd.sum(it => it.1)) { return false }
  name = name_of(person.id - 1)
  person.profile.name == name and person.profile.email == address_of(name)
}

// Makes way for an import. The sample's traits go too, unless real people have joined it.
pub fn clear_sample(edit board: Board) {
  claim not board.is_sample
  claim every it: Volunteer {
    board.roster.volunteers.has(it)
      == ((old board.roster.volunteers).has(it) and not is_made_up(it))
  }

  // A real person's card would mean nothing without its traits.
  claim if not board.roster.volunteers.is_empty() { board.catalog == old board.catalog }

  made_up = board.roster.volunteers.filter(is_made_up)
  for done, person in made_up {
    invariant every it: Volunteer {
      board.roster.volunteers.has(it)
        == ((old board.roster.volunteers).has(it) and not made_up[..done].has(it))
    }

    board.remove_volunteer(person.id)
  }

  board.is_sample = false
  if board.roster.volunteers.is_empty() { board.clear() }
}

fn with_sample_traits() -> Board {
  var board = Board(), ids = Map<Text, TraitId>()
  for (title, traits) in categories {
    category = board.add_category(title)
    for (name, _) in traits { ids[name] = board.add_trait(category, name) }
  }

  for (one, other) in impossible { board.set_impossible(Pair(ids[one], ids[other]), true) }

  board
}

fn name_of(number: Int) -> Text {
  (firsts, lasts) = (first_names.split(' ').list(), last_names.split(' ').list())
  "{firsts[number % firsts.size]} {lasts[number % lasts.size]}"
}

fn address_of(name: Str) -> Text { "{text_search.fold(name).replace(" ", ".")}@example.com" }

fn draw_setup(catalog: Catalog, edit rng: random.Rng) -> List<TraitId> {
  loop {
    var setup = List<TraitId>()
    for at, category in catalog.categories {
      choice = rng.weighted(categories[at].1.map(it => it.1)) else panic("the shares are positive")
      setup.push(catalog.traits_in(category.id)[choice].id)
    }

    if not catalog.impossible.any(it => setup.has(it.low) and setup.has(it.high)) { return setup }
  }
}

test "the sample has 240 different people, and six free places" {
  roster = sample_board(Clock.now()).roster
  expect Set.of(roster.volunteers.map(it => it.profile.email)).size == 240
  expect roster.free_places() == 6
}

test "only the sample's own cards are made up" {
  var board = sample_board(Clock.now())
  first = board.roster.volunteers[0].profile
  board.add_volunteer(
    Profile { name: name_of(240), email: address_of(name_of(240)) },
    :waiting,
    Clock.now(),
  )
  board.update_volunteer(1, Profile { ..first, email: "amara@work.example" })
  board.update_volunteer(2, Profile { ..board.roster.volunteers[1].profile, name: "Bo" })
  expect board.roster.volunteers.filter(it => not is_made_up(it)).map(it => it.id) == [1, 2, 241]
}
