import test_tabs { css, open_tab }
import ./rules/board { Board }
import ./rules/helpers { add_person, at_every_stage, board_of, category_id, pair_of }
import ./rules/roster { Stage }
import ./testing { figures, open_board, places, preview, squares, suggested, verdict }

with test_tabs

test "a first visit shows the sample" {
  expect places(open_tab("/")) == "6 free 24 of 30 places held"
}

test "the example in README.md goes as it says" {
  tab = open_tab("/")
  tab.click("Import your volunteers")
  tab.paste(
    "Or paste from a spreadsheet",
    """
      Name,Email,Stage,OS,Editor
      Ann,ann@example.com,Active,Mac,Vim
      Bob,bob@example.com,,Linux,Vim
      Cy,cy@example.com,,Mac,Zed
      Di,di@example.com,,Mac,Vim
      Ed,ed@example.com,Declined,Linux,Zed
      """,
  )
  tab.click("Continue")
  expect preview(tab) == ["5 new volunteers."] and tab.is_checked("Clear the sample board first")
  tab.click("Import")
  expect suggested(tab) == ["Bob", "Cy"]
  expect verdict(tab) == "2 invitations would fill 2 of 3 open gaps. No other choice fills more."

  tab.click("Invite Bob")
  expect suggested(tab) == ["Cy"] and places(tab) == "28 free 2 of 30 places held"
  expect figures(tab) == "0 1 1 2" and tab.has_text(css("#confirmed .headline"), "25% confirmed")

  for label in ["Board", "Change the stage of Bob", "Move to Active", "Coverage"] {
    tab.click(label)
  }

  expect figures(tab) == "0 2 0 2" and tab.has_text(css("#confirmed .headline"), "50% confirmed")
  expect tab.texts(css("#hard-to-lose h2")) == ["Hard to lose"]
  expect tab.texts(css("#hard-to-lose .name")) == ["Ann", "Bob"]
}

test "shortcuts undo, change the screen and open the help, but leave typing alone" {
  tab = open_board(at_every_stage())
  tab.click("Invite all 2")
  tab.press("ctrl+z")
  expect places(tab) == "2 free 3 of 5 places held"
  tab.press("g")
  tab.press("b")
  tab.press_in("Search the cards", "n")
  expect tab.count(css("dialog")) == 0
  tab.press_in("Board", "?")
  expect tab.texts(css("dialog h2")) == ["How it works"]
}

test "every screen has something to say about a board with nothing on it" {
  tab = open_board(Board())
  for (screen, words) in [
    ("Coverage", "The map needs two categories that have traits."),
    ("Board", "Nobody is waiting."),
    ("Gaps", "There are no gaps."),
    ("People", "Nobody is on the board yet."),
    ("Setup", "None is marked."),
  ] {
    tab.click(screen)
    expect tab.is_visible(words)
  }
}

test "every screen fits a phone" {
  set_time_limit(120s)
  tab = open_tab("/")
  tab.resize(375, 800)
  for screen in Screen.all {
    tab.click(screen.label)
    expect not tab.overflows_horizontally(css("html"))
  }
}

test "random use never breaks the page" {
  set_time_limit(120s)
  tab = open_board(at_every_stage())
  tab.click(each("Coverage", "Board", "Gaps", "People", "Setup"))
  tab.run_random_steps(40)
}

type Ticks = neither | first | second | both

// `struck` has positions in the list of possible pairs.
data Tester { stage: Stage, systems: Ticks, editors: Ticks, is_small: Bool?, struck: List<u8> }
type Testers = List<Tester> where it.size <= 12

fn Tester.words(self) -> List<Text> {
  var words = List<Text>()
  for (ticks, first, second) in [(@systems, "Mac", "Linux"), (@editors, "Vim", "Xcode")] {
    if ticks is :first | :both { words.push(first) }
    if ticks is :second | :both { words.push(second) }
  }

  if @is_small is some(yes) {
    words.push(if yes { "Small" } else { "Large" })
  }

  words
}

fn Tester.strikes(self) -> List<(Text, Text)> { @struck.map(it => possible[it % possible.size]) }

// Every pair but Linux + Xcode, which the test marks impossible.
const possible: List<(Text, Text)> = [
  ("Mac", "Vim"), ("Mac", "Xcode"), ("Mac", "Small"), ("Mac", "Large"),
  ("Linux", "Vim"), ("Linux", "Small"), ("Linux", "Large"),
  ("Vim", "Small"), ("Vim", "Large"), ("Xcode", "Small"), ("Xcode", "Large"),
]

fn pairs_of(tester: Tester) -> List<Text> {
  words = tester.words()
  possible
    .filter(((a, b)) => words.has(a) and words.has(b) and not tester.strikes().has((a, b)))
    .map(((a, b)) => "{a} + {b}")
}

// No claim reaches what's drawn, so this works the first screen out from the brief alone.
test "the first screen keeps the brief's rules on any small board" (
  testers: Testers,
  limit: u8,
  picks: List<u8>,
) {
  set_time_limit(120s)
  var board = board_of([], places: limit % 8)
  board.set_impossible(pair_of(board, "Linux Xcode"), true)
  if testers.any(it => it.systems == :both) { board.allow_several(category_id(board, "OS")) }
  if testers.any(it => it.editors == :both) { board.allow_several(category_id(board, "Editor")) }
  for at, it in testers {
    add_person(edit board, "{at}", it.stage, it.words().join(" "))
    for (a, b) in it.strikes() { board.set_struck(at + 1, pair_of(board, "{a} {b}"), true) }
  }

  var pinned = List<Int>()
  waiting = List.filled_by(testers.size, at => at).filter(at => testers[at].stage == :waiting)
  for pick in picks {
    if waiting.is_empty() { break }
    at = waiting[pick % waiting.size]
    board.set_pinned(at + 1, true)
    if not pinned.has(at) { pinned.push(at) }
  }

  tab = open_board(board)
  (active, invited) =
    (testers.filter(it => it.stage == :active), testers.filter(it => it.stage == :invited))
  (tested, promised) = (active.flat_map(pairs_of), invited.flat_map(pairs_of))
  all = possible.map(((a, b)) => "{a} + {b}")
  sole = all.filter(pair => tested.count(it => it == pair) == 1)
  open = all.filter(pair => not tested.has(pair) and not promised.has(pair))
  expect squares(tab, "is-covered") == all.filter(pair => tested.count(it => it == pair) > 1)
  expect squares(tab, "is-fragile") == sole and squares(tab, "is-open") == open
  expect squares(tab, "is-invited")
    == all.filter(pair => promised.has(pair) and not tested.has(pair))

  at_stake = active.map(it => pairs_of(it).count(pair => sole.has(pair))).filter(it => it > 0)
  expect tab.texts(css("#hard-to-lose .badge")) == at_stake.sorted()
    .reversed()
    .first_items(3)
    .map(it => "Only tester of {it.with_noun("pair", "pairs")}")

  chosen = suggested(tab).map(name => testers[name.to_int() else panic("a name is a position")])
  expect chosen.all(it => it.stage == :waiting)
  free = max(0, Int(limit % 8) - active.size - invited.size)
  expect chosen.size <= free
  expect suggested(tab).first_items(pinned.size) == pinned.first_items(free).map(at => "{at}")
  expect squares(tab, "planned") == open.filter(pair => chosen.flat_map(pairs_of).has(pair))
}
