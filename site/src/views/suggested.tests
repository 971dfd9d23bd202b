import json
import test_tabs { BrowserTab, css, open_tab, role }
import ../rules/helpers { at_every_stage, board_of }
import ../rules/sample { sample_board }
import ../testing {
  begin_import, enter, figures, import_rows, open_board, places, square, squares, suggested,
}

with test_tabs

test "the suggestions say what they fill, and the map marks those gaps" {
  tab = open_board(at_every_stage())
  expect suggested(tab) == ["Flo", "Ed"]
  expect tab.texts(css("#suggested .badge")) == ["+2 pairs", "+1 pair"]
  expect tab.texts(css("#suggested small")) == ["Mac · Xcode · Small", "Linux · Vim · Small"]
  expect tab.texts(css(".verdict"))
    == ["2 invitations would fill 3 of 4 open gaps. No other choice fills more."]
  expect squares(tab, "planned") == ["Mac + Xcode", "Linux + Small", "Xcode + Small"]
  tab.hover("Invite Flo")
  expect squares(tab, "lit") == ["Mac + Xcode", "Xcode + Small"]
}

test "invitations take the free places, confirm nothing, and outlast a reload" {
  tab = open_board(at_every_stage())
  tab.click("Invite all 2")
  tab.reload()
  expect figures(tab) == "1 4 5 1"
  expect places(tab) == "0 free 5 of 5 places held"
  expect suggested(tab) == [] and tab.has_text(css(".verdict"), "No place is free.")
}

test "a double click invites one person" {
  tab = open_board(at_every_stage())
  tab.double_click("Invite Flo")
  expect suggested(tab) == ["Ed"] and figures(tab) == "1 4 4 2"
}

test "skipping someone offers their place to the next best" {
  var board = at_every_stage()
  board.set_places(4)
  tab = open_board(board)
  tab.click("Skip Flo")
  expect suggested(tab) == ["Ed"]
  expect tab.has_text(css(".verdict"), "No choice fills more without those you skipped.")
  tab.click("Skip Ed")
  expect tab.is_visible("Nobody else on the waiting list would fill an open gap.")
  tab.click("Bring back 2 skipped")
  expect suggested(tab) == ["Flo"]
}

test "a skip ends when the page is reloaded" {
  tab = open_board(at_every_stage())
  tab.click("Skip Flo")
  expect suggested(tab) == ["Ed"]
  tab.reload()
  expect suggested(tab) == ["Flo", "Ed"]
}

test "a skip doesn't pass to whoever has that id on a restored board" {
  tab = open_board(board_of([("Ann", :waiting, "Mac Vim")]))
  tab.click("Skip Ann")
  tab.store(:local, "board", json.encode(board_of([("Zed", :waiting, "Mac Vim")])))
  expect suggested(tab) == ["Zed"] and not tab.is_visible("Bring back 1 skipped")
}

test "free places stay free when there's no open gap" {
  tab = open_board(board_of([
    ("Ann", :active, "Mac Vim Small"),
    ("Bob", :active, "Mac Xcode Large"),
    ("Cy", :active, "Linux Vim Large"),
    ("Di", :invited, "Linux Xcode Small"),
    ("Ed", :waiting, "Linux Xcode Small"),
  ]))
  expect tab.is_visible("Every pair has a tester or an invitation.")
}

test "a choice isn't called unbeatable when there were too many to try" {
  var board = sample_board(Clock.now())
  board.set_places(40)
  expect open_board(board).has_text(css(".verdict"), "That's the best choice found.")
}

const columns: List<(Text, Int)> = [
  ("A", 101), ("B", 103), ("C", 107), ("D", 109), ("E", 113), ("F", 127),
]

// Imports 300 waiting people, who have too many combinations for the search to try them all.
fn open_crowd() -> BrowserTab {
  var text = "Name,A,B,C,D,E,F"
  for i in 1..=300 {
    text.add("\nP{i},{columns.map(((letter, n)) => "{letter}{i * i % n % 6}").join(",")}")
  }

  tab = open_tab("/")
  import_rows(tab, text)
  tab
}

fn gaps_added(tab: BrowserTab) -> Int {
  tab.texts(css("#suggested .badge")).sum(it => it.cut(' ').0.to_int() else panic("it's a number"))
}

test "inviting the top person leaves the rest of the list, down to the gaps that it promised" {
  set_time_limit(120s)
  tab = open_crowd()
  (first, filled) = (suggested(tab), gaps_added(tab))
  expect first.size == 30 and figures(tab) == "0 0 0 540"
  for at, name in first {
    tab.click("Invite {name}")
    expect suggested(tab) == first[at + 1..]
  }

  expect figures(tab) == "0 0 {filled} {540 - filled}"
}

test "inviting people out of turn leaves the others in order, and their numbers add up" {
  set_time_limit(120s)
  tab = open_crowd()
  first = suggested(tab)
  tab.click("Invite {first[29]}")
  tab.click("Board")
  tab.click("Change the stage of {first[9]}")
  tab.click("Move to Invited")
  tab.click("Coverage")
  expect suggested(tab) == first[..9] + first[10..29]
  expect tab.has_text(css(".verdict"), "28 invitations would fill {gaps_added(tab)} of")
}

test "a crowd with two answers in each category is counted by its pairs, and its list is steady" {
  set_time_limit(120s)
  var text = "Name,Stage,A,B,C,D,E,F"
  for i in 1..=300 {
    cells = columns.map(((letter, n)) => "\"{letter}{i * i % n % 6}, {letter}{i * i * i % n % 6}\"")
    text.add("\nP{i},{if 11 <= i <= 15 { "Active" } else { "Waiting" }},{cells.join(",")}")
  }

  tab = open_tab("/")
  begin_import(tab, text)
  expect columns.all(((letter, _)) => tab.value("Use of {letter}") == "several")
  tab.click("Import")
  tab.click("Setup")
  enter(tab, "Number of places", "12")
  tab.click("Coverage")
  expect figures(tab) == "40 167 0 333"
  expect tab.texts(css("#hard-to-lose .who"))
    .any(it => it.starts_with("P12") and it.ends_with("Only tester of 44 pairs"))

  first = suggested(tab)
  expect first.size == 7
  for at, name in first {
    tab.click("Invite {name}")
    expect suggested(tab) == first[at + 1..]
  }
}

type Control = own_card | square | drag | other_tab

test "the list stays as it is, whichever control records the invitation" {
  set_time_limit(120s)
  tab = open_crowd()
  first = suggested(tab)
  name = first[0]
  match each(Control.all) {
    :own_card => for target in [
      css("#suggested li:first-child .name"),
      role(:button, "Invited"),
      "Close",
    ] {
      tab.click(target)
    }
    :square => {
      traits = tab.texts(css("#suggested small"))[0].split_text(" · ").list()
      tab.click(square("{traits[0]} + {traits[1]}"))
      tab.click(css("dialog [aria-label=\"Invite {name}\"]"))
      tab.click("Close")
    }
    :drag => {
      tab.click("Board")
      tab.type("Search the cards", name)
      tab.drag(css("#lane-waiting .cards > :first-child .traits"), css("#lane-invited .cards"))
      tab.click("Coverage")
    }
    :other_tab => open_tab("/").click("Invite {name}")
  }

  expect suggested(tab) == first[1..]
}

test "any other change looks for the best choice again" {
  board = board_of([("Ann", :waiting, "Mac Vim Small"), ("Bob", :waiting, "Linux Vim")], places: 2)
  tab = open_board(board)
  tab.click("Invite Ann")
  expect suggested(tab) == ["Bob"]
  import_rows(tab, "Name,OS,Editor,Size\nCy,Linux,Xcode,Large")
  expect suggested(tab) == ["Cy"]
}

test "so does a strike, even while an earlier list is being carried on" {
  tab = open_board(
    board_of(
      [
        ("Ann", :waiting, "Mac Vim Small"),
        ("Bob", :waiting, "Linux Xcode Large"),
        ("Cy", :waiting, "Linux Vim Large"),
      ],
      places: 2,
    )
  )
  tab.click("Invite Ann")
  expect suggested(tab) == ["Bob"]
  for label in ["Bob", "Strike out Linux + Xcode", "Close"] { tab.click(label) }
  expect suggested(tab) == ["Cy"]
}
