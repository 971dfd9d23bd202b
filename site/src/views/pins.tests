// Pins, on every screen that has them.
import json
import test_tabs { BrowserTab, css, open_tab }
import ../rules/board { Board }
import ../rules/helpers { board_of, six_waiting }
import ../rules/roster { Stage }
import ../testing {
  choose_backup, enter, exported, figures, import_rows, open_board, places, restore_elsewhere,
  suggested, verdict,
}

with test_tabs

fn pick_from_menu(tab: BrowserTab, name: Str, item: Str) {
  for label in ["Board", "Change the stage of {name}", item, "Coverage"] { tab.click(label) }
}

fn open_with_pins(names: [Str]) -> BrowserTab {
  tab = open_board(six_waiting())
  for name in names { pick_from_menu(tab, name, "Pin") }

  tab
}

// Each row's name and the gaps that it's credited with, as in "Bob 0 Pinned, Cy 3".
fn rows(tab: BrowserTab) -> Text {
  var found = List<Text>()
  for at, name in suggested(tab) {
    badges = tab.texts(css("#suggested li:nth-child({at + 1}) .badge"))
    found.push(([name, badges[0].cut(' ').0.replace("+", "")] + badges[1..]).join(" "))
  }

  found.join(", ")
}

fn pinned_cards(tab: BrowserTab) -> List<Text> {
  tab.click("Board")
  names = tab.texts(css(".person .name"))
  pinned = tab.texts(css(".person")).map(it => it.contains("Pinned"))
  tab.click("Coverage")
  List.filled_by(names.size, at => at).filter(at => pinned[at]).map(at => names[at]).sorted()
}

const flo_then_bob = "Flo 2 Pinned, Bob 0 Pinned, Di 3"

test "a pinned person heads the list though they add no gap, until their row unpins them" {
  tab = open_board(six_waiting())
  for label in ["Board", "Bob", "Pin"] { tab.click(label) }
  expect tab.texts(css("#pin .badge")) == ["Pinned"]
  tab.click("Close")
  expect tab.texts(css("#lane-waiting .name")).has("Bob") and pinned_cards(tab) == ["Bob"]
  expect rows(tab) is "Bob 0 Pinned, Cy 3, Di 3" | "Bob 0 Pinned, Di 3, Cy 3"
  expect verdict(tab)
    == "3 invitations would fill 6 of 8 open gaps. No other choice fills more with your pins."
  expect figures(tab) == "0 3 0 8" and places(tab) == "3 free 1 of 4 places held"
  expect tab.texts(css("#suggested li .ghost")) == ["Unpin", "Skip", "Skip"]
  expect tab.attribute(css("#suggested li:first-child [data-tip]"), "data-tip")
    == "Adds no open gap"

  tab.click("Unpin Bob")
  expect not suggested(tab).has("Bob") and pinned_cards(tab) == []
  expect verdict(tab) == "3 invitations would fill 7 of 8 open gaps. No other choice fills more."
}

test "pins keep their order after a reload, in a second tab and in a backup, but aren't exported" {
  var tab = open_board(six_waiting())
  sheet = exported(tab)
  for name in ["Flo", "Bob"] { pick_from_menu(tab, name, "Pin") }
  match each("now", "reload", "second tab", "backup") {
    "reload" => tab.reload()
    "second tab" => tab = open_tab("/")
    "backup" => tab = restore_elsewhere(tab)
    else => {}
  }

  expect rows(tab) == flo_then_bob and verdict(tab).contains("fill 5 of 8 open gaps")
  expect exported(tab) == sheet
}

test "a pin lasts through an import and an edit, and one that's made again goes last" {
  tab = open_with_pins(["Flo", "Bob"])
  import_rows(tab, "Name,OS\nBob,Linux")
  for label in ["Flo", "Edit"] { tab.click(label) }
  tab.type("Note", "Found the crash")
  tab.click("Save")
  expect rows(tab) == flo_then_bob

  for label in ["Flo", "Unpin", "Close"] { tab.click(label) }
  expect rows(tab) is "Bob 2 Pinned, Cy 2, Di 3" | "Bob 2 Pinned, Di 3, Cy 2"
  expect verdict(tab).contains("fill 7 of 8 open gaps")
  pick_from_menu(tab, "Flo", "Pin")
  expect rows(tab) == "Bob 2 Pinned, Flo 0 Pinned, Di 3"
}

test "inviting them all ends the pins, and one Undo brings both back in order" {
  tab = open_with_pins(["Flo", "Bob"])
  tab.click("Invite all 3")
  expect figures(tab) == "0 3 5 3" and pinned_cards(tab) == []
  tab.click("Board")
  expect tab.texts(css("#lane-invited .name")).sorted() == ["Bob", "Di", "Flo"]
  tab.click("Coverage")
  tab.click("Undo the last change")
  expect rows(tab) == flo_then_bob
  tab.click("Undo the last change")
  expect pinned_cards(tab) == ["Flo"]
}

test "a pinned person stays when another's invitation takes their gap, until they're invited" {
  tab = open_with_pins(["Gus"])
  expect rows(tab) is "Gus 1 Pinned, Cy 2, Di 3" | "Gus 1 Pinned, Di 3, Cy 2"
  expect verdict(tab).contains("fill 6 of 8 open gaps")
  tab.click("Invite Cy")
  expect rows(tab) == "Gus 0 Pinned, Di 3" and verdict(tab).contains("fill 3 of 5 open gaps")
  tab.click("Invite Gus")
  pick_from_menu(tab, "Gus", "Move to Waiting")
  expect pinned_cards(tab) == [] and not suggested(tab).has("Gus")
  expect verdict(tab) == "2 invitations would fill 4 of 5 open gaps. No other choice fills more."
}

test "a pin from any tab ends a skip, which unpinning doesn't bring back" {
  tab = open_board(six_waiting())
  tab.click("Skip Di")
  expect tab.is_visible("Bring back 1 skipped")
  pick_from_menu(if each(true, false) { tab } else { open_tab("/") }, "Di", "Pin")
  expect rows(tab).starts_with("Di 3 Pinned") and verdict(tab).contains("fill 7 of 8 open gaps")
  expect not tab.is_visible("Bring back 1 skipped")
  pick_from_menu(tab, "Di", "Unpin")
  expect suggested(tab).has("Di") and not tab.is_visible("Bring back 1 skipped")
}

test "nor does undoing the pin bring the skip back" {
  tab = open_board(six_waiting())
  tab.click("Skip Di")
  pick_from_menu(tab, "Di", "Pin")
  tab.click("Undo the last change")
  expect pinned_cards(tab) == [] and suggested(tab).has("Di")
}

test "a pin leaves other people's skips alone, and the assurance mentions both" {
  tab = open_board(six_waiting())
  tab.click("Skip Di")
  pick_from_menu(tab, "Bob", "Pin")
  expect rows(tab) == "Bob 0 Pinned, Cy 3, Ed 2"
  expect verdict(tab)
    .ends_with("No choice fills more with your pins and without those you skipped.")
}

test "only someone who's waiting is offered a pin" {
  stage = each(Stage.waiting, :invited, :active, :quiet)
  tab = open_board(board_of([("Ann", stage, "Mac Vim Small")]))
  for label in ["Board", "Change the stage of Ann"] { tab.click(label) }
  expect tab.is_visible("Pin") == (stage == :waiting) and not tab.is_visible("Unpin")
  tab.press("escape")
  tab.click("Ann")
  expect tab.is_visible("Pin") == (stage == :waiting) and not tab.is_visible("Unpin")
}

test "the sample and an older save or backup have no pins, and the suggestions that they had" {
  tab = open_tab("/")
  expect verdict(tab).starts_with("6 invitations would fill 26 of 70 open gaps.")
  expect not rows(tab).contains("Pinned")

  older = json.encode(six_waiting()).replace(`,"pins":[]`, "")
  expect not older.contains("pins")
  if each(true, false) {
    tab.store(:local, "board", older)
    tab.reload()
  } else {
    choose_backup(tab, older.bytes)
    tab.click("Replace")
  }

  expect rows(tab) == "Cy 3, Di 3, Ed 1" and pinned_cards(tab) == []
}

test "pins that there's no place for are named below the list, and get the next places" {
  tab = open_with_pins(["Gus", "Bob", "Ed", "Flo", "Di"])
  expect rows(tab) == "Gus 1 Pinned, Bob 0 Pinned, Ed 2 Pinned"
  expect tab.texts(css("#unlisted-pins")) == ["Pinned, but waiting for a free place: Flo, Di."]
  tab.click("Invite all 3")
  expect places(tab) == "0 free 4 of 4 places held" and pinned_cards(tab) == ["Di", "Flo"]
  expect suggested(tab) == [] and tab.count(css("#unlisted-pins")) == 1
  tab.click("Setup")
  enter(tab, "Number of places", "6")
  tab.click("Coverage")
  expect rows(tab) == "Flo 1 Pinned, Di 2 Pinned" and tab.count(css("#unlisted-pins")) == 0
}

test "a pinned person who declines isn't listed, and can still be unpinned" {
  tab = open_with_pins(["Bob"])
  import_rows(tab, "Name,Stage\nBob,declined")
  expect rows(tab) == "Cy 3, Di 3, Ed 1" and tab.count(css("#unlisted-pins")) == 0
  expect verdict(tab).ends_with("No other choice fills more.")
  for label in ["People", "Bob"] { tab.click(label) }
  expect tab.is_visible("That only counts while they're waiting.")
  tab.click("Unpin")
  expect tab.count(css("#pin")) == 0
}

test "a pin goes after one that another tab has only just made, unless that tab invited them" {
  var board = six_waiting()
  tab = open_board(board)
  tab.click("Cy")
  board.set_pinned(2, true)
  is_invited = each(true, false)
  if is_invited { board.invite([3], Clock.now()) }
  tab.store(:local, "board", json.encode(board), is_heard: false)
  for label in ["Pin", "Close"] { tab.click(label) }
  expect rows(tab)
    == if is_invited { "Bob 0 Pinned, Di 3" } else { "Bob 0 Pinned, Cy 3 Pinned, Di 3" }
}
