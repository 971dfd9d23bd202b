import json
import test_tabs { BrowserTab, css, open_tab }
import ../rules/helpers { category_id, two_by_two, with_categories }
import ../rules/roster { Profile }
import ../testing {
  choose_backup, column, enter, exported, figures, import_rows, open_board, open_saved, question,
  restore_elsewhere, saved_board,
}

with test_tabs

const sign_ups = "Name,Stage,OS,Editor\nAnn,Active,Ubuntu,Vim\nBob,Active,Mac,Xcode"

fn after_merging_ubuntu() -> BrowserTab {
  tab = open_board(two_by_two())
  import_rows(tab, sign_ups)
  tab.click("Setup")
  enter(tab, "Rename Ubuntu", "Linux")
  tab.click("Merge")
  import_rows(tab, sign_ups)
  tab
}

fn gap_names(tab: BrowserTab) -> List<Text> {
  tab.click("Gaps")
  column(tab, 1).split('|').list().map(it => Text(it)).sorted()
}

// How many people have each trait, which also tells how many traits there are.
fn head_counts(tab: BrowserTab) -> List<Text> {
  tab.click("Setup")
  tab.texts(css(".line small"))
}

fn earlier_names(tab: BrowserTab, owner: Str) -> List<Text> {
  tab.texts(css(".line:has([aria-label=\"Rename {owner}\"]) + .earlier"))
}

test "importing the same sheet again doesn't undo a merge" {
  tab = after_merging_ubuntu()
  expect head_counts(tab) == ["1 person", "1 person", "1 person", "1 person"]
  expect exported(tab)[1] == "Ann,,Active,,Linux,Vim"
  expect gap_names(tab) == ["Mac + Vim"]
}

test "earlier names are read as the current ones, after a reload or in another browser" {
  var tab = after_merging_ubuntu()
  enter(tab, "Rename Linux", "GNU/Linux")
  enter(tab, "Rename the category OS", "System")
  if each(false, true) { tab = restore_elsewhere(tab) } else { tab.reload() }

  import_rows(tab, "Name,os,Editor\nCy,UBUNTU,Vim\nDi,linux,Vim")
  expect exported(tab) == [
    "Name,Email,Stage,Note,System,Editor",
    "Ann,,Active,,GNU/Linux,Vim",
    "Bob,,Active,,Mac,Xcode",
    "Cy,,Waiting,,GNU/Linux,Vim",
    "Di,,Waiting,,GNU/Linux,Vim",
  ]
  expect head_counts(tab) == ["1 person", "3 people", "3 people", "1 person"]
  expect tab.texts(css(".earlier")) == ["Formerly OS", "Formerly Ubuntu, Linux"]
  expect earlier_names(tab, "the category System") == ["Formerly OS"]
  expect earlier_names(tab, "GNU/Linux") == ["Formerly Ubuntu, Linux"]
}

test "a trait that's added under an earlier name takes that name over" {
  tab = after_merging_ubuntu()
  enter(tab, "New trait for OS", "Ubuntu")
  expect tab.count(css(".earlier")) == 0
  import_rows(tab, sign_ups)
  expect exported(tab)[1] == "Ann,,Active,,Ubuntu,Vim"
  expect gap_names(tab) == ["Linux + Vim", "Mac + Vim", "Ubuntu + Xcode"]
}

test "renaming to an earlier name takes it over with no merge, and Undo gives it back" {
  tab = after_merging_ubuntu()
  enter(tab, "Rename Mac", "ubuntu")
  expect tab.count(css("dialog")) == 0 and head_counts(tab).size == 4
  expect earlier_names(tab, "ubuntu") == ["Formerly Mac"] and earlier_names(tab, "Linux") == []
  tab.click("Undo the last change")
  expect earlier_names(tab, "Mac") == [] and earlier_names(tab, "Linux") == ["Formerly Ubuntu"]
}

test "a name that only changes its case, or changes back, isn't listed as an earlier one" {
  tab = open_board(two_by_two())
  tab.click("Setup")
  enter(tab, "Rename Mac", "MAC")
  enter(tab, "Rename the category OS", "System")
  enter(tab, "Rename the category System", "os")
  expect tab.texts(css(".earlier")) == ["Formerly System"]
}

const os_switch = "Several answers for OS"

fn with_compounds() -> Board {
  var board = with_categories([("OS", "Mac Linux")])
  for (name, answer) in [("Ann", "Mac, Linux"), ("Bob", "Windows;Linux")] {
    traits = [board.add_trait(category_id(board, "OS"), answer)]
    board.add_volunteer(Profile { name, traits }, :waiting, Clock.now())
  }

  board
}

test "switching on asks before it splits traits, and one Undo puts them together again" {
  before = with_compounds()
  tab = open_board(before)
  tab.click("Setup")
  tab.click(os_switch)
  expect question(tab).starts_with("“Mac, Linux”, “Windows;Linux” will be split.")
  tab.click("Cancel")
  expect saved_board(tab) == before and not tab.is_checked(os_switch)

  tab.click(os_switch)
  tab.click("Split")
  expect saved_board(tab).catalog.traits.map(it => it.name) == ["Mac", "Linux", "Windows"]
  expect exported(tab)[1..] == ["Ann,,Waiting,,Mac; Linux", "Bob,,Waiting,,Linux; Windows"]

  tab.click(os_switch)
  expect tab.is_visible("2 cards have several answers for OS, so it can't be switched off.")
  expect tab.is_checked(os_switch)
  enter(tab, "Rename Mac", "Mac, Intel")
  expect tab.is_visible(CatalogError.compound.message) and tab.value("Rename Mac") == "Mac"

  tab.click("Undo the last change")
  expect saved_board(tab) == before and not tab.is_checked(os_switch)
}

test "a split that would pass eighty traits says so, and leaves the switch off" {
  var board = with_compounds()
  _ = board.add_trait(category_id(board, "OS"), List.filled_by(78, n => "BSD {n}").join(";"))
  tab = open_board(board)
  tab.click("Setup")
  tab.click(os_switch)
  tab.click("Split")
  expect tab.is_visible("The board has no room for more traits.")
  expect saved_board(tab) == board and not tab.is_checked(os_switch)
}

test "the question names a trait that another tab has only just added" {
  var board = two_by_two()
  tab = open_board(board)
  tab.click("Setup")
  _ = board.add_trait(category_id(board, "OS"), "Mac, BSD")
  tab.store(:local, "board", json.encode(board), is_heard: false)
  tab.click(os_switch)
  expect question(tab).starts_with("“Mac, BSD” will be split.")
}

test "the sample's switches are off, and one goes on and off without a question" {
  tab = open_tab("/")
  expect tab.has_text(css("#confirmed .headline"), " 121 of 199 pairs")
  expect tab.has_text(css(".verdict"), "6 invitations would fill 26 of 70 open gaps.")
  before = figures(tab)
  for is_on in [true, false] {
    tab.click("Setup")
    expect tab.count(css("[role=switch]")) == 5
    tab.click("Several answers for Editor")
    expect tab.count(css("dialog")) == 0 and figures(tab) == before
    expect saved_board(tab).catalog.categories.map(it => it.allows_several)
      == [false, is_on, false, false, false]
    tab.click("Coverage")
    expect tab.has_text(css(".verdict"), "6 invitations would fill 26 of 70 open gaps.")
  }
}

// This is how the page wrote a board before categories had a switch.
const before_switches = `
  {
    "catalog": {
      "categories": [
        {"id": 1, "name": "OS", "earlier_names": []},
        {"id": 4, "name": "Editor", "earlier_names": []}
      ],
      "traits": [
        {"id": 2, "category": 1, "name": "Mac", "earlier_names": ["Mac; Intel"]},
        {"id": 3, "category": 1, "name": "Mac, Linux", "earlier_names": []},
        {"id": 5, "category": 4, "name": "Vim", "earlier_names": []}
      ],
      "impossible": [],
      "next_id": 6
    },
    "roster": {
      "places": 5,
      "volunteers": [
        {"id": 1, "profile": {"name": "Ann", "email": "", "note": "", "traits": [3, 5]}, "stage": "active", "since": "2027-01-01T09:00:00Z"}
      ],
      "next_id": 2
    },
    "is_sample": false
  }
  `

test "an older board or backup opens with every switch off, and nothing split" {
  is_backup = each(false, true)
  tab = if is_backup { open_tab("/") } else { open_saved(before_switches) }
  if is_backup {
    choose_backup(tab, before_switches.bytes)
    tab.click("Replace")
  }

  expect figures(tab) == "0 1 0 1" and gap_names(tab) == ["Mac + Vim"]
  tab.click("Setup")
  expect not tab.is_checked(os_switch) and not tab.is_checked("Several answers for Editor")
}
