import test_tabs { BrowserTab, css, open_tab }
import ../testing {
  choose_backup, column, enter, import_rows, open_board, open_keeping, two_by_two,
}

with test_tabs

const sign_ups = "Name,Stage,OS,Editor\nAnn,Active,Ubuntu,Vim\nBob,Active,Mac,Xcode"

fn after_merging_ubuntu() -> BrowserTab {
  tab = open_board(two_by_two())
  import_rows(tab, sign_ups)
  tab.click("Setup")
  enter(tab, "Rename Ubuntu", "Linux")
  tab.click("Merge")
  import_rows(tab, sign_ups)
  tab
}

// The CSV export, without its quotes.
fn exported(tab: BrowserTab) -> List<Text> {
  open_keeping(tab)
  tab.click("The volunteers as CSV")
  tab.click("Close")
  file = tab.downloads().last() else panic("it was just downloaded")
  file.text().replace("\u{feff}", "").replace("\"", "").lines().map(it => Text(it))
}

fn gap_names(tab: BrowserTab) -> List<Text> {
  tab.click("Gaps")
  column(tab, 1).split('|').list().map(it => Text(it)).sorted()
}

// How many people have each trait, which also tells how many traits there are.
fn head_counts(tab: BrowserTab) -> List<Text> {
  tab.click("Setup")
  tab.texts(css(".line small"))
}

fn earlier_names(tab: BrowserTab, owner: Str) -> List<Text> {
  tab.texts(css(".line:has([aria-label=\"Rename {owner}\"]) + .earlier"))
}

test "importing the same sheet again doesn't undo a merge" {
  tab = after_merging_ubuntu()
  expect head_counts(tab) == ["1 person", "1 person", "1 person", "1 person"]
  expect exported(tab)[1] == "Ann,,Active,,Linux,Vim"
  expect gap_names(tab) == ["Mac + Vim"]
}

test "earlier names are read as the current ones, after a reload or in another browser" {
  var tab = after_merging_ubuntu()
  enter(tab, "Rename Linux", "GNU/Linux")
  enter(tab, "Rename the category OS", "System")
  if each(false, true) {
    open_keeping(tab)
    tab.click("A full backup")
    backup = copy tab.downloads()[0].body
    tab = open_tab("/", browser: "laptop")
    choose_backup(tab, backup)
    tab.click("Replace")
  } else {
    tab.reload()
  }

  import_rows(tab, "Name,os,Editor\nCy,UBUNTU,Vim\nDi,linux,Vim")
  expect exported(tab) == [
    "Name,Email,Stage,Note,System,Editor",
    "Ann,,Active,,GNU/Linux,Vim",
    "Bob,,Active,,Mac,Xcode",
    "Cy,,Waiting,,GNU/Linux,Vim",
    "Di,,Waiting,,GNU/Linux,Vim",
  ]
  expect head_counts(tab) == ["1 person", "3 people", "3 people", "1 person"]
  expect tab.texts(css(".earlier")) == ["Formerly OS", "Formerly Ubuntu, Linux"]
  expect earlier_names(tab, "the category System") == ["Formerly OS"]
  expect earlier_names(tab, "GNU/Linux") == ["Formerly Ubuntu, Linux"]
}

test "a trait that's added under an earlier name takes that name over" {
  tab = after_merging_ubuntu()
  enter(tab, "New trait for OS", "Ubuntu")
  expect tab.count(css(".earlier")) == 0
  import_rows(tab, sign_ups)
  expect exported(tab)[1] == "Ann,,Active,,Ubuntu,Vim"
  expect gap_names(tab) == ["Linux + Vim", "Mac + Vim", "Ubuntu + Xcode"]
}

test "renaming to an earlier name takes it over with no merge, and Undo gives it back" {
  tab = after_merging_ubuntu()
  enter(tab, "Rename Mac", "ubuntu")
  expect tab.count(css("dialog")) == 0 and head_counts(tab).size == 4
  expect earlier_names(tab, "ubuntu") == ["Formerly Mac"] and earlier_names(tab, "Linux") == []
  tab.click("Undo the last change")
  expect earlier_names(tab, "Mac") == [] and earlier_names(tab, "Linux") == ["Formerly Ubuntu"]
}

test "a name that only changes its case, or changes back, isn't listed as an earlier one" {
  tab = open_board(two_by_two())
  tab.click("Setup")
  enter(tab, "Rename Mac", "MAC")
  enter(tab, "Rename the category OS", "System")
  enter(tab, "Rename the category System", "os")
  expect tab.texts(css(".earlier")) == ["Formerly System"]
}
