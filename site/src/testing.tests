// The steps and questions that the page tests share. Their boards are in rules/helpers.tests.
import json
import test_tabs { BrowserTab, css, open_blank_tab, open_tab, role }
import ./rules/board { Board }
import ./rules/helpers { board_of, names_of, three_by_two }

// Opens the page in a browser that has this text where the board is saved.
pub fn open_saved(text: Str) -> BrowserTab {
  tab = open_blank_tab()
  tab.store(:local, "board", text)
  tab.visit("/")
  tab
}

pub fn open_board(board: Board) -> BrowserTab { open_saved(json.encode(board)) }

pub fn saved_board(tab: BrowserTab) -> Board {
  json.decode<Board>(tab.stored(:local, "board") else "")
}

pub fn add_by_ticks(tab: BrowserTab, name: Str, ticks: Str) {
  tab.click("Add volunteer")
  tab.type("Name", name)
  for word in ticks.split(' ') { tab.click(role(:checkbox, word)) }
  tab.click("Save")
}

// Opens three_by_two with Ann active, and Bob and Cy waiting. This ends on the Board screen.
pub fn open_with_several() -> BrowserTab {
  tab = open_board(three_by_two())
  add_by_ticks(tab, "Ann", "Mac Linux Vim Xcode")
  add_by_ticks(tab, "Bob", "Linux Windows Vim")
  add_by_ticks(tab, "Cy", "Mac Linux Xcode")
  tab.click("Board")
  tab.click("Change the stage of Ann")
  tab.click("Move to Active")
  tab
}

// The same, with Mac + Vim struck out for Ann, and with Di waiting. This ends on the first screen.
pub fn open_with_strike() -> BrowserTab {
  tab = open_with_several()
  for label in ["Ann", "Strike out Mac + Vim", "Close", "Coverage"] { tab.click(label) }
  add_by_ticks(tab, "Di", "Mac Windows Vim")
  tab
}

pub fn enter(tab: BrowserTab, field: Str, text: Str) {
  tab.type(field, text)
  tab.press("enter")
}

pub fn open_keeping(tab: BrowserTab) {
  tab.click("More")
  tab.click("Export and back up")
}

pub fn choose_backup(tab: BrowserTab, contents: [u8]) {
  open_keeping(tab)
  tab.add_file("backup.json", "application/json", contents)
  tab.type(css("input[type=file]"), "backup.json")
}

// Downloads a backup, and returns a tab of another browser that has restored it.
pub fn restore_elsewhere(tab: BrowserTab) -> BrowserTab {
  open_keeping(tab)
  tab.click("A full backup")
  backup = tab.downloads().last() else panic("it was just downloaded")
  other = open_tab("/", browser: "laptop")
  choose_backup(other, backup.body)
  other.click("Replace")
  other
}

// The CSV export, without its quotes.
pub fn exported(tab: BrowserTab) -> List<Text> {
  open_keeping(tab)
  tab.click("The volunteers as CSV")
  tab.click("Close")
  file = tab.downloads().last() else panic("it was just downloaded")
  file.text().replace("\u{feff}", "").replace("\"", "").lines().map(it => Text(it))
}

pub fn open_importer(tab: BrowserTab) {
  tab.click("More")
  tab.click("Import volunteers")
}

pub fn begin_import(tab: BrowserTab, text: Str) {
  open_importer(tab)
  tab.paste("Or paste from a spreadsheet", text)
  tab.click("Continue")
}

pub fn import_rows(tab: BrowserTab, text: Str) {
  begin_import(tab, text)
  tab.click("Import")
}

pub fn preview(tab: BrowserTab) -> List<Text> { tab.texts(css("#preview p")) }

// What the preview says, apart from its counts of the people.
pub fn remarks(tab: BrowserTab) -> List<Text> {
  preview(tab)[1..].filter(it => not it.contains(" already listed."))
}

// The numbers of pairs with several testers, with one, with only an invitation, and with nobody.
pub fn figures(tab: BrowserTab) -> Text { tab.texts(css("#confirmed b")).join(" ") }

pub fn places(tab: BrowserTab) -> Text { tab.texts(css("#places .headline")).join("") }

pub fn question(tab: BrowserTab) -> Text { tab.texts(css("[role=alertdialog] p")).join(" ") }

pub fn square(pair: Str) -> Text { css(".map [aria-label^=\"{pair}:\"]") }

// Which of board_of's twelve squares have this class.
pub fn squares(tab: BrowserTab, class: Str) -> List<Text> {
  board = board_of([])
  names_of(board, board.catalog.possible_pairs())
    .filter(pair => tab.count(css(".map .{class}[aria-label^=\"{pair}:\"]")) == 1)
}

pub fn suggested(tab: BrowserTab) -> List<Text> { tab.texts(css("#suggested .name")) }

// The sentence above the suggestions, or in their place.
pub fn verdict(tab: BrowserTab) -> Text { tab.texts(css(".verdict")).join("") }

// The cells of a table's column, which is counted from 1.
pub fn column(tab: BrowserTab, number: Int) -> Text {
  tab.texts(css("tbody tr > :nth-child({number})")).join("|")
}
