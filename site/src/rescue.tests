import test_tabs { BrowserTab, css, open_tab }
import ./rules/helpers { at_every_stage }
import ./testing { open_board, open_saved, places }

with test_tabs

test "a damaged save is reported, and isn't overwritten by opening the page" {
  tab = open_tab("/")
  tab.store(:local, "board", "damaged")
  tab.reload()
  expect tab.is_visible("Your saved board couldn't be read.")
  expect tab.stored(:local, "board") == "damaged"
}

// Downloads what each notice offers.
fn offered(tab: BrowserTab) -> List<Text> {
  var texts = List<Text>()
  for number in 1..=tab.count(css(".unread")) {
    tab.click(css(".unread:nth-of-type({number}) button", text: "Download its text"))
    texts.push(tab.downloads()[tab.downloads().size - 1].text())
  }

  texts
}

fn discard_first(tab: BrowserTab) {
  tab.click(css(".unread:first-of-type button", text: "Discard its text"))
  tab.click("Discard")
}

test "a damaged save is offered through changes and reloads, until it's discarded" {
  tab = open_saved("damaged")
  expect offered(tab) == ["damaged"]
  tab.click("Start from scratch")
  tab.click("Replace")
  tab.click("Add volunteer")
  tab.type("Name", "Ann")
  tab.click("Save")
  expect offered(tab) == ["damaged"]
  tab.reload()
  tab.click("Discard its text")
  tab.click("Cancel")
  expect offered(tab) == ["damaged"]

  board = tab.stored(:local, "board")
  discard_first(tab)
  expect offered(tab) == []
  tab.reload()
  expect offered(tab) == [] and tab.stored(:local, "board") == board
}

test "the text is offered exactly, and can be discarded before anything has changed" {
  text = each("", " \u{feff}\{\"Zoë\":\r\n\t", "null")
  tab = open_saved(text)
  expect offered(tab) == [text]
  discard_first(tab)
  expect offered(tab) == [] and places(tab) == "6 free 24 of 30 places held"
  tab.click("Invite all 6")
  tab.reload()
  expect offered(tab) == []
}

test "a second damaged save doesn't replace the first, and each is discarded by itself" {
  tab = open_saved("first")
  tab.click("Invite all 6")
  tab.store(:local, "board", "second", is_heard: each(true, false))
  tab.click("Start from scratch")
  tab.click("Replace")
  expect offered(tab).sorted() == ["first", "second"]
  tab.reload()
  rest = offered(tab)[1..].list()
  discard_first(tab)
  expect rest.size == 1 and offered(tab) == rest
}

test "every tab has the notice, and loses it when one discards the text" {
  first = open_board(at_every_stage())
  second = open_tab("/")
  first.store(:local, "board", "damaged")
  expect offered(first) == ["damaged"]
  if each(true, false) { first.click("Invite Ed") }
  expect offered(second) == ["damaged"]
  before = places(first)
  discard_first(second)
  expect offered(first) == [] and places(first) == before
  first.reload()
  expect offered(first) == [] and places(first) == before
}

test "a text that there's no room to copy is still offered, and discarding it keeps the changes" {
  tab = open_saved("damaged")
  tab.set_storage_full(true)
  tab.click("Invite all 6")
  expect offered(tab) == ["damaged"]
  tab.set_storage_full(each(true, false))
  discard_first(tab)
  expect offered(tab) == [] and places(tab) == "0 free 30 of 30 places held"
}
