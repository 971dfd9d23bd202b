// A trait that's been chosen, in the Board's filter, a form or a pair's details, while the board
// changes under it.

import test_tabs { BrowserTab, css, open_tab, role }
import ../testing { exported, import_rows }

with test_tabs

fn filter_by(tab: BrowserTab, name: Str) {
  tab.click("Board")
  tab.type("Filter by traits", name)
  tab.click(role(:option, name))
}

fn filters(tab: BrowserTab) -> List<Text> {
  tab.texts(css(".filters .chip")).map(it => it.replace(" ×", ""))
}

fn shown(tab: BrowserTab) -> List<Text> { tab.texts(css(".lane .name")).sorted() }

// Over the sample, this gives Windows's id to Vim.
const three_people = """
  Name,Email,OS,Editor
  Ann,ann@x.io,macOS,Vim
  Bob,bob@x.io,Windows,Zed
  Cy,cy@x.io,Linux,Vim
  """

test "an import drops a filter whose trait has gone" {
  tab = open_tab("/")
  filter_by(tab, "Windows")
  expect filters(tab) == ["Windows"]
  import_rows(tab, three_people)
  expect filters(tab) == [] and shown(tab) == ["Ann", "Bob", "Cy"]
  tab.click("Copy the addresses in Waiting")
  expect (tab.copied() else "").split_text(", ").list().sorted()
    == ["ann@x.io", "bob@x.io", "cy@x.io"]
}

test "an import in another tab doesn't give a form a trait that wasn't chosen" {
  tab = open_tab("/")
  tab.click("Add volunteer")
  tab.type("Name", "Di")
  tab.type("Operating system", "Windows")
  import_rows(open_tab("/"), three_people)
  tab.click("Save")
  expect exported(tab).last() == "Di,,Waiting,,,"
}
