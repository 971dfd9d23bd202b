import json
import test_tabs { BrowserTab, css, open_tab }
import ../rules/board { Board }
import ../rules/helpers {
  add_person, ann_and_bob, at_every_stage, category_id, pair_of, three_by_two, two_by_two,
}
import ../rules/roster { Profile, Stage }
import ../testing {
  begin_import, column, enter, exported, figures, import_rows, open_board, open_importer,
  open_with_strike, places, preview, remarks, saved_board, suggested, verdict,
}

with test_tabs

test "a dropped file takes the sample's place, and that can be undone" {
  tab = open_tab("/")
  open_importer(tab)
  tab.add_file("beta.csv", "text/csv", "Name,Stage,OS,Shell\nAnn,active,Mac,zsh\nBob,,BSD,sh".bytes)
  tab.drop_files(css(".drop-zone"), ["beta.csv"])
  tab.click("Import")
  expect figures(tab) == "0 1 0 3" and suggested(tab) == ["Bob"]
  tab.click("Undo")
  expect places(tab) == "6 free 24 of 30 places held"
}

test "the preview counts the rows, and a refusal outlasts the import" {
  tab = open_board(at_every_stage())
  begin_import(tab, "Name,Editor,Size\nHal,Xcode,Large\nIvy,Vim,Small\nJo,Vim,Small\n,Vim,Small")
  lines = preview(tab)
  expect lines[0] == "2 new volunteers." and lines[1].starts_with("1 already listed.")
  expect lines[2..] == ["1 row will be left out.", "Line 5 has no name."]
  tab.click("Import")
  expect suggested(tab) == ["Flo", "Ed"]
  tab.click("People")
  expect tab.is_visible("10 volunteers")
}

test "a wrong guess about a column can be put right, and giving up changes nothing" {
  tab = open_board(at_every_stage())
  begin_import(tab, "Ivy")
  expect tab.is_visible("It needs a row of headings, and then a row for each person.")
  tab.type("Or paste from a spreadsheet", "Who\nIvy")
  tab.click("Continue")
  expect tab.is_disabled("Import")
  tab.type("Use of Who", "Name")
  expect tab.is_enabled("Import")
  tab.press("escape")
  expect tab.is_disabled("Undo the last change")
}

test "clearing the sample keeps the real people who were imported into it" {
  tab = open_tab("/")
  begin_import(tab, "Name,Stage,Editor,Network\nAnn,active,Zed,Proxy\nHal,declined,Zed,Offline")
  expect tab.texts(css("#clearing"))
    == ["That also removes its categories, traits and impossible marks."]
  tab.click("Clear the sample board first")
  tab.click("Import")
  begin_import(tab, "Name,Editor,Network\nHal,Zed,Offline\nIvy,Zed,Direct")
  expect tab.is_checked("Remove the made-up people first") and tab.count(css("#clearing")) == 0
  tab.click("Import")
  expect suggested(tab) == ["Ivy"]
  expect places(tab) == "29 free 1 of 30 places held" and not tab.is_visible("Start from scratch")
}

test "clearing the sample keeps the number of places" {
  tab = open_tab("/")
  tab.click("Setup")
  enter(tab, "Number of places", "12")
  tab.click("Coverage")
  import_rows(tab, "Name,Stage,OS,Editor\nAnn,Active,Mac,Vim\nBob,,Linux,Zed")
  expect saved_board(tab).roster.volunteers.size == 2
  expect places(tab) == "11 free 1 of 12 places held" and suggested(tab) == ["Bob"]
}

test "a person's later rows don't make them active, or replace their note" {
  tab = open_board(ann_and_bob())
  begin_import(tab, """
    Name,Stage,Notes,OS,Editor
    Cy,Waiting,,Mac,Xcode
    Cy,Active,First,,
    Cy,,Second,,
    """)
  expect preview(tab)[0] == "1 new volunteer." and preview(tab)[1].starts_with("2 already listed.")
  tab.click("Import")
  expect exported(tab)[3..] == ["Cy,,Waiting,First,Mac,Xcode"]
  expect places(tab) == "30 free 0 of 30 places held"
}

test "two one-answer columns with one heading are one category, and the later answer wins" {
  tab = open_tab("/")
  import_rows(tab, "Name,OS,Version,Version\nAnn,Mac,14,9\nBob,Linux,6,")
  expect exported(tab)
    == ["Name,Email,Stage,Note,OS,Version", "Ann,,Waiting,,Mac,9", "Bob,,Waiting,,Linux,6"]
  board = saved_board(tab)
  expect board.catalog.traits_in(category_id(board, "Version")).map(it => it.name)
    == ["14", "9", "6"]
  expect suggested(tab) == ["Ann", "Bob"]
  expect verdict(tab).starts_with("2 invitations would fill 2 of 6 open gaps.")
}

test "columns that can't be used, or a file that isn't UTF-8, are explained and change nothing" {
  tab = open_board(ann_and_bob())
  begin_import(tab, "Name,Nickname,\nCy,C,x")
  tab.type("Use of Nickname", "Name")
  expect preview(tab) == ["Only one column can be the Name."] and tab.is_disabled("Import")
  tab.type("Use of Nickname", "Leave out")
  tab.type(css("dialog li:nth-child(3) select"), "Traits")
  expect preview(tab) == ["A column of traits needs a heading."] and tab.is_disabled("Import")

  tab.click("Back")
  zoe_in_windows_1252 = concat(["Name\nZo", [u8(0xeb)]])
  tab.add_file("beta.csv", "text/csv", zoe_in_windows_1252)
  tab.type(css("input[type=file]"), "beta.csv")
  expect tab.is_visible("Save the file as CSV in UTF-8 first.")
  tab.click("Close")
  expect tab.is_disabled("Undo the last change")
}

test "refusals under an unfamiliar heading aren't taken for a trait" {
  tab = open_board(Board())
  begin_import(tab, "Name,Beta status,OS,Editor\nAnn,declined,Mac,Vim\nBob,waiting,Linux,Zed")
  tab.click("Import")
  expect suggested(tab) == ["Bob"]
}

test "a file's refusal moves someone who's invited or quiet, but not an active tester" {
  var board = two_by_two()
  people: List<(Text, Stage, Text)> = [
    ("Ann", :active, "Mac Vim"),
    ("Bob", :invited, "Linux Vim"),
    ("Cy", :quiet, "Mac Xcode"),
    ("Di", :waiting, "Linux Vim"),
  ]
  for (name, stage, setup) in people { add_person(edit board, name, stage, setup) }

  tab = open_board(board)
  begin_import(tab, "Name,Stage\nAnn,Declined\nBob,Declined\nCy,Declined")
  expect preview(tab)[2..] == [
    "Line 2 says that Ann declined, but their card stays under Active until you move it.",
    "Bob will move from Invited to Declined (line 3).",
    "Cy will move from Gone quiet to Declined (line 4).",
  ]
  tab.click("Import")
  expect places(tab) == "2 free 1 of 3 places held" and suggested(tab) == ["Di"]
  tab.click("People")
  expect column(tab, 2) == "Active|Declined|Declined|Waiting"
}

test "choosing several answers switches the category on, and the preview names what's split" {
  var board = two_by_two()
  traits = [board.add_trait(category_id(board, "OS"), "Mac, BSD")]
  board.add_volunteer(Profile { name: "Ann", traits }, :waiting, Clock.now())
  tab = open_board(board)
  begin_import(tab, "Name,OS,Shell\nBob,Linux;bsd,sh;zsh")
  expect preview(tab) == ["1 new volunteer."]
  for heading in ["OS", "Shell"] { tab.type("Use of {heading}", "Several answers") }
  expect preview(tab)[1..] == [
    "Several answers will be switched on for OS. “Mac, BSD” will be split.",
    "Several answers will be switched on for Shell.",
  ]
  tab.click("Import")
  expect exported(tab)[1..] == ["Ann,,Waiting,,Mac; BSD,,", "Bob,,Waiting,,Linux; BSD,,sh; zsh"]
  tab.click("Undo the last change")
  expect tab.stored(:local, "board") == json.encode(board)
}

test "importing the board's own export keeps a strike" {
  tab = open_with_strike()
  before = tab.stored(:local, "board")
  expect exported(tab)[1] == "Ann,,Active,,Mac; Linux,Vim; Xcode"
  import_rows(tab, tab.downloads()[0].text())
  expect tab.count(css("dialog")) == 0 and tab.stored(:local, "board") == before
  expect figures(tab) == "0 2 0 2" and suggested(tab) == ["Di"]
}

// A person's answers, their struck pairs, and the pairs that they're flagged for.
fn details(tab: BrowserTab, name: Str) -> Text {
  tab.click("People")
  tab.click(name)
  answers = tab.texts(css(".facts dd"))[..2].join(" / ")
  (struck, flagged) = (tab.texts(css("#pairs .struck")), tab.texts(css("#conflicts button")))
  tab.click("Close")
  "{answers}; struck: {struck.join(", ")}; flagged: {flagged.join(", ")}"
}

test "a strike goes when an import takes its trait, and doesn't come back with it" {
  tab = open_with_strike()
  import_rows(tab, "Name,OS,Editor\nAnn,Linux,")
  expect details(tab, "Ann") == "Linux / Vim, Xcode; struck: ; flagged: Linux + Xcode"
  expect figures(tab) == "0 1 0 3"
  import_rows(tab, "Name,OS\nAnn,Mac;Linux")
  expect details(tab, "Ann") == "Mac, Linux / Vim, Xcode; struck: ; flagged: "
  expect figures(tab) == "0 3 0 1"
}

test "a merge keeps a pair that counted under either name, and an import reads both as one" {
  var board = three_by_two()
  _ = board.add_trait(category_id(board, "OS"), "Ubuntu")
  for id, (name, setup) in [("Ann", "Linux Ubuntu Vim"), ("Bob", "Ubuntu Vim")] {
    add_person(edit board, name, :active, setup)
    board.set_struck(id + 1, pair_of(board, "Ubuntu Vim"), true)
  }

  tab = open_board(board)
  tab.click("Setup")
  enter(tab, "Rename Ubuntu", "Linux")
  tab.click("Merge")
  expect details(tab, "Ann") == "Linux / Vim; struck: ; flagged: "
  expect details(tab, "Bob") == "Linux / Vim; struck: Linux + Vim; flagged: "
  tab.click("Coverage")
  expect tab.texts(css("#hard-to-lose .name")) == ["Ann"]

  import_rows(tab, "Name,OS,OS,Editor\nCy,\"Ubuntu, Linux\",Mac,Vim")
  expect details(tab, "Cy") == "Mac, Linux / Vim; struck: ; flagged: "
  expect figures(tab) == "0 1 0 3"
}

test "a form's checkboxes are guessed as several answers, but not a comma within one answer" {
  tab = open_tab("/")
  begin_import(tab, """
    Name,OS,Editor,Docker
    Ann,"Mac, Linux (Debian, Ubuntu)",Vim,"Yes, daily"
    Bob,mac;;MAC,"Vim, Zed",No
    Cy,"Linux (Debian, Ubuntu)",Zed,Yes
    Di,Mac,Vim,No
    """)
  expect ["OS", "Editor", "Docker"].map(it => tab.value("Use of {it}"))
    == ["several", "several", "category"]
  tab.click("Import")
  catalog = saved_board(tab).catalog
  expect catalog.categories.map(it => catalog.traits_in(it.id).size) == [2, 2, 3]
  expect figures(tab) == "0 0 0 16"
  expect exported(tab)[1..3]
    == ["Ann,,Waiting,,Mac; Linux (Debian, Ubuntu),Vim,Yes, daily", "Bob,,Waiting,,Mac,Vim; Zed,No"]
}

test "each example cell is in quotes, so that one with a comma doesn't read as two" {
  tab = open_tab("/")
  begin_import(tab, """
    Name,OS,Editor,Size
    Ann,Mac,Vim,Small
    Bob,Linux,Zed,Small
    Cy,"Mac, Linux","Vim, Zed",Small
    """)
  expect tab.texts(css("dialog .list small"))
    == ["“Ann”, “Bob”, “Cy”", "“Mac”, “Linux”, “Mac, Linux”", "“Vim”, “Zed”, “Vim, Zed”", "“Small”"]
}

test "ditto marks in tab-separated text don't give one person another's refusal" {
  tab = open_board(ann_and_bob())
  text = "Name\tOS\tStage\nAnn\t\"\t\nBob\t\"\tdeclined"
  if each(true, false) {
    begin_import(tab, text)
  } else {
    open_importer(tab)
    tab.add_file("beta.tsv", "text/tab-separated-values", text.bytes)
    tab.type(css("input[type=file]"), "beta.tsv")
  }

  expect remarks(tab) == ["Bob will move from Waiting to Declined (line 3)."]
  tab.click("Import")
  expect suggested(tab) == ["Ann"]
  tab.click("People")
  expect column(tab, 2) == "Waiting|Declined" and column(tab, 3) == "\" · Vim|\" · Vim"
}

test "a pasted cell's own quote marks are kept, and a quoted cell can span lines" {
  tab = open_tab("/")
  begin_import(
    tab,
    [
      "Name\tOS\tNotes",
      "Robert \"Bob\" Lee\tMac\tHas a 27\" screen",
      "Cy\tLinux\t\"Soon\" she said",
      "Di\tMac\t\"One",
      "two \"\"x\"\"\"",
    ].join("\n"),
  )
  expect preview(tab) == ["3 new volunteers."]
  tab.click("Import")
  cards = saved_board(tab).roster.volunteers
  expect cards.map(it => it.profile.name) == [`Robert "Bob" Lee`, "Cy", "Di"]
  expect cards.map(it => it.profile.note)
    == [`Has a 27" screen`, `"Soon" she said`, "One\ntwo \"x\""]
}

test "a paste is split at its tabs, however many commas it has" {
  tab = open_tab("/")
  begin_import(
    tab,
    "Name\tOS (Mac, Linux, Windows)\tEditor (Vim, Zed)\nLee, Ann\tMac\tVim\nRay, Bob\tLinux\tZed",
  )
  expect tab.count(css("dialog select")) == 3
  expect preview(tab) == ["2 new volunteers."]
  tab.click("Import")
  expect figures(tab) == "0 0 0 4" and suggested(tab) == ["Lee, Ann", "Ray, Bob"]
  expect tab.texts(css("#suggested small")) == ["Mac · Vim", "Linux · Zed"]
  expect tab.has_text(css("#suggested"), "2 of 4 open gaps")
}

test "other spaces in a name don't bring back someone who declined, by an import or the form" {
  var board = ann_and_bob()
  add_person(edit board, "Ann Lee", :declined, "Mac Xcode")
  tab = open_board(board)
  begin_import(tab, "Name,OS\nAnn  Lee,Mac\nann\u{a0}lee,Mac")
  expect preview(tab)[0] == "0 new volunteers."
  tab.click("Import")
  expect tab.stored(:local, "board") == json.encode(board) and suggested(tab) == ["Ann", "Bob"]

  tab.click("Add volunteer")
  tab.type("Name", each("Ann  Lee", "ann\u{a0}lee"))
  tab.click("Save")
  expect tab.has_text(css("form [role=alert]"), "Ann Lee is already on the board, under Declined.")
}

test "a refusal with no name is recorded if its address is on a card" {
  tab = open_board(ann_and_bob())
  begin_import(tab, "Name,Email,Stage\n,ANN@x.io,Declined\n,zoe@x.io,Declined")
  expect remarks(tab) == [
    "Ann will move from Waiting to Declined (line 2).",
    "1 row will be left out.",
    "Line 3 has no name.",
  ]
  tab.click("Import")
  expect suggested(tab) == ["Bob"]
  expect exported(tab)[1..] == ["Ann,ann@x.io,Declined,,Mac,Vim", "Bob,bob@x.io,Waiting,,Linux,Vim"]
}
