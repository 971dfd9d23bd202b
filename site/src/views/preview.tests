import test_tabs
import ../rules/helpers { add_person, ann_and_bob, at_every_stage }
import ../testing { begin_import, column, open_board, preview, remarks, saved_board }

with test_tabs

test "the preview says why each row is left out" {
  var board = ann_and_bob()
  add_person(edit board, "Ann", :waiting, "", email: "lee@x.io")
  add_person(edit board, "Cy", :declined, "")
  tab = open_board(board)
  begin_import(tab, "Name,Email,Stage\n,zoe@x.io,\nBob,bob,\nDi,,opted out\nAnn,,\nCy,cy@x.io,")
  expect preview(tab) == [
    "0 new volunteers.",
    "5 rows will be left out.",
    "Line 2 has no name.",
    "Line 3 has “bob”, which isn't an email address.",
    "Line 4 has “opted out”, which isn't one of the board's stages.",
    "Line 5 could be more than one Ann, so it needs an email address.",
    "Line 6 may be the Cy who declined, so give that card an email address first.",
  ]
}

test "the preview names every row that's left out, however many there are" {
  tab = open_board(at_every_stage())
  begin_import(tab, "Name,Stage\nIvy,\n" + "Jo,maybe\n".repeat(6) + "Flo,opted out")
  expect preview(tab).last() == "Line 9 has “opted out”, which isn't one of the board's stages."
}

test "the preview names a refusal that the import won't record" {
  tab = open_board(at_every_stage())
  begin_import(
    tab,
    "Name,Stage\nAnn,declined\nFlo,declined\nHal,declined\nIvy,active\nIvy,declined",
  )
  expect preview(tab)[2..] == [
    "Line 2 says that Ann declined, but their card stays under Active until you move it.",
    "Line 6 says that Ivy declined, but their card stays under Active until you move it.",
    "Flo will move from Waiting to Declined (line 3).",
  ]
}

// The first five are at each of the stages, and Ivy is new.
type Who = ann | cy | flo | gus | hal | ivy

table Answer   | text: Str            | is_stage: Bool {
  blank        | ""                   | true
  active       | "active"             | true
  declined     | "declined"           | true
  explained    | "Declined (no time)" | false
  unsubscribed | "unsubscribed"       | false
}

// What a row has in a column that isn't used for Stage.
table Aside | text: Str               | says_declined: Bool {
  blank     | ""                      | false
  bare      | "Declined"              | true
  in_prose  | "Asked twice—DECLINED!" | true
  longer    | "undeclined"            | false
}

type Answers = List<(Who, Answer, Aside)> where it.size <= 24

test "no refusal in a file goes unnoticed: it's recorded, or its line is named" (
  rows: Answers,
  use: u8,
) {
  set_time_limit(120s)
  tab = open_board(at_every_stage())
  lines = rows.map(((who, answer, aside)) => "{who.name},{answer.text},{aside.text}")
  begin_import(tab, "Name,Stage,Reply\nZed,,\n{lines.join("\n")}")
  tab.type("Use of Reply", ["Note", "Traits", "Several answers", "Leave out"][use % 4])
  lines_shown = preview(tab)
  tab.click("Import")

  saved = saved_board(tab).roster.at_stage(:declined)
  for at, (who, answer, aside) in rows {
    is_recorded = saved.any(it => it.profile.name.lower_ascii() == who.name)
    about_row = lines_shown.filter(it => it.starts_with("Line {at + 3} "))
    is_warned_of = about_row.any(it => it.contains(" {who.name} under “Reply”"))
    expect is_warned_of == (aside.says_declined and not is_recorded)
    expect about_row.count(it => not it.contains("“Reply”"))
      == if not answer.is_stage or (answer == :declined and not is_recorded) { 1 } else { 0 }
  }

  // The preview also names each card that then moves, once, and no other.
  for card in at_every_stage().roster.volunteers {
    has_moved = card.stage != :declined and saved.any(it => it.id == card.id)
    expect lines_shown.count(it => it.starts_with("{card.profile.name} will move"))
      == if has_moved { 1 } else { 0 }
  }
}

test "the preview warns of a refusal under Notes, until that column is used for Stage" {
  tab = open_board(ann_and_bob())
  begin_import(tab, "Name,Notes\nAnn,declined\nBob,Likes Vim")
  warning = "Line 2 says “declined” for Ann under “Notes”, but no refusal will be recorded."
  expect remarks(tab) == [warning]
  tab.type("Use of Notes", "Leave out")
  expect remarks(tab) == [warning]
  tab.type("Use of Notes", "Stage")
  expect remarks(tab) == [
    "Ann will move from Waiting to Declined (line 2).",
    "1 row will be left out.",
    "Line 3 has “Likes Vim”, which isn't one of the board's stages.",
  ]
}

test "the preview warns of refusals beside a Stage column, unless the card ends up declined" {
  tab = open_board(ann_and_bob())
  begin_import(tab, """
    Name,Stage,Status,Reply
    Ann,Waiting,Declined,
    Bob,,,DECLINED (no time)
    Cy,Declined,,declined
    """)
  expect remarks(tab) == [
    "Line 2 says “declined” for Ann under “Status”, but no refusal will be recorded.",
    "Line 3 says “declined” for Bob under “Reply”, but no refusal will be recorded.",
  ]
  tab.click("Import")
  tab.click("People")
  expect column(tab, 1) == "Ann|Bob|Cy" and column(tab, 2) == "Waiting|Waiting|Declined"
}

test "the preview warns once of a heading that says declined" {
  tab = open_board(ann_and_bob())
  begin_import(tab, "Name,Declined?\nAnn,yes\nBob,no")
  expect remarks(tab)
    == ["The column “Declined?” isn't used for Stage, so no refusal will be recorded from it."]
}

test "a warning names each of a row's columns, even if the row is left out or has no name" {
  tab = open_board(ann_and_bob())
  begin_import(tab, """
    Name,Email,Notes,
    Ann,not an address,declined,has declined
    ,zoe@x.io,declined,
    ,,declined,
    Di Declined,declined@x.io,,
    """)
  expect remarks(tab)[..4] == [
    "Line 2 says “declined” for Ann under “Notes” and column 4, but no refusal will be recorded.",
    "Line 3 says “declined” for zoe@x.io under “Notes”, but no refusal will be recorded.",
    "Line 4 says “declined” for someone with no name under “Notes”, but no refusal will be recorded.",
    "3 rows will be left out.",
  ]
}
