// Brings a spreadsheet's people onto the board.
import email { Email }
import ./board { Board }
import ./catalog { CatalogError, TraitId, is_same_name, max_traits }
import ./identity { Identity }
import ./roster { Profile, Stage }
import ./sheet { Purpose, Row, Sheet, SheetError }

// `problems` has a sentence for each row that was left out.
pub data Report { added: Int = 0, known: Int = 0, problems: List<Text> = [] }

data BadRow { reason: Text }

// If this fails, the board is left part changed, so give it a copy.
pub fn take_in(edit board: Board, sheet: Sheet, purposes: [Purpose], now: Moment) -> Report {
  check_purposes(purposes)
  var report = Report {}
  var identities = board.roster.volunteers.map(it => Identity(it.profile))
  for row in sheet.rows {
    (given, stage) = read_person(row, purposes) catch error {
      report.problems.push("Line {row.line} {error.reason}.")
      continue
    }

    found = Identity(given).find_in(identities)
    var profile = if found is some(at) {
      fill_blanks(board.roster.volunteers[at].profile, given)
    } else {
      given
    }

    for column, purpose in purposes {
      if purpose == :category {
        set_trait(edit board, edit profile.traits, sheet.headings[column], row.cells[column])
      }
    }

    if found is some(at) {
      revise(edit board, at, profile, stage, now)
      identities[at] = Identity(profile)
      report.known += 1
    } else {
      board.add_volunteer(profile, stage, now)
      identities.push(Identity(profile))
      report.added += 1
    }
  }

  report
}

// A file may be older than the board, so the only move that it can make is to record a refusal.
fn revise(edit board: Board, at: Int, profile: Profile, stage: Stage, now: Moment) {
  claim board.roster.volunteers.size == old board.roster.volunteers.size
  claim every place, before in old board.roster.volunteers {
    if before.stage != :waiting { board.roster.volunteers[place].stage == before.stage }
  }

  board.update_volunteer(board.roster.volunteers[at].id, profile)
  if stage == :declined and board.roster.volunteers[at].stage == :waiting {
    board.move(board.roster.volunteers[at].id, :declined, now)
  }
}

fn check_purposes(purposes: [Purpose]) {
  if not purposes.has(:person) {
    fail SheetError { message: "Choose the column that has the names." }
  }

  for purpose in [Purpose.person, Purpose.email, Purpose.stage, Purpose.note] {
    if purposes.count(it => it == purpose) > 1 {
      fail SheetError { message: "Only one column can be the {purpose.label}." }
    }
  }
}

fn cell(row: Row, purposes: [Purpose], purpose: Purpose) -> Text {
  row.cells[purposes.find(purpose) else return ""]
}

fn read_person(row: Row, purposes: [Purpose]) -> (Profile, Stage) {
  (name, address) = (cell(row, purposes, :person), cell(row, purposes, :email))
  if name.is_empty() { fail BadRow { reason: "has no name" } }
  if not address.is_empty() and Email.read(address) is none {
    fail BadRow { reason: "has “{address}”, which isn't an email address" }
  }

  (
    Profile { name, email: address, note: cell(row, purposes, :note) },
    read_stage(cell(row, purposes, :stage)),
  )
}

// An unknown word might mean a refusal, as "opted out" does, so it's never taken for waiting.
fn read_stage(word: Str) -> Stage {
  if word.is_empty() { return :waiting }
  Stage.all.first_where(it => is_same_name(word, it.label) or is_same_name(word, it.name))
    else fail BadRow { reason: "has “{word}”, which isn't one of the board's stages" }
}

fn fill_blanks(take known: Profile, given: Profile) -> Profile {
  if known.email.is_empty() { known.email = given.email }
  if known.note.is_empty() { known.note = given.note }
  known
}

// Puts an answer among a person's traits, and in the catalog too if it's new.
fn set_trait(edit board: Board, edit traits: List<TraitId>, heading: Str, answer: Str) {
  if answer.is_empty() { return }
  category = (board.catalog.category_named(heading) else board.add_category(heading)) catch _ {
    fail SheetError { message: "A column of traits needs a heading." }
  }

  id = (board.catalog.trait_named(category, answer)
      else board.add_trait(category, answer)) catch _ {
    fail SheetError {
      message: "That makes more than {max_traits} traits. Leave out a column that has many answers.",
    }
  }

  if not traits.has(id) { traits = board.catalog.settle(traits + [id]) }
}
