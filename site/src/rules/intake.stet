// Brings a spreadsheet's people onto the board. Each of its steps has a file in intake/.
import ./board { Board }
import ./catalog { only_adds_new_names }
import ./columns { Purpose, check_purposes }
import ./identity { Identity, is_index_of }
import ./intake/cards { enter, yields_to_refusal }
import ./intake/mentions { columns_saying_declined, find_mentions, is_noticed }
import ./intake/promises {
  are_named, are_newcomers, has_refused, is_taken_in, keeps_identities, keeps_stages,
}
import ./intake/report { LeftOut, Refusal, Report }
import ./intake/rows { name_for, read_person, read_traits }
import ./intake/switches { after_switching, switches_between }
import ./roster { Profile, Volunteer, keeps_strikes }
import ./sheet { Row, Sheet }

// If this fails, the board is left part changed, so give it a copy.
pub fn take_in(edit board: Board, sheet: Sheet, purposes: [Purpose], now: Moment) -> Report {
  // Someone who declined stays declined, and doesn't come back on a second card.
  claim keeps_stages(old board.roster.volunteers, board.roster.volunteers)
  claim are_newcomers(board.roster.volunteers, old board.roster.volunteers.size)

  // Nor can a later import or the form let them in.
  claim every person: Profile {
    if has_refused(old board.roster.volunteers, person) {
      has_refused(board.roster.volunteers, person)
    }
  }

  // A row with no name neither blanks a card's nor makes a card.
  claim keeps_identities(old board.roster.volunteers, board.roster.volunteers)
  claim are_named(board.roster.volunteers, old board.roster.volunteers.size)

  // Only the switches that were asked for can change the traits and marks that were there.
  claim if after_switching(old board, sheet.headings, purposes) returns switched {
    only_adds_new_names(switched.catalog, board.catalog)
      and board.catalog.impossible == switched.catalog.impossible
  }

  claim keeps_strikes(old board.roster.volunteers, board.roster.volunteers)
  claim board.roster.places == old board.roster.places
  claim board.pins == old board.pins

  // Each row is either taken in or reported.
  claim if succeeds {
    result.added + result.known + result.left_out.size == sheet.rows.size
      and board.roster.volunteers.size == old board.roster.volunteers.size + result.added
  }

  claim if succeeds {
    every row in sheet.rows {
      is_taken_in(old board.roster.volunteers, board.roster.volunteers, row, purposes)
    }
  }

  // A refusal in a column that isn't used for Stage never goes unnoticed.
  claim if succeeds {
    every row in sheet.rows {
      is_noticed(row, purposes, board.roster.volunteers, result.mentions)
    }
  }

  original = copy board
  board = after_switching(original, sheet.headings, purposes)
  check_purposes(purposes)
  var report = Report {}
  var identities = board.roster.volunteers.map(it => Identity(it.profile))
  before = original.roster.volunteers
  for done, row in sheet.rows {
    invariant is_index_of(identities, board.roster.volunteers)
    invariant keeps_strikes(before, board.roster.volunteers)
    invariant keeps_identities(before, board.roster.volunteers)
    invariant are_newcomers(board.roster.volunteers, before.size)
    invariant are_named(board.roster.volunteers, before.size)
    invariant every it in sheet.rows[..done] {
      is_taken_in(before, board.roster.volunteers, it, purposes)
    }

    take_row(edit board, edit identities, edit report, before, sheet.headings, row, purposes, now)

    // This step keeps the proof quick.
    prove every it in sheet.rows[..done] {
      is_taken_in(before, board.roster.volunteers, it, purposes)
    }
  }

  report.switches = switches_between(original.catalog, board.catalog)
  report.mentions = find_mentions(sheet, purposes, board.roster.volunteers)
  report.mentioning_columns = columns_saying_declined(sheet.headings, purposes)
  report
}

// Enters the row's person, or reports why the row is left out. `before` has the cards as they were
// before the import.
fn take_row(
  edit board: Board,
  edit identities: List<Identity>,
  edit report: Report,
  before: [Volunteer],
  headings: [Text],
  row: Row,
  purposes: [Purpose],
  now: Moment,
) {
  proved require is_index_of(identities, board.roster.volunteers)
  proved require keeps_identities(before, board.roster.volunteers)
  claim if succeeds { is_taken_in(before, board.roster.volunteers, row, purposes) }
  claim if are_named(old board.roster.volunteers, before.size) {
    are_named(board.roster.volunteers, before.size)
  }

  (given, stage) = read_person(row, purposes, identities, board.roster.volunteers) catch problem {
    report.left_out.push(LeftOut { line: row.line, problem })
    return
  }

  if stage == :declined {
    note_refusal(edit report, row.line, given, identities, board.roster.volunteers)
  }

  traits = read_traits(edit board, headings, row, purposes)
  is_new = enter(edit board, edit identities, before, Profile { ..given, traits }, stage, now)
  if is_new { report.added += 1 } else { report.known += 1 }
}

// Says what a row's refusal is about to do to the person's card, if they have one.
fn note_refusal(
  edit report: Report,
  line: Int,
  person: Profile,
  identities: [Identity],
  cards: [Volunteer],
) {
  card = cards[Identity(person).find_in(identities) else return]
  if yields_to_refusal(card.stage) {
    report.moves.push(Refusal { line, name: card.profile.name, stage: card.stage })
  } else if card.stage != :declined {
    name = name_for(person, identities, cards)
    report.unheeded.push(Refusal { line, name, stage: card.stage })
  }
}
