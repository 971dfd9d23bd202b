// Brings a spreadsheet's people onto the board. Each of its steps has a file in intake/.
import ./board { Board }
import ./catalog { only_adds_new_names }
import ./columns { Purpose, check_purposes, person_in }
import ./identity { Identity, doubt_about, is_index_of }
import ./intake/cards { enter, yields_to_refusal }
import ./intake/mentions { columns_saying_declined, find_mentions, is_noticed }
import ./intake/promises {
  are_named, are_newcomers, has_refused, is_taken_in, is_unclear, keeps_identities, keeps_stages,
}
import ./intake/report { LeftOut, Refusal, Report }
import ./intake/rows { read_person, read_traits }
import ./intake/switches { after_switching, switches_between }
import ./roster { Profile, Volunteer, keeps_refusals, keeps_strikes }
import ./sheet { Row, Sheet }

// If this fails, the board is left part changed, so give it a copy.
pub fn take_in(edit board: Board, sheet: Sheet, purposes: [Purpose], now: Moment) -> Report {
  claim keeps_stages(old board.roster.volunteers, board.roster.volunteers)

  // Someone who declined stays declined, and doesn't come back on a second card.
  claim keeps_refusals(old board.roster.volunteers, board.roster.volunteers)
  claim are_newcomers(board.roster.volunteers, old board.roster.volunteers.size)

  // Nor can a later import or the form let them in.
  claim every person: Profile {
    if has_refused(old board.roster.volunteers, person) {
      has_refused(board.roster.volunteers, person)
    }
  }

  // A row with no name neither blanks a card's nor makes a card.
  claim keeps_identities(old board.roster.volunteers, board.roster.volunteers)
  claim are_named(board.roster.volunteers, old board.roster.volunteers.size)

  // Only the switches that were asked for can change the traits and marks that were there.
  claim if after_switching(old board, sheet.headings, purposes) returns switched {
    only_adds_new_names(switched.catalog, board.catalog)
      and board.catalog.impossible == switched.catalog.impossible
  }

  claim keeps_strikes(old board.roster.volunteers, board.roster.volunteers)
  claim board.roster.places == old board.roster.places
  claim board.pins == old board.pins

  // Each row is either taken in or reported.
  claim if succeeds {
    result.added + result.known + result.left_out.size == sheet.rows.size
      and board.roster.volunteers.size == old board.roster.volunteers.size + result.added
  }

  claim if succeeds {
    every row in sheet.rows {
      is_taken_in(old board.roster.volunteers, board.roster.volunteers, row, purposes)
    }
  }

  // A refusal in a column that isn't used for Stage never goes unnoticed.
  claim if succeeds {
    every row in sheet.rows {
      is_noticed(row, purposes, board.roster.volunteers, result.mentions)
    }
  }

  original = copy board
  board = after_switching(original, sheet.headings, purposes)
  check_purposes(purposes)
  var report = Report {}
  var identities = board.roster.volunteers.map(it => Identity(it.profile))
  for done, row in sheet.rows {
    invariant are_newcomers(board.roster.volunteers, old board.roster.volunteers.size)
    invariant every it in sheet.rows[..done] {
      is_taken_in(old board.roster.volunteers, board.roster.volunteers, it, purposes)
    }

    invariant are_named(board.roster.volunteers, old board.roster.volunteers.size)
    invariant is_index_of(identities, board.roster.volunteers)
    invariant keeps_strikes(original.roster.volunteers, board.roster.volunteers)
    invariant keeps_identities(old board.roster.volunteers, board.roster.volunteers)

    person = person_in(row, purposes)
    if person.name.is_empty() and Identity(person).find_by_address(identities) is none {
      report.left_out.push(LeftOut { line: row.line, problem: :no_name })
      continue
    }

    (given, stage) = read_person(row, purposes) catch problem {
      report.left_out.push(LeftOut { line: row.line, problem })
      continue
    }

    if doubt_about(given, identities, board.roster.volunteers) is some(doubt) {
      prove is_unclear(board.roster.volunteers, given.name)
      prove is_taken_in(old board.roster.volunteers, board.roster.volunteers, row, purposes)
      report.left_out.push(LeftOut { line: row.line, problem: :in_doubt(doubt, given.name) })
      continue
    }

    if stage == :declined and Identity(given).find_in(identities) is some(at) {
      note_refusal(edit report, row, given, board.roster.volunteers[at])
    }

    traits = read_traits(edit board, sheet.headings, row, purposes)
    is_new = enter(
      edit board,
      edit identities,
      original.roster.volunteers,
      Profile { ..given, traits },
      stage,
      now,
    )

    // These two steps keep the proof quick.
    prove is_taken_in(old board.roster.volunteers, board.roster.volunteers, row, purposes)
    prove every it in sheet.rows[..done] {
      is_taken_in(old board.roster.volunteers, board.roster.volunteers, it, purposes)
    }

    if is_new { report.added += 1 } else { report.known += 1 }
  }

  report.switches = switches_between(original.catalog, board.catalog)
  report.mentions = find_mentions(sheet, purposes, board.roster.volunteers)
  report.mentioning_columns = columns_saying_declined(sheet.headings, purposes)
  report
}

// Says what this row's refusal is about to do to the person's card.
fn note_refusal(edit report: Report, row: Row, given: Profile, card: Volunteer) {
  if yields_to_refusal(card.stage) {
    report.moves.push(Refusal { line: row.line, name: card.profile.name, stage: card.stage })
  } else if card.stage != :declined {
    name = if given.name.is_empty() { card.profile.name } else { given.name }
    report.unheeded.push(Refusal { line: row.line, name, stage: card.stage })
  }
}
