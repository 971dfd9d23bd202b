// Finds the word "declined" where an import doesn't read it as a refusal. Such a cell could mean
// anything, so it only gets a warning.
import unicode
import ../columns { Purpose, person_in }
import ../identity { Identity, has_declined, is_declined_in }
import ../roster { Stage, Volunteer }
import ../sheet { Row, Sheet }
import ./report { Mention }
import ./rows { name_for }

fn says_declined(text: Str) -> Bool {
  unicode
    .split_where(text, it => not unicode.is_letter(it))
    .any(word => word.equals_no_case_ascii(Stage.declined.name))
}

// The positions of the cells or headings that have the word, outside Stage, Name and Email.
pub fn columns_saying_declined(cells: [Text], purposes: [Purpose]) -> List<Int> {
  List.filled_by(purposes.size, column => column).filter(column => {
    purposes[column] is not :stage | :person | :email and says_declined(cells[column])
  })
}

// Wherever this row has the word, its person's card is declined, or a mention names that cell.
pub spec fn is_noticed(
  row: Row,
  purposes: [Purpose],
  cards: [Volunteer],
  mentions: [Mention],
) -> Bool {
  person = person_in(row, purposes)
  every column, purpose in purposes {
    if purpose is not :stage | :person | :email
        and row.cells.get(column) is some(cell)
        and says_declined(cell) {
      is_declined_in(cards, person) or any it in mentions {
        it.line == row.line
          and (person.name.is_empty() or it.name == person.name)
          and it.columns.has(column)
      }
    }
  }
}

// `cards` are as the whole file leaves them, since any of a person's rows may record their refusal.
pub fn find_mentions(sheet: Sheet, purposes: [Purpose], cards: [Volunteer]) -> List<Mention> {
  claim every row in sheet.rows { is_noticed(row, purposes, cards, result) }

  identities = cards.map(it => Identity(it.profile))
  var mentions = List<Mention>()
  for done, row in sheet.rows {
    invariant every it in sheet.rows[..done] { is_noticed(it, purposes, cards, mentions) }

    (person, columns) = (person_in(row, purposes), columns_saying_declined(row.cells, purposes))
    if not columns.is_empty() and not has_declined(person, identities, cards) {
      mentions.push(Mention { line: row.line, name: name_for(person, identities, cards), columns })
    }
  }

  mentions
}

test says_declined {
  "declined"              => true
  "DECLINED (no time)"    => true
  "No time,\nso Declined" => true
  "“declined”"            => true
  "declined_at"           => true
  "undeclined"            => false
  "decline"               => false
  ""                      => false
}
