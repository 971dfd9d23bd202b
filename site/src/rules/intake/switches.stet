// Switches categories to several answers, where an import's columns ask for that.
import ../answers { has_separator }
import ../board { Board, changes_only_answers }
import ../catalog { Catalog, is_retired }
import ../columns { Purpose }
import ../roster { keeps_strikes }
import ../sheet { SheetError }
import ./report { Switch }
import ./rows { too_many_traits }

spec fn keeps_single_answers(before: Catalog, after: Catalog) -> Bool {
  every item in before.traits {
    has_separator(item.name) or after.traits.any(it => it.id == item.id and it.name == item.name)
  }
}

// Switches on the board's categories that are to take several answers. A new category waits for its
// first answer, as it does when it takes one.
pub fn after_switching(take board: Board, headings: [Text], purposes: [Purpose]) -> Board {
  claim if succeeds {
    result.roster.places == old board.roster.places
      and result.pins == old board.pins
      and changes_only_answers(old board.roster.volunteers, result.roster.volunteers)
      and keeps_strikes(old board.roster.volunteers, result.roster.volunteers)
  }

  claim if succeeds { keeps_single_answers(old board.catalog, result.catalog) }

  // No switch goes off, and a board whose switches don't change is left as it was.
  claim if succeeds {
    every it in old board.catalog.categories {
      if it.allows_several { result.catalog.allows_several(it.id) }
    }
  }

  claim if succeeds {
    identical(result, old board)
      or (purposes.has(:several) and any it in old board.catalog.categories {
        not it.allows_several and result.catalog.allows_several(it.id)
      })
  }

  for column, purpose in purposes {
    // A trait that one split takes off a card is never put back by the next.
    invariant every at, before in old board.roster.volunteers {
      every id in before.profile.traits {
        board.roster.volunteers[at].profile.traits.has(id) or is_retired(board.catalog, id)
      }
    }

    invariant keeps_strikes(old board.roster.volunteers, board.roster.volunteers)

    if purpose != :several { continue }
    category = board.catalog.category_known_as(headings[column]) else continue
    if board.catalog.allows_several(category) { continue }
    board.allow_several(category) catch _ { fail SheetError { message: too_many_traits } }
  }

  board
}

pub fn switches_between(before: Catalog, after: Catalog) -> List<Switch> {
  after.categories
    .filter(it => it.allows_several and not before.allows_several(it.id))
    .map(it => Switch { category: it.name, compounds: before.compounds_in(it.id) })
}
