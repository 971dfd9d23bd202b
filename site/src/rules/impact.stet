// What difference each person makes to the coverage.
import ./board { Board }
import ./catalog { Catalog, Pair, TraitId }
import ./coverage { gaps, open_gaps, sole_pairs }
import ./roster { Stage, Volunteer, VolunteerId }

spec fn is_held(board: Board, pair: Pair, stage: Stage) -> Bool {
  any it in board.roster.volunteers { it.stage == stage and it.covers(pair) }
}

// What it takes for a pair to be listed beside a person who has it.
spec fn rests_on(board: Board, person: Volunteer, pair: Pair) -> Bool {
  match person.stage {
    :active => every other in board.roster.volunteers {
      if other.stage == :active and other.covers(pair) { other.id == person.id }
    }
    :invited => not is_held(board, pair, :active)
    :waiting | :quiet => not is_held(board, pair, :active) and not is_held(board, pair, :invited)
    :declined => false
  }
}

spec fn is_impact_of(board: Board, person: Volunteer, pairs: [Pair]) -> Bool {
  pairs.all_distinct(pair => pair) and every pair: Pair {
    pairs.has(pair)
      == (board.catalog.possible_pairs().has(pair)
        and person.covers(pair)
        and rests_on(board, person, pair))
  }
}

// The pairs that depend on each person: those that only they test, or else the gaps that they'd
// fill.
pub fn impacts(board: Board) -> Map<VolunteerId, List<Pair>> {
  claim every person in board.roster.volunteers {
    result.get(person.id) is some(pairs) and is_impact_of(board, person, pairs)
  }

  (untested, open) = (gaps(board), open_gaps(board))
  Map.of(board.roster.volunteers, person => (person.id, impact_of(board, person, untested, open)))
}

fn impact_of(board: Board, person: Volunteer, untested: [Pair], open: [Pair]) -> List<Pair> {
  proved require untested == gaps(board) and open == open_gaps(board)
  claim is_impact_of(board, person, result)

  match person.stage {
    :active => sole_pairs(board, person)
    :invited => untested.filter(pair => person.covers(pair))
    :waiting | :quiet => open.filter(pair => person.covers(pair))
    :declined => []
  }
}

// The invited or waiting person who could take over the most of these pairs, and how many.
pub fn best_backup(board: Board, pairs: [Pair]) -> (Volunteer, Size)? {
  claim if result is some((backup, count)) {
    board.roster.volunteers.has(backup)
      and backup.stage is :invited | :waiting
      and count > 0
      and count == pairs.count(pair => backup.covers(pair))
  }

  claim every other in board.roster.volunteers {
    if other.stage is :invited | :waiting {
      pairs.count(pair => other.covers(pair)) <= (result?.1 else 0)
    }
  }

  board.roster.volunteers
    .filter(it => it.stage is :invited | :waiting)
    .map(it => (it, pairs.count(pair => it.covers(pair))))
    .filter(((_, count)) => count > 0)
    .min_by(((person, count)) => (-count, person.stage != :invited))
}

// The possible pairs on someone's card, whether or not they're struck out.
pub fn pairs_on_card(board: Board, person: Volunteer) -> List<Pair> {
  claim result.all_distinct(pair => pair)
  claim every pair: Pair {
    result.has(pair) == (board.catalog.possible_pairs().has(pair) and person.has_both(pair))
  }

  board.catalog.possible_pairs().filter(pair => person.has_both(pair))
}

// The first trait is impossible with all of this person's traits in the second one's category.
spec fn is_stranded(catalog: Catalog, person: Volunteer, id: TraitId, other: TraitId) -> Bool {
  every partner in catalog.traits {
    every it in catalog.traits {
      if partner.id == other and it.category == partner.category {
        catalog.impossible.has(Pair(id, it.id)) or not person.profile.traits.has(it.id)
      }
    }
  }
}

// The impossible pairs that someone's other answers don't explain, as a Mac would explain Linux +
// Xcode. Either their card or the mark is a mistake.
pub fn conflicts(board: Board, person: Volunteer) -> List<Pair> {
  claim every pair: Pair {
    result.has(pair)
      == (board.catalog.impossible.has(pair)
        and person.has_both(pair)
        and (is_stranded(board.catalog, person, pair.low, pair.high)
          or is_stranded(board.catalog, person, pair.high, pair.low)))
  }

  board.catalog.impossible.filter(pair => {
    person.has_both(pair)
      and not (is_explained(board.catalog, person, pair.low, pair.high)
        and is_explained(board.catalog, person, pair.high, pair.low))
  })
}

// Whether this person has something in the second trait's category that the first can go with.
fn is_explained(catalog: Catalog, person: Volunteer, id: TraitId, other: TraitId) -> Bool {
  claim result == not is_stranded(catalog, person, id, other)

  partner = catalog.traits.first_where(it => it.id == other) else return false
  catalog.traits.any(it => {
    it.category == partner.category
      and person.profile.traits.has(it.id)
      and not catalog.impossible.has(Pair(id, it.id))
  })
}
