// Improves a choice of offers by swapping one for another, over and over. Offers and gaps are as in
// search.stet.
//
// It makes the best swap even if that loses a gap, since a better choice often lies beyond a worse
// one. An offer that has just moved has to rest, which stops the next swap from undoing the last.
// This is known as tabu search.

type Team {
  offers: [List<Int>],
  // For each gap, the offers that have it, and how many of those are members.
  holders: List<List<Int>>,
  depth: List<Int>,
  // For each offer, how many unfilled gaps it has, and the first turn on which it may join or
  // leave.
  gain: List<Int>,
  rests_until: List<Int>,
  is_member: List<Bool>,
  members: List<Int> = [],
  filled: Int = 0,
  // How many more times an offer may be looked at.
  budget: Int,
}

data Swap { seat: Int, joiner: Int, change: Int }

// Returns as many offers as it was given, which fill at least as many gaps.
pub fn improve(offers: [List<Int>], gap_count: Size, chosen: [Int], budget: Int) -> List<Int> {
  var team = Team(offers, gap_count, budget)
  for offer in chosen { team.join(offer) }
  team.members = chosen

  reachable = team.holders.count(it => not it.is_empty())
  var best: List<Int> = chosen, most = team.filled, turn = 0
  while team.budget > 0 and most < reachable {
    turn += 1
    swap = team.best_swap(turn) else continue
    team.make(swap, turn)
    if team.filled > most {
      best = team.members
      most = team.filled
    }
  }

  best
}

fn Team.new(offers: [List<Int>], gap_count: Size, budget: Int) -> Team {
  var holders = List.filled(gap_count, List<Int>())
  for offer, gaps in offers {
    for gap in gaps { holders[gap].push(offer) }
  }

  Team {
    offers,
    holders,
    depth: List.filled(gap_count, 0),
    gain: offers.map(it => Int(it.size)),
    rests_until: List.filled(offers.size, 0),
    is_member: List.filled(offers.size, false),
    budget,
  }
}

fn Team.join(edit self, offer: Int) {
  @is_member[offer] = true
  for gap in @offers[offer] {
    @depth[gap] += 1
    if @depth[gap] > 1 { continue }
    @filled += 1
    for holder in @holders[gap] { @gain[holder] -= 1 }
  }
}

fn Team.leave(edit self, offer: Int) {
  @is_member[offer] = false
  for gap in @offers[offer] {
    @depth[gap] -= 1
    if @depth[gap] > 0 { continue }
    @filled -= 1
    for holder in @holders[gap] { @gain[holder] += 1 }
  }
}

// The lengths of the rests vary, so that the swaps don't fall into a cycle.
fn Team.make(edit self, swap: Swap, turn: Int) {
  leaver = @members[swap.seat]
  @leave(leaver)
  @join(swap.joiner)
  @members[swap.seat] = swap.joiner
  @rests_until[leaver] = turn + 5 + turn % 7
  @rests_until[swap.joiner] = turn + 3 + turn % 3
}

fn Team.may_join(self, offer: Int, turn: Int) -> Bool {
  not @is_member[offer] and @rests_until[offer] <= turn
}

// A member's best replacement is either the outsider with the largest gain, or one that has a gap
// which only that member fills. So no others are looked at.
fn Team.best_swap(edit self, turn: Int) -> Swap? {
  @budget -= @offers.size
  var largest: Int? = none, largest_gain = -1
  for offer, gain in @gain {
    if gain > largest_gain and @may_join(offer, turn) {
      largest = offer
      largest_gain = gain
    }
  }

  outsider = try largest
  var best: Swap? = none
  for seat in 0..@members.size {
    member = @members[seat]
    if @rests_until[member] > turn { continue }
    swap = @best_for(seat, outsider, turn)
    if best is some(other) and not @is_better(swap, other) { continue }
    best = swap
  }

  best
}

// A tie goes to the offers that have been still for longest, which spreads the search out.
fn Team.is_better(self, swap: Swap, other: Swap) -> Bool {
  if swap.change != other.change { return swap.change > other.change }
  @last_moved(swap) < @last_moved(other)
}

fn Team.last_moved(self, swap: Swap) -> Int {
  @rests_until[swap.joiner] + @rests_until[@members[swap.seat]]
}

// Takes the member out to see what each replacement would gain, and then puts it back.
fn Team.best_for(edit self, seat: Int, outsider: Int, turn: Int) -> Swap {
  (member, before) = (@members[seat], @filled)
  @leave(member)
  var joiner = outsider
  for gap in @offers[member] {
    if @depth[gap] > 0 { continue }
    @budget -= @holders[gap].size
    for holder in @holders[gap] {
      if @gain[holder] < @gain[joiner] or holder == member or not @may_join(holder, turn) {
        continue
      }

      if @gain[holder] > @gain[joiner] or @rests_until[holder] < @rests_until[joiner] {
        joiner = holder
      }
    }
  }

  change = @filled + @gain[joiner] - before
  @join(member)
  Swap { seat, joiner, change }
}
