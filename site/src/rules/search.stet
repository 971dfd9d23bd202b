// Chooses a few offers that fill the most gaps between them. An offer is a list of distinct gaps,
// which are numbered from 0.
//
// Taking the largest offer each time can miss the best answer, so that's only where this starts. It
// goes on to the alternatives, and skips any that couldn't win. There can be too many to try, so it
// has a budget, and says whether it finished. If it didn't, it has only reconsidered its last few
// choices, so swaps.stet takes over. No rule depends on either: see suggestions.stet.
import ./swaps

// How many offers may be weighed. The search runs after each change, so it has to feel instant.
const usual_budget = 60_000

// Looking at an offer for a swap costs far less than weighing one.
const looks_per_weighing = 10

// `chosen` has positions in the list of offers.
pub data Answer { chosen: List<Int>, is_best: Bool }

data Option { offer: Int, gain: Size }

type Search {
  offers: [List<Int>],
  reachable: Size,
  budget: Int,
  is_filled: List<Bool>,
  taken: List<Int> = [],
  best: List<Int> = [],
  best_total: Int = 0,
  gave_up: Bool = false,
}

pub fn best_offers(
  offers: [List<Int>],
  gap_count: Size,
  places: Int,
  budget: Int = usual_budget,
) -> Answer {
  reachable = Set.of(offers.flat_map(gaps => gaps)).size
  var search = Search { offers, reachable, budget, is_filled: List.filled(gap_count, false) }
  search.explore(List.filled_by(offers.size, offer => Option { offer, gain: 0 }), places, 0)
  if not search.gave_up {
    return Answer { chosen: without_spares(offers, search.best), is_best: true }
  }

  improved = swaps.improve(offers, gap_count, search.best, budget * looks_per_weighing)
  Answer {
    chosen: largest_first(offers, gap_count, without_spares(offers, improved)),
    is_best: Set.of(improved.flat_map(it => offers[it])).size == reachable,
  }
}

// Puts first the offer that adds the most each time, since the people may be invited one by one.
fn largest_first(offers: [List<Int>], gap_count: Size, chosen: [Int]) -> List<Int> {
  var left = chosen.sorted(), ordered = List<Int>(), is_filled = List.filled(gap_count, false)
  while left.find_min_by(it => -offers[it].count(gap => not is_filled[gap])) is some(at) {
    offer = left.remove(at)
    for gap in offers[offer] { is_filled[gap] = true }
    ordered.push(offer)
  }

  ordered
}

fn Search.explore(edit self, options: [Option], places: Int, total: Int) {
  if total > @best_total {
    @best = @taken
    @best_total = total
  }

  if places <= 0 { return }
  ranked = @rank(options)
  for at, option in ranked {
    // Even if the largest offers that are left had no gap in common, they'd only reach this.
    ceiling = total + ranked[at..at + min(places, ranked.size - at)].sum(it => it.gain)
    if min(ceiling, @reachable) <= @best_total { return }
    if at > 0 and @budget <= 0 {
      @gave_up = true
      return
    }

    fresh = @offers[option.offer].filter(gap => not @is_filled[gap])
    for gap in fresh { @is_filled[gap] = true }
    @taken.push(option.offer)
    @explore(ranked[at + 1..], places - 1, total + option.gain)
    _ = @taken.pop()
    for gap in fresh { @is_filled[gap] = false }
  }
}

// The options that still fill something, with the largest gain first. Ties go to the earlier offer.
fn Search.rank(edit self, options: [Option]) -> List<Option> {
  @budget -= options.size
  options
    .map(it => Option { ..it, gain: @offers[it.offer].count(gap => not @is_filled[gap]) })
    .filter(it => it.gain > 0)
    .sorted_by(it => (-it.gain, it.offer))
}

// Later offers can fill all the gaps of an earlier one, which would then waste a place.
fn without_spares(offers: [List<Int>], chosen: [Int]) -> List<Int> {
  var kept: List<Int> = chosen
  for offer in chosen {
    others = kept.filter(it => it != offer)
    if offers[offer].all(gap => others.any(it => offers[it].has(gap))) { kept = others }
  }

  kept
}
