import random

fn filled_by(offers: [List<Int>], chosen: [Int]) -> Size {
  Set.of(chosen.flat_map(it => offers[it])).size
}

fn most_by_trying_everything(offers: [List<Int>], places: Int) -> Size {
  var most: Size = 0
  for subset in 0..(1 << offers.size) {
    chosen = List.filled_by(offers.size, it => it).filter(it => (subset >> it) % 2 == 1)
    if chosen.size <= places { most = max(most, filled_by(offers, chosen)) }
  }

  most
}

const trap: List<List<Int>> = [[0, 1, 3, 4], [0, 1, 2], [3, 4, 5]]

test "the largest offer is passed over when two smaller ones fit together better" {
  expect best_offers(trap, 6, 2) == Answer { chosen: [1, 2], is_best: true }
}

test "with no budget it still answers, and doesn't call that the best" {
  expect best_offers(trap, 6, 2, budget: 0) == Answer { chosen: [0, 1], is_best: false }
}

test "an offer that the others make needless is dropped" {
  expect best_offers(trap, 6, each(3, Int.max_value())).chosen == [1, 2]
}

test "a tie goes to the earlier offer, and nothing is chosen without places or offers" {
  expect best_offers([[], [1], [0]], 2, 1).chosen == [1]
  expect best_offers(trap, 6, 0).chosen == []
  expect best_offers([], 6, 3).chosen == []
}

test "it fills as many gaps as trying every choice does" {
  var rng = random.new(each(0..150))
  gaps = List.filled_by(12, it => it)
  offers = List.filled_by(8, _ => rng.sample(gaps, rng.below(6)))
  places = rng.below(6)
  answer = best_offers(offers, 12, places)
  expect answer.is_best and answer.chosen.size <= places
  expect filled_by(offers, answer.chosen) == most_by_trying_everything(offers, places)
}

test "however soon the budget runs out, only a best answer is called the best" (
  seed: Int,
  budget: u8,
) {
  var rng = random.new(seed)
  gaps = List.filled_by(16, it => it)
  offers = List.filled_by(9, _ => rng.sample(gaps, 2 + rng.below(5)))
  places = 1 + rng.below(5)
  answer = best_offers(offers, 16, places, budget: budget)
  filled = filled_by(offers, answer.chosen)
  expect Set.of(answer.chosen).size == answer.chosen.size <= places
  expect filled >= filled_by(offers, best_offers(offers, 16, places, budget: 0).chosen)
  expect not answer.is_best or filled == most_by_trying_everything(offers, places)
}

test "once the budget has run out, swaps still find the two that fit together" {
  expect best_offers(trap, 6, 2, budget: 3) == Answer { chosen: [1, 2], is_best: true }
}
