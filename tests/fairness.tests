// Checks of how often each basket or item is drawn.

import baskets { Problem, Sampler }
import big { Nat }
import random
import ./model

// `hits` has how many of some equally likely inputs gave each basket. Just the valid baskets have
// any, and they have them in exact proportion to their weights.
pub fn expect_in_proportion(problem: Problem, hits: Map<List<Int>, Int>) {
  valid = model.valid_baskets(problem)
  expect hits.keys().sorted() == valid.sorted()
  for each in valid {
    expect model.weight(problem, each).mul(Nat.from_u64(u64(hits[valid[0]])))
      == model.weight(problem, valid[0]).mul(Nat.from_u64(u64(hits[each])))
  }
}

// Each item is drawn as often as its chance says, to within four standard deviations.
pub fn expect_draws_to_match_chances(sampler: Sampler, draws: Int, edit rng: random.Rng) {
  var hits = List.filled(sampler.problem.items.size, 0)
  for _ in 0..draws {
    for pick in sampler.draw(edit rng).picks { hits[pick.index] += 1 }
  }

  for index, chance in sampler.chances() {
    mean = F64(draws) * chance.to_float()
    deviation = (mean * (1.0 - chance.to_float())).sqrt()
    expect (F64(hits[index]) - mean).abs() <= 4.0 * deviation
  }
}
