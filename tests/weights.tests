import baskets { Item, Problem, Quota, Sampler, Whole }
import big { Nat }
import random
import ./model

const gift_box = Problem {
  items: [
    Item { name: "box", cost: 5, required: 1, weight: 7 },
    Item { name: "tea", cost: 9, stock: 2, categories: ["drink"], weight: 3 },
    Item { name: "coffee", cost: 14, categories: ["drink"] },
    Item { name: "fudge", cost: 6, stock: 3 },
    Item { name: "mug", cost: 12, weight: 5 },
  ],
  min_total: 45,
  max_total: 50,
  quotas: [Quota { category: "drink", at_least: 1, at_most: 2 }],
  weight_divisor: 2,
}

test "each basket is listed once, and drawn in proportion to its weight" {
  sampler = Sampler(gift_box)
  expected: List<(List<Int>, Int)> = [
    ([1, 0, 1, 3, 1], 5000),
    ([1, 1, 1, 1, 1], 30_000),
    ([1, 1, 1, 3, 0], 3000),
    ([1, 2, 0, 2, 1], 45_000),
  ]
  listed = [0, 1, 2, 3, 4].filter_map(n => sampler.basket_at(Nat.from_u64(u64(n)))?.quantities)
  expect "{sampler.count}" == "4" and listed.sorted() == expected.map(each => each.0)

  var rng = random.new(1), seen = Map<List<Int>, Int>()
  for _ in 0..83_000 { seen.increment(sampler.draw(edit rng).quantities) }
  expect seen.size == 4
  for (quantities, mean) in expected { expect (seen[quantities] - mean).abs() <= 700 }
}

data NextTry {}

// The basket that a draw's first try gives, if its one word is this.
fn first_try(sampler: Sampler, word: u64) -> List<Int>? {
  var words: List<u64> = [word]
  basket = sampler.draw_with(() => words.pop() else fail NextTry {}) catch _ { return none }
  basket.quantities
}

// Tries every pattern of ten bits. Returns false if a try reads more bits than that.
fn check_every_pattern(problem: Problem) -> Bool {
  sampler = Sampler(problem) catch :no_basket(_) { return false }
  if not reads_ten_bits(sampler) { return false }

  var hits = Map<List<Int>, Int>()
  for word in 0..1024 {
    if first_try(sampler, u64(word)) is some(quantities) { hits.increment(quantities) }
  }

  valid = model.valid_baskets(problem)
  expect hits.keys().sorted() == valid.sorted()
  for each in valid {
    expect model.weight(problem, each).mul(Nat.from_u64(u64(hits[valid[0]])))
      == model.weight(problem, valid[0]).mul(Nat.from_u64(u64(hits[each])))
  }

  true
}

// A try keeps the low bits of its word, so a long one misses or differs when a higher bit is set.
fn reads_ten_bits(sampler: Sampler) -> Bool {
  List.filled_by(1024, word => u64(word)).all(word => {
    first_try(sampler, word) == first_try(sampler, word | ~u64(1023))
  }) and first_try(sampler, 0) is not none
}

test "the patterns of bits are shared out in exact proportion to the weights" {
  var checked = 0
  for seed in 0..400 {
    checked += Int(check_every_pattern(model.with_weights(model.small_problem(seed), seed)))
  }

  expect checked >= 40
}

test "both ways of drawing give the same baskets, and a seed repeats them" (seed: Int) {
  var rng = random.new(seed), twin = random.new(seed)
  expect Sampler(gift_box).draw(edit rng) == Sampler(gift_box).draw_with(() => twin.next())
  expect rng.next() == twin.next()
}
