import baskets { Item, Problem, Quota, Sampler, Whole }
import big { Nat }
import random
import ./fairness { expect_draws_to_match_chances, expect_in_proportion }
import ./large_model
import ./model
import ./samples { encounter, weighted_gift_box }

test "each basket is listed once, and drawn in proportion to its weight" {
  sampler = Sampler(weighted_gift_box())
  expected: List<(List<Int>, Int)> = [
    ([1, 0, 1, 3, 1], 5000),
    ([1, 1, 1, 1, 1], 30_000),
    ([1, 1, 1, 3, 0], 3000),
    ([1, 2, 0, 2, 1], 45_000),
  ]
  listed = [0, 1, 2, 3, 4].filter_map(n => sampler.basket_at(Nat.from_u64(u64(n)))?.quantities)
  expect "{sampler.count}" == "4" and listed.sorted() == expected.map(each => each.0)

  var rng = random.new(1), seen = Map<List<Int>, Int>()
  for _ in 0..83_000 { seen.increment(sampler.draw(edit rng).quantities) }
  expect seen.size == 4
  for (quantities, mean) in expected { expect (seen[quantities] - mean).abs() <= 700 }
}

data NextTry {}

// The basket that a draw's first try gives, if its one word is this.
fn first_try(sampler: Sampler, word: u64) -> List<Int>? {
  var words: List<u64> = [word]
  basket = sampler.draw_with(() => words.pop() else fail NextTry {}) catch _ { return none }
  basket.quantities
}

// Tries every pattern of ten bits. Returns false if a try reads more bits than that.
fn check_every_pattern(problem: Problem) -> Bool {
  sampler = Sampler(problem) catch :no_basket(_) { return false }
  longest = sampler.chances().map(chance => chance.out_of.bit_length()).max() else 0
  if not (2 <= longest <= 10) { return false }

  var hits = Map<List<Int>, Int>()
  for word in 0..1024 {
    if first_try(sampler, u64(word)) is some(quantities) { hits.increment(quantities) }
  }

  expect_in_proportion(problem, hits)
  true
}

test "the patterns of bits are shared out in exact proportion to the weights" {
  var checked = 0
  for seed in 0..400 {
    checked += Int(check_every_pattern(model.with_weights(model.small_problem(seed), seed)))
  }

  expect checked >= 40
}

test "both ways of drawing give the same baskets, and a seed repeats them" (seed: Int) {
  var rng = random.new(seed), twin = random.new(seed)
  problem = weighted_gift_box()
  expect Sampler(problem).draw(edit rng) == Sampler(problem).draw_with(() => twin.next())
  expect rng.next() == twin.next()
}

fn chances_of(problem: Problem) -> List<Text> {
  Sampler(problem).chances().map(chance => "{chance}")
}

expect chances_of(weighted_gift_box()) == ["1/1", "78/83", "38/83", "1/1", "80/83"]

fn rats_or_wolf(rat: Whole, wolf: Whole, weight_divisor: Whole) -> List<Text> {
  items = [
    Item { name: "rat", cost: 1, stock: 2, weight: rat },
    Item { name: "wolf", cost: 2, weight: wolf },
  ]
  problem = Problem { items, min_total: 2, max_total: 2, weight_divisor }
  expect "{Sampler(problem).count}" == "2"
  chances_of(problem)
}

test "each copy multiplies the odds by its weight over the divisor" {
  expect rats_or_wolf(3, 1, 1) == ["9/10", "1/10"]
  expect rats_or_wolf(3, 1, 3) == ["3/4", "1/4"]
  expect rats_or_wolf(6, 2, 6) == ["3/4", "1/4"]
  expect rats_or_wolf(1, 1, 4) == ["1/5", "4/5"]
}

test "a divisor brings out the dragon" {
  problem = encounter()
  expect chances_of(problem)[0] == "107/26181"

  leaning = Problem { ..problem, weight_divisor: 2 }
  expect "{Sampler(leaning).count}" == "26181"
  expect chances_of(leaning)[0] == "1748588560384/9094012048403"
}

fn expect_fraction(chance: baskets.Chance, top: Nat, bottom: Nat) {
  expect not chance.out_of.is_zero() and chance.baskets.mul(bottom) == chance.out_of.mul(top)
}

fn check_chances(problem: Problem) {
  valid = model.valid_baskets(problem)
  if valid.is_empty() { return }
  var all = Nat.zero(), holding = List.filled(problem.items.size, Nat.zero())
  for quantities in valid {
    weight = model.weight(problem, quantities)
    all = all.add(weight)
    for index, quantity in quantities {
      if quantity > 0 { holding[index] = holding[index].add(weight) }
    }
  }

  chances = Sampler(problem).chances()
  expect chances.size == problem.items.size
  for index, chance in chances { expect_fraction(chance, holding[index], all) }
}

test "each item's chance is its share of the model's weights" (seed: Int) {
  check_chances(model.with_weights(model.small_problem(seed), seed))
}

test "weighted chances are the model's for a thousand fixed problems" {
  for seed in 0..1000 {
    check_chances(model.with_weights(model.small_problem(seed), seed))
  }
}

test "weighted chances are the model's when the totals are near the largest Int" {
  for seed in 0..300 {
    check_chances(model.with_weights(model.costly_problem(seed), seed))
  }
}

test "weighted chances are the model's for forty unlike items, whose weights take many words" {
  seed = each(0..2)
  problem = model.with_weights(large_model.large_problem(seed, 40, [0, 1, 2, 0, 3, 5], 20), seed)
  chances = Sampler(problem).chances()
  all = large_model.total_weight(problem)

  // The model is slow, so this takes one item of each cost.
  for index in 0..40 by 7 {
    item = problem.items[index]
    without = if item.required > 0 { Nat.zero() } else { large_model.total_weight(problem, index) }
    expect_fraction(chances[index], all.checked_sub(without) else panic("it's a part"), all)
  }
}

test "a playlist's songs are drawn as often as their weighted chances say" {
  items = List.filled_by(100, k => Item { name: "song", cost: 1 + k % 7, weight: 1 + k % 5 })
  sampler = Sampler(Problem { items, min_total: 118, max_total: 120, weight_divisor: 7 })
  expect sampler.chances().all(chance => chance.out_of.bit_length() > 128)

  var rng = random.new(1)
  expect_draws_to_match_chances(sampler, 1000, edit rng)
}
