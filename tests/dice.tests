import baskets { Basket, DieFailure, Item, Problem, Quota, Sampler }
import big { Nat }
import random
import ./fairness { expect_in_proportion }
import ./model
import ./samples { encounter, gift_box }

data OutOfRolls { given: Int }

// Fails if the draw asks for more than these rolls, and expects one that ends to have used them
// all.
fn draw_from(sampler: Sampler, sides: Int, rolls: [Int]) -> Basket {
  var left = rolls.reversed()
  basket = sampler.draw_with_die(sides, () => left.pop() else fail OutOfRolls { given: rolls.size })
  expect left.is_empty()
  basket
}

fn numbered(sampler: Sampler, number: Int) -> Basket {
  sampler.basket_at(Nat.from_u64(u64(number))) else panic("there's no basket {number}")
}

test "one roll of six sides can draw a gift box" {
  sampler = Sampler(gift_box)
  expect "{sampler.count}" == "4"
  for roll in 1..=4 {
    expect draw_from(sampler, 6, [roll]) == numbered(sampler, roll - 1)
  }

  expect draw_from(sampler, 6, [5, 6, 3]) == numbered(sampler, 2)
  expect draw_from(sampler, 2, [2, 1]) == numbered(sampler, 2)
  expect draw_from(sampler, 20, [19]) == numbered(sampler, 2)
}

test "the first roll is the highest digit, and a round is thrown away whole" {
  sampler = Sampler(encounter())
  expect "{sampler.count}" == "26181"
  expect draw_from(sampler, 20, [7, 13, 2, 20]) == numbered(sampler, 477)
  expect draw_from(sampler, 20, [20, 13, 15, 6]) == numbered(sampler, 26_180)
  expect draw_from(sampler, 20, [20, 13, 15, 7, 1, 1, 1, 1]) == numbered(sampler, 0)
}

test "each of seven baskets comes from five of the 36 pairs" {
  items = [Item { name: "coin", cost: 1, stock: 6 }]
  sampler = Sampler(Problem { items, min_total: 0, max_total: 6 })
  var hits = List.filled(7, 0)
  for pair in 0..35 {
    hits[draw_from(sampler, 6, [pair / 6 + 1, pair % 6 + 1]).total] += 1
  }

  expect hits == List.filled(7, 5)
  expect draw_from(sampler, 6, [6, 6]) fails OutOfRolls { given: 2 }
}

test "one basket needs no rolls, whatever it weighs, but does need a die" {
  items = [Item { name: "box", cost: 5, weight: each(1, 7) }]
  sampler = Sampler(Problem { items, min_total: 5, max_total: 5, weight_divisor: each(1, 3) })
  expect draw_from(sampler, 6, []).quantities == [1]
  for sides in [1, 0, -6] {
    expect draw_from(sampler, sides, []) fails DieFailure.too_few_sides(sides)
  }
}

test "a bad roll or a failure of the source ends the draw at once" {
  sampler = Sampler(Problem { ..encounter(), weight_divisor: each(1, 2) })
  expect draw_from(sampler, 20, [7, 21]) fails DieFailure.not_on_die(21)
  expect draw_from(sampler, 20, [0]) fails DieFailure.not_on_die(0)
  expect draw_from(sampler, 20, [-1]) fails DieFailure.not_on_die(-1)
  expect draw_from(sampler, 20, [7, 13]) fails OutOfRolls { given: 2 }
}

data Cocked { reason: Text }

fn read_roll(typed: Str) -> Int {
  if typed == "" { fail OutOfRolls { given: 0 } }
  if typed == "coin" { fail DieFailure.too_few_sides(-1) }
  typed.to_int() else fail Cocked { reason: typed }
}

test "a source may fail in several ways, even with a die's failure" {
  sampler = Sampler(gift_box)
  expect sampler.draw_with_die(6, () => read_roll("")) fails OutOfRolls { given: 0 }
  expect sampler.draw_with_die(6, () => read_roll("lost")) fails Cocked { reason: "lost" }
  expect sampler.draw_with_die(6, () => read_roll("coin")) fails DieFailure.too_few_sides(-1)
}

test "the count and the sides may be as large as they get" {
  items = List.filled(100, Item { name: "coin", cost: 0 })
  sampler = Sampler(Problem { items, min_total: 0, max_total: 0 })
  last = Nat.parse_decimal("1267650600228229401496703205375") else panic("it's 2^100 - 1")
  expect sampler.basket_at(last) == draw_from(sampler, 2, List.filled(100, 2))

  number = Nat.parse_decimal("778569988486350879799067279365") else panic("it's a number")
  expect sampler.basket_at(number)
    == draw_from(sampler, Int.max_value(), [1_000_000_000_000_000_000, 5])
}

// The problem with weights that are small enough for a die to have a side for each ticket.
fn lightly_weighted(seed: Int) -> Problem {
  var rng = random.stream(seed, 3), problem = model.small_problem(seed)
  problem.weight_divisor = rng.between(1, 2)
  for edit item in problem.items { item.weight = rng.between(0, 3) }
  problem
}

// The basket that these rolls give, or none if the draw asks for another.
fn outcome_of(sampler: Sampler, sides: Int, rolls: [Int]) -> List<Int>? {
  basket = draw_from(sampler, sides, rolls) catch OutOfRolls { .. } { return none }
  basket.quantities
}

// Tries each slice with every second roll, on a die whose rounds are one roll and are never thrown
// away. Returns false if that would take too long, or if no draw needed its second roll.
fn check_every_pair(problem: Problem) -> Bool {
  sampler = Sampler(problem) catch :no_basket(_) { return false }
  valid = model.valid_baskets(problem)
  if valid.size == 1 {
    expect draw_from(sampler, 6, []).quantities == valid[0]
    return false
  }

  // The chances only show how many tickets there are if some item isn't required or impossible.
  tickets = sampler.chances().map(chance => chance.out_of.to_u64() else 1000).max() else 1
  if not (2 <= tickets <= 60) or valid.size * Int(tickets) > 120 { return false }

  sides = 2 * valid.size * Int(tickets)
  var hits = Map<List<Int>, Int>(), has_rolled_twice = false
  for first in 1..=valid.size {
    if outcome_of(sampler, sides, [first]) is some(quantities) {
      hits.get_or_insert(quantities, 0) += sides
      continue
    }

    has_rolled_twice = true
    for second in 1..=sides {
      hits.increment(draw_from(sampler, sides, [first, second]).quantities)
    }
  }

  expect_in_proportion(problem, hits)
  has_rolled_twice
}

test "the rolls are shared out in exact proportion to the weights" {
  var checked = 0
  for seed in 0..1000 { checked += Int(check_every_pair(lightly_weighted(seed))) }
  expect checked >= 40
}

test "with six sides, the dragon comes as often as its weighted chance says" {
  sampler = Sampler(Problem { ..encounter(), weight_divisor: 2 })
  var rng = random.new(1), dragons = 0
  for _ in 0..2000 {
    dragons += sampler.draw_with_die(6, () => rng.between(1, 6)).quantities[0]
  }

  // The mean is 385, or 8 without weights, and this allows four standard deviations.
  expect 315 <= dragons <= 455
}

test "a slice that two baskets share takes another round, whose rolls are checked too" {
  items = [Item { name: "rat", cost: 1, stock: 2, weight: 3 }, Item { name: "wolf", cost: 2 }]
  sampler = Sampler(Problem { items, min_total: 2, max_total: 2, weight_divisor: 3 })

  // The wolf has the first quarter of the weight, which is half of the first slice.
  expect draw_from(sampler, 6, [2]).quantities == [2, 0]
  expect draw_from(sampler, 12, [1, 1]).quantities == [0, 1]
  expect draw_from(sampler, 12, [1, 12]).quantities == [2, 0]
  expect draw_from(sampler, 6, [1, 7]) fails DieFailure.not_on_die(7)
  expect draw_from(sampler, 6, [1]) fails OutOfRolls { given: 1 }
}

// Returns true if the problem has several baskets, and they all weigh the same.
fn check_equal_weights(problem: Problem) -> Bool {
  valid = model.valid_baskets(problem)
  if valid.is_empty() { return false }
  weight = model.weight(problem, valid[0])
  if valid.any(each => model.weight(problem, each) != weight) { return false }

  sampler = Sampler(problem)
  for number in 0..valid.size {
    rolls = List.filled(Int(valid.size > 1), number + 1)
    expect draw_from(sampler, valid.size + 1, rolls) == numbered(sampler, number)
  }

  valid.size > 1
}

test "baskets that all weigh the same come from the rolls that spell their numbers" {
  var checked = 0
  for seed in 0..300 {
    // Each further copy weighs 3/2, and each basket has three copies.
    items =
      model.small_problem(seed).items.map(item => Item { ..item, weight: 3, categories: ["all"] })
    quotas = [Quota { category: "all", at_least: 3, at_most: 3 }]
    problem = Problem { items, min_total: 0, max_total: 30, quotas, weight_divisor: 2 }
    checked += Int(check_equal_weights(problem))
    _ = check_equal_weights(model.with_weights(model.small_problem(seed), seed))
  }

  expect checked >= 20
}
