import baskets { Item, Pick, Problem, Quota, Sampler }
import random
import ./fairness { expect_draws_to_match_chances }
import ./model

const snacks = Problem {
  items: [
    Item { name: "mint", cost: 1, stock: 9 },
    Item { name: "tea", cost: 3, stock: 2, categories: ["drink"] },
    Item { name: "juice", cost: 5, categories: ["drink"] },
    Item { name: "cake", cost: 7 },
  ],
  min_total: 9,
  max_total: 12,
  quotas: [Quota { category: "drink", at_least: 1, at_most: 2 }],
}

test "draws are spread evenly over the valid baskets" {
  sampler = Sampler(snacks)
  expected = model.valid_baskets(snacks)
  var rng = random.new(1), seen = Map<List<Int>, Int>()
  for _ in 0..1000 * expected.size { seen.increment(sampler.draw(edit rng).quantities) }
  expect seen.keys().sorted() == expected.sorted()

  // This allows four standard deviations.
  expect seen.all((_, count) => 877 <= count <= 1123)
}

// Every selection is valid, so each coin of a fair draw is a toss of its own.
fn coins(count: Size) -> Sampler {
  items = List.filled(count, Item { name: "coin", cost: 0 })
  Sampler(Problem { items, min_total: 0, max_total: 0 })
}

test "no item is favored or tied to another when the count takes several words" {
  coin_count = each(64, 100, 200)
  sampler = coins(coin_count)

  // Each coin's 256 tosses, as the bits of four words.
  var rng = random.new(1), tosses = List.filled(coin_count, [u64(0); 4])
  for draw in 0..256 {
    for pick in sampler.draw(edit rng).picks {
      tosses[pick.index][draw / 64] |= u64(1) << (draw % 64)
    }
  }

  // These allow five standard deviations, since there are 20,000 pairs.
  for index, coin in tosses {
    expect 88 <= differences(coin, [0; 4]) <= 168
    for other in tosses[..index] { expect 88 <= differences(coin, other) <= 168 }
  }
}

fn differences(a: [u64; 4], b: [u64; 4]) -> Int {
  var count = 0
  for at, word in a { count += (word ^ b[at]).count_ones() }
  count
}

test "a large playlist's songs are drawn as often as their chances say" {
  var rng = random.new(1)
  items = List.filled_by(300, _ => Item { name: "song", cost: rng.between(1, 7) })
  sampler = Sampler(Problem { items, min_total: 118, max_total: 120 })
  expect sampler.count.bit_length() > 160
  expect_draws_to_match_chances(sampler, 500, edit rng)
}

test "a draw uses the generator's words whole, and leaves it just past them" (seed: Int) {
  sampler = coins(200)
  var rng = random.new(seed), twin = random.new(seed)
  expect sampler.draw(edit rng) == sampler.draw_with(() => twin.next())
  expect rng.next() == twin.next()
}

test "a failure of the source of bits reaches the caller" {
  expect Sampler(snacks).draw_with(() => read_device()) fails Unplugged {}
}

data Unplugged {}

fn read_device() -> u64 { fail Unplugged {} }

test "a basket's picks name the items that it holds" {
  var rng = random.new(1)
  basket = Sampler(Problem { ..snacks, min_total: 4, max_total: 4 }).draw(edit rng)
  expect basket.picks
    == [Pick { index: 0, name: "mint", quantity: 1 }, Pick { index: 1, name: "tea", quantity: 1 }]
}

// Generated numbers lean toward the ends of their ranges, so this looks for overflows.
test "any problem is refused or gives a basket and chances" (
  items: List<Item>,
  quotas: List<Quota>,
  ends: (baskets.Whole, baskets.Whole),
  weight_divisor: baskets.Whole,
  is_ordered: Bool,
) {
  var problem = Problem { items, min_total: ends.0, max_total: ends.1, quotas, weight_divisor }
  if is_ordered { put_ranges_in_order(edit problem) }
  sampler = Sampler(problem, table_limit: 500_000) catch _ { return }
  var rng = random.new(1)
  basket = sampler.draw(edit rng)
  expect problem.min_total <= basket.total <= problem.max_total
  chances = sampler.chances()
  expect basket.picks.all(pick => not chances[pick.index].baskets.is_zero())
}

fn put_ranges_in_order(edit problem: Problem) {
  problem.min_total = min(problem.min_total, problem.max_total)
  for edit item in problem.items {
    if item.required > item.stock { item.required = 0 }
  }

  for edit quota in problem.quotas {
    if quota.at_most is some(most) and quota.at_least > most { quota.at_least = 0 }
  }
}
