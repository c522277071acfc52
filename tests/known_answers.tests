// Exact answers that callers may have come to rely on: the numbering, what a seed or some rolls
// give, the least table limit and the words of a refusal.

import baskets { Item, Nearest, Problem, Quota, Sampler, default_table_limit }
import big { Nat }
import random
import ./samples { gift_box, weighted_gift_box }

const gift_baskets: List<List<Int>> = [
  [1, 0, 1, 3, 1],
  [1, 1, 1, 1, 1],
  [1, 1, 1, 3, 0],
  [1, 2, 0, 2, 1],
]

fn check_gift_box(problem: Problem, drawn: [Int], table_limit: Int) {
  sampler = Sampler(problem)
  expect [0, 1, 2, 3, 4].filter_map(n => sampler.basket_at(Nat.from_u64(u64(n)))?.quantities)
    == gift_baskets

  var rng = random.new(1)
  for number in drawn {
    expect sampler.draw(edit rng).quantities == gift_baskets[number]
  }

  expect "{Sampler(problem, table_limit).count}" == "4"
  expect Sampler(problem, table_limit - 1) fails :too_large(_)
}

test "the gift box keeps its numbering, its seeded draws and its least limit" {
  check_gift_box(gift_box, [2, 3, 2, 1, 0, 1, 1, 0, 1, 1], 13_834)
}

test "the weighted gift box keeps its numbering, its seeded draws and its least limit" {
  check_gift_box(weighted_gift_box(), [3, 1, 3, 1, 1, 1, 3, 3, 3, 3], 31_010)
}

// Four artists have six songs each, and the first of those is a favorite.
fn short_playlist() -> Problem {
  items = List.filled_by(24, n => {
    var categories: List<Text> = ["artist {n / 6}"]
    if n % 6 == 0 { categories.push("favorite") }
    Item { name: "song", cost: 1 + n % 5, categories }
  })

  var quotas = List.filled_by(4, n => Quota { category: "artist {n}", at_most: 1 })
  quotas.push(Quota { category: "favorite", at_least: 1 })
  Problem { items, min_total: 10, max_total: 10, quotas }
}

// The songs of its basket 100 under two table limits. The smaller needs another order of items.
const hundredth_baskets = [(default_table_limit, [0, 11, 13, 22]), (100_000, [0, 11, 16, 19])]

fn songs_in(basket: baskets.Basket?) -> List<Int> {
  basket?.picks.map(pick => Int(pick.index)) else []
}

test "a short playlist keeps its numbering and its rolls under each of two limits" {
  for (table_limit, songs) in hundredth_baskets {
    sampler = Sampler(short_playlist(), table_limit)
    expect "{sampler.count} {sampler.chances()[0]}" == "139 44/139"
    expect songs_in(sampler.basket_at(Nat.from_u64(100))) == songs

    var rolls: List<Int> = [3, 5, 5]
    expect songs_in(sampler.draw_with_die(6, () => rolls.remove(0))) == songs and rolls.is_empty()
  }
}

test "a weighted short playlist keeps its numbering under each of two limits" {
  var problem = Problem { ..short_playlist(), weight_divisor: 2 }
  for n, edit item in problem.items { item.weight = 1 + n % 3 }
  for (table_limit, songs) in hundredth_baskets {
    sampler = Sampler(problem, table_limit)
    expect "{sampler.count} {sampler.chances()[0]}" == "139 59/209"
    expect songs_in(sampler.basket_at(Nat.from_u64(100))) == songs
  }
}

test "a category's name is compared exactly" {
  almonds = Item { name: "almonds", cost: 1, categories: ["Nuts"] }
  items = [almonds, Item { name: "pecans", cost: 1, categories: ["nuts"] }]
  no_nuts = Quota { category: "nuts", at_most: 0 }
  sampler = Sampler(Problem { items, min_total: 0, max_total: 2, quotas: [no_nuts] })
  expect "{sampler.count}" == "2" and sampler.chances().map(each => "{each}") == ["1/2", "0/1"]

  quotas = [Quota { category: "nuts", at_least: 1 }]
  problem = Problem { items: [almonds], min_total: 0, max_total: 2, quotas }
  expect Sampler(problem) fails :no_basket(nearest)
    and nearest == Nearest { below: none, above: none }
}

fn message(problem: Problem, table_limit: Int) -> Text {
  _ = Sampler(problem, table_limit) catch refusal { return "{refusal}" }
  "it's answered"
}

test "a problem's faults are reported one at a time, in order" {
  var problem = Problem {
    items: [Item { name: "tea", cost: 1, stock: 1, required: 2 }],
    min_total: 5,
    max_total: 4,
    quotas: [Quota { category: "drink", at_least: 2, at_most: 1 }],
    weight_divisor: 0,
  }

  expect message(problem, 0) == "min_total is more than max_total"

  problem.min_total = 0
  expect message(problem, 0) == "more of tea is required than is in stock"

  problem.items[0].stock = 2
  expect message(problem, 0) == "at_least is more than at_most for the category drink"

  problem.quotas = []
  expect message(problem, 0) == "weight_divisor is 0, and has to be at least 1"

  problem.weight_divisor = 1
  expect message(problem, 0) == "the problem is too large for a table_limit of 0 bytes"

  problem.items[0].cost = Int.max_value()
  expect message(problem, default_table_limit)
    == "no basket fits, and any larger total is more than an Int holds"
}
