// What weights cost of the table limit.

import baskets { Item, Nearest, Problem, Quota, Sampler, Whole, default_table_limit }
import random
import ../engine/tabulation { Tabulation }
import ./model
import ./samples { consoles, hour, hour_count }
import ./sizing { least_limit }

const endless = Int.max_value()
const token = Item { name: "token", cost: 0, stock: endless, categories: ["token"] }

fn tokens(weight: Whole, weight_divisor: Whole) -> Problem {
  Problem { items: [Item { ..token, weight }], min_total: 0, max_total: 0, weight_divisor }
}

test "a thousand weighted songs fit in 400 MiB" {
  set_time_limit(120s)
  var problem = Problem { ..hour([]), weight_divisor: 200 }
  for at, edit song in problem.items { song.weight = 1 + at % 5 }
  sampler = Sampler(problem, 400 << 20)
  expect "{sampler.count}" == hour_count

  chances = sampler.chances()
  expect [0, 4, 13].map(song => chances[song].to_float())
    == [0.005067231389465678, 0.024905284634440958, 0.019811581310474953]

  var rng = random.new(1)
  for _ in 0..100 { expect 3570 <= sampler.draw(edit rng).total <= 3630 }
}

test "one very short song doesn't lengthen every number" {
  songs = List.filled_by(300, k => Item { name: "song", cost: 20 + k % 41 })
  problem = Problem { items: songs, min_total: 390, max_total: 400, weight_divisor: 200 }
  jingles = [0, 1].map(cost => Item { name: "jingle", cost })
  _ = Sampler(Problem { ..problem, items: jingles + songs + jingles }, least_limit(problem) * 5 / 4)
}

test "an endless stock is weighed where a quota bounds it" {
  quotas = [Quota { category: "token", at_most: 3 }]
  sampler = Sampler(Problem { ..tokens(1, 2), quotas }, 100_000)
  expect "{sampler.count} {sampler.chances()[0]}" == "4 7/15"
}

test "an endless stock is weighed where the budget bounds it, however large the total" {
  items = [Item { name: "fee", cost: endless - 3, required: 1 }, Item { ..token, cost: 1 }]
  problem = Problem { items, min_total: 0, max_total: endless, weight_divisor: 2 }
  expect "{Sampler(problem, 100_000).chances()[1]}" == "7/15"
}

test "an endless stock with no bound is too large, unless its weight is the divisor" {
  expect Sampler(tokens(1, 2)) fails :too_large(default_table_limit)
  expect Sampler(tokens(1, 2), endless) fails :too_large(_)
  expect Sampler(tokens(2, 1), endless) fails :too_large(_)
  expect "{Sampler(tokens(2, 2)).count}" == "9223372036854775808"

  var mixed = tokens(2, 2)
  mixed.items.push(Item { name: "coin", cost: 0, weight: 1 })
  expect Sampler(mixed, 100_000).chances().map(chance => "{chance}")
    == ["9223372036854775807/9223372036854775808", "1/3"]
}

test "more divisions than an Int can count are too large" {
  var problem = tokens(1, 2)
  problem.items.push(token)
  expect Sampler(problem) fails :too_large(_)
}

// Multiplying its way up to the limit would take hours.
test "a stock whose weight is too long is refused before any of it is worked out" {
  var problem = tokens(3, each(1, 7))
  problem.items[0].stock = 1 << each(26, 30, 33, 40, 56)
  expect Sampler(problem) fails :too_large(_)
}

test "the long numbers in the chances are paid for, but only for items that leave a choice" {
  // The token comes first, so just its own rows are long. The total takes 24 KB.
  var problem = tokens(3, 1)
  problem.items[0].stock = 120_000
  coins = List.filled(1000, Item { name: "coin", cost: 0 })
  expect Sampler(Problem { ..problem, items: problem.items + coins }, 30 << 20) fails :too_large(_)

  fees =
    coins.map(coin => Item { ..coin, required: 1 }) + coins.map(coin => Item { ..coin, cost: 1 })
  chances = Sampler(Problem { ..problem, items: problem.items + fees }, 30 << 20).chances()
  expect chances[1..].all(chance => "{chance.out_of}" == "1")
}

test "weights don't change the refusal of a problem that has no basket" {
  items = [Item { ..token, weight: 2 }, Item { name: "mug", cost: 5 }]
  expect Sampler(Problem { items, min_total: 1, max_total: 4 }) fails :no_basket(nearest)
    and nearest == Nearest { below: 0, above: 5 }

  for seed in 0..200 {
    plain = model.small_problem(seed)
    if not model.valid_baskets(plain).is_empty() { continue }
    var problem = model.with_weights(plain, seed)
    for edit item in problem.items { item.weight = max(item.weight, 1) }
    expect least_limit(problem) == least_limit(plain)
  }
}

test "stickers that no basket can afford cost nothing, in any order of the items" {
  order = each([0, 1, 2], [0, 2, 1], [1, 0, 2], [1, 2, 0], [2, 0, 1], [2, 1, 0])
  problem = consoles(5)
  sampler = Sampler(Problem { ..problem, items: order.map(at => problem.items[at]) })
  expect "{sampler.count}" == "31"

  chances = sampler.chances()
  expect [0, 2].map(item => chances[order.find(item) else panic("it's listed")].to_float())
    == [0.6326805831155407, 0.9649041381564142]
}

test "consoles with stickers that cost 7, 10 or 25 are counted" {
  sampler = Sampler(consoles(7))
  expect "{sampler.count}" == "22" and sampler.chances()[0].to_float() == 0.6271407217865625
  expect "{Sampler(consoles(10), 768 << 20).count}" == "16"
  expect "{Sampler(consoles(25), 270 << 20).count}" == "7"
}

// The room for working on rows is measured by the total. And if no number is longer than that, the
// order of the items can't make one longer than the baskets call for.
fn check_that_no_number_passes_the_total(problem: Problem) {
  Tabulation { plan, diagram, weighted, .. } = Tabulation(problem, default_table_limit, :all_totals)
  table = weighted else return
  total = table.count(plan, diagram)
  for depth in 0..=diagram.layers.size {
    for at in 0..diagram.width_at(depth) {
      for left in 0..plan.columns() { expect table.row(depth, at).cell(left).compare(total) <= 0 }
    }
  }
}

test "no number in a weighted table is more than the weight of all the baskets" (seed: Int) {
  check_that_no_number_passes_the_total(model.with_weights(model.small_problem(seed), seed))
  check_that_no_number_passes_the_total(model.with_weights(model.tangled_problem(seed), seed))
}
