import baskets { Item, Pick, Problem, Quota, Sampler }
import random
import ./model

const snacks = Problem {
  items: [
    Item { name: "mint", cost: 1, stock: 9 },
    Item { name: "tea", cost: 3, stock: 2, categories: ["drink"] },
    Item { name: "juice", cost: 5, categories: ["drink"] },
    Item { name: "cake", cost: 7 },
  ],
  min_total: 9,
  max_total: 12,
  quotas: [Quota { category: "drink", at_least: 1, at_most: 2 }],
}

test "draws are spread evenly over the valid baskets" {
  sampler = Sampler(snacks)
  expected = model.valid_baskets(snacks)
  var rng = random.new(1), seen = Map<List<Int>, Int>()
  for _ in 0..1000 * expected.size { seen.increment(sampler.draw(edit rng).quantities) }
  expect seen.keys().sorted() == expected.sorted()

  // This allows four standard deviations.
  expect seen.all((_, count) => 877 <= count <= 1123)
}

test "a failure of the source of bits reaches the caller" {
  expect Sampler(snacks).draw_with(() => read_device()) fails Unplugged {}
}

data Unplugged {}

fn read_device() -> u64 { fail Unplugged {} }

test "a basket's picks name the items that it holds" {
  var rng = random.new(1)
  basket = Sampler(Problem { ..snacks, min_total: 4, max_total: 4 }).draw(edit rng)
  expect basket.picks
    == [Pick { index: 0, name: "mint", quantity: 1 }, Pick { index: 1, name: "tea", quantity: 1 }]
}

// Generated numbers lean toward the ends of their ranges, so this looks for overflows.
test "any problem is refused or gives a basket and chances" (
  items: List<Item>,
  quotas: List<Quota>,
  ends: (baskets.Whole, baskets.Whole),
  is_ordered: Bool,
) {
  var problem = Problem { items, min_total: ends.0, max_total: ends.1, quotas }
  if is_ordered { put_ranges_in_order(edit problem) }
  sampler = Sampler(problem, table_limit: 500_000) catch _ { return }
  var rng = random.new(1)
  basket = sampler.draw(edit rng)
  expect problem.min_total <= basket.total <= problem.max_total
  chances = sampler.chances()
  expect basket.picks.all(pick => not chances[pick.index].baskets.is_zero())
}

fn put_ranges_in_order(edit problem: Problem) {
  problem.min_total = min(problem.min_total, problem.max_total)
  for edit item in problem.items {
    if item.required > item.stock { item.required = 0 }
  }

  for edit quota in problem.quotas {
    if quota.at_most is some(most) and quota.at_least > most { quota.at_least = 0 }
  }
}
