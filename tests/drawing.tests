import baskets { Item, Pick, Problem, Quota, Sampler }
import random
import ./model

const snacks = Problem {
  items: [
    Item { name: "mint", cost: 1, stock: 9 },
    Item { name: "tea", cost: 3, stock: 2, categories: ["drink"] },
    Item { name: "juice", cost: 5, categories: ["drink"] },
    Item { name: "cake", cost: 7 },
  ],
  min_total: 9,
  max_total: 12,
  quotas: [Quota { category: "drink", at_least: 1, at_most: 2 }],
}

test "draws are spread evenly over the valid baskets" {
  sampler = Sampler(snacks)
  expected = model.valid_baskets(snacks)
  var rng = random.new(1), seen = Map<List<Int>, Int>()
  for _ in 0..1000 * expected.size { seen.increment(sampler.draw(edit rng).quantities) }
  expect seen.keys().sorted() == expected.sorted()

  // This allows four standard deviations.
  expect seen.all((_, count) => 877 <= count <= 1123)
}

test "a failure of the source of bits reaches the caller" {
  expect Sampler(snacks).draw_with(() => read_device()) fails Unplugged {}
}

data Unplugged {}

fn read_device() -> u64 { fail Unplugged {} }

test "a basket's picks name the items that it holds" {
  var rng = random.new(1)
  basket = Sampler(Problem { ..snacks, min_total: 4, max_total: 4 }).draw(edit rng)
  expect basket.picks
    == [Pick { index: 0, name: "mint", quantity: 1 }, Pick { index: 1, name: "tea", quantity: 1 }]
}
