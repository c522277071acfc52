import baskets { Item, Problem, Sampler }
import big { Nat }
import ./large_model
import ./model

fn check_against_model(problem: Problem) {
  valid = model.valid_baskets(problem)
  if valid.is_empty() { return }
  chances = Sampler(problem).chances()
  expect chances.size == problem.items.size
  for index, chance in chances {
    expect chance.baskets == Nat.from_u64(u64(valid.count(each => each[index] > 0)))
    expect chance.out_of == Nat.from_u64(u64(valid.size))
  }
}

test "each item's chance is the model's" (seed: Int) {
  check_against_model(model.small_problem(seed))
}

test "each item's chance is the model's, for a thousand fixed problems" {
  for seed in 0..1000 { check_against_model(model.small_problem(seed)) }
}

test "each item's chance is the model's when the totals are near the largest Int" {
  for seed in 0..300 { check_against_model(model.costly_problem(seed)) }
}

test "chances are the model's for ninety unlike items, whose count takes more than a word" {
  problem = large_model.large_problem(each(0..2), 90, [0, 1, 2, 0, 3, 5], 30)
  chances = Sampler(problem).chances()
  count = large_model.basket_count(problem)
  expect count.bit_length() > 64 and chances.all(chance => chance.out_of == count)

  // The model is slow, so this takes one item of each cost.
  for index in 0..90 by 17 {
    var holding = copy problem
    holding.items[index].required = max(problem.items[index].required, 1)
    expect chances[index].baskets == large_model.basket_count(holding)
  }
}

test "a free item with a stock of n has a chance of n in n + 1" {
  stocks = [1, 2, 1000, 1 << 32, (1 << 62) - 1, 1 << 62, Int.max_value()]
  items = stocks.map(stock => Item { name: "air", cost: 0, stock })
  chances = Sampler(Problem { items, min_total: 0, max_total: 0 }).chances()
  expect chances.map(chance => "{chance}") == stocks.map(stock => "{stock}/{i128(stock) + 1}")
}

test "a chance prints in lowest terms" {
  items = [
    Item { name: "box", cost: 1, required: 1 },
    Item { name: "tea", cost: 1, stock: 2 },
    Item { name: "jam", cost: 1 },
    Item { name: "sold out", cost: 1, stock: 0 },
    Item { name: "too dear", cost: 9 },
  ]
  chances = Sampler(Problem { items, min_total: 0, max_total: 5 }).chances()
  expect chances.map(chance => "{chance}") == ["1/1", "2/3", "1/2", "0/1", "0/1"]
}

test "chances stay exact when the counts are too large for a float" {
  items = List.filled(1200, Item { name: "coin", cost: 1 })
  sampler = Sampler(Problem { items, min_total: 450, max_total: 450 })
  expect sampler.count.bit_length() > 1024
  expect sampler.chances().all(chance => "{chance}" == "3/8" and chance.to_float() == 0.375)
}
