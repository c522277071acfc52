import baskets { Item, Problem, Quota, Sampler, Whole, default_table_limit }
import random
import ./model
import ./sizing { least_limit, least_limit_with_everything_counted }

fn problem_of(costs: [Int], max_total: Int) -> Problem {
  Problem { items: costs.map(cost => Item { name: "item", cost }), min_total: 0, max_total }
}

test "a problem is refused if its rows don't fit, and counted if they do" {
  // Three rows for the counts and four for the chances, of 2,002 cells each, take 112,112 bytes.
  problem = problem_of([1000, 1001], 5000)
  expect Sampler(problem, table_limit: 112_000) fails :too_large(112_000)
  expect "{Sampler(problem, table_limit: 114_000).count}" == "4"
}

test "a budget that no machine could hold is refused" {
  huge = Int.max_value()
  expect Sampler(problem_of([huge - 1, 1], huge)) fails :too_large(default_table_limit)
  expect Sampler(problem_of([huge - 1, 1], huge), table_limit: huge) fails :too_large(_)
}

test "large costs that share a factor need only a small table" {
  problem = problem_of([2_000_000_000, 3_000_000_000], 4_000_000_000)
  expect "{Sampler(problem, table_limit: 2000).count}" == "3"
}

test "the length of the counts is part of the table's size" {
  // One limb for each cell would take about 1.3 MB, and the real counts take about 4 MB.
  problem = problem_of(List.filled(1000, 1), 100)
  expect Sampler(problem, table_limit: 2_000_000) fails :too_large(_)
  expect Sampler(problem, table_limit: 8_000_000).count.bit_length() > 64
}

test "categories that cross in too many ways are refused, however small the budget" {
  items = List.filled_by(900, at => {
    Item { name: "square", cost: 0, categories: ["row {at / 30}", "column {at % 30}"] }
  })

  names = List.filled_by(30, n => "row {n}") + List.filled_by(30, n => "column {n}")
  quotas = names.map(category => Quota { category, at_most: 1 })
  problem = Problem { items, min_total: 0, max_total: 0, quotas }
  expect Sampler(problem, table_limit: 1_000_000) fails :too_large(_)
}

test "many categories need only a small table, however their items are mixed" {
  items =
    List.filled_by(120, at => Item { name: "song", cost: 0, categories: ["artist {at % 40}"] })
  quotas = List.filled_by(40, n => Quota { category: "artist {n}", at_most: 1 })
  problem = Problem { items, min_total: 0, max_total: 0, quotas }

  // Each of 40 artists has four choices.
  expect "{Sampler(problem, table_limit: 1_000_000).count}" == "1208925819614629174706176"
}

test "thousands of separate categories need only a small table" {
  items =
    List.filled_by(10_000, at => Item { name: "tea", cost: 1, categories: ["brand {at / 2}"] })
  quotas = List.filled_by(5000, n => Quota { category: "brand {n}", at_most: 1 })
  problem = Problem { items, min_total: 3, max_total: 3, quotas }

  // This is three of the 5,000 brands, and either tea of each.
  expect "{Sampler(problem, table_limit: 20_000_000).count}" == "166566680000"
}

test "very many items and quotas are counted or refused without comparing each with each" {
  // With a stock of 1 the quotas are out of reach, and with 2 they have to be counted.
  stock = each(1, 2)
  items =
    List.filled_by(30_000, n => Item { name: "song", cost: 1, stock, categories: ["artist {n}"] })
  quotas = List.filled_by(30_000, n => Quota { category: "artist {n}", at_most: 1 })
  problem = Problem { items, min_total: 0, max_total: 9, quotas }
  expect Sampler(problem, table_limit: 5_000_000) fails :too_large(_)

  // This is the ways to choose up to 9 of 30,000.
  expect "{Sampler(problem).count}" == "54192276517006665532231329251599751"
}

fn branded(count: Size, stock: Whole) -> Problem {
  items =
    List.filled_by(count, n => Item { name: "tea", cost: 1, stock, categories: ["brand {n}"] })
  quotas = List.filled_by(count, n => Quota { category: "brand {n}", at_most: 2 })
  Problem { items, min_total: 0, max_total: 3, quotas }
}

test "items in endless supply aren't each compared with every quota" {
  expect Sampler(branded(100_000, Int.max_value()), table_limit: 100_000_000) fails :too_large(_)
}

test "sold-out items aren't each compared with every quota" {
  var problem = branded(100_000, 0)
  problem.items[0].stock = 5
  expect "{Sampler(problem).count}" == "3"
}

fn with_a_quota_each(stock: Whole) -> Problem {
  items = List.filled(60_000, Item { name: "tea", cost: 1, stock, categories: ["drink"] })
  quotas = items.map(_ => Quota { category: "drink", at_least: 100_000 })
  Problem { items, min_total: 0, max_total: 3, quotas }
}

test "a quota that's repeated for every item isn't visited for each of them" {
  expect Sampler(with_a_quota_each(1)) fails :no_basket(_)
  expect Sampler(with_a_quota_each(5), table_limit: 150_000_000) fails :too_large(_)
}

test "very many categories that cross are refused without searching them all for each item" {
  var rng = random.new(1)
  items = List.filled_by(100_000, _ => {
    categories: List<Text> = ["artist {rng.below(30_000)}", "artist {rng.below(30_000)}"]
    Item { name: "duet", cost: 1, categories }
  })

  quotas = List.filled_by(30_000, n => Quota { category: "artist {n}", at_most: 1 })
  problem = Problem { items, min_total: 0, max_total: 9, quotas }
  expect Sampler(problem, table_limit: 1_000_000) fails :too_large(_)
}

// Comparing two budgets leaves out the overheads, which are only estimates.
test "a column costs exactly a word for each limb of each row" {
  doublings = each(61, 62, 200, 400)
  free = List.filled(doublings, 0)
  narrow = least_limit(problem_of([130, 131] + free, 261))
  wide = least_limit(problem_of([131, 132] + free, 263))

  // Every selection is valid, so the largest count that's n steps from the end is 2^n.
  limbs = List.filled_by(doublings + 3, n => n / 64 + 1)

  // The chances hold a row above a step, one below it, their sum and its carries.
  for_chances = 3 * limbs[limbs.size - 1] + 1
  expect wide - narrow == 2 * 8 * (limbs.sum() + for_chances)
}

test "fewer columns never need a higher limit" {
  limits = List.filled_by(400, cost => least_limit(problem_of([1, cost], cost + 1)))
  expect limits.is_sorted()
}

// A new category of two free items, of which a basket holds one.
fn with_a_pair(take problem: Problem) -> Problem {
  category = "pair {problem.quotas.size}"
  problem.items += List.filled(2, Item { name: "sock", cost: 0, categories: [category] })
  problem.quotas.push(Quota { category, at_least: 1, at_most: 1 })
  problem
}

// Quotas affect what's out of reach and how much can be spent, and so the table's width. Counting
// everything, with an item that can spend the whole budget, keeps that fixed.
fn cost_of_a_pair(take problem: Problem) -> Int {
  problem.items.insert(0, Item { name: "filler", cost: 1, stock: problem.max_total })
  least_limit_with_everything_counted(with_a_pair(problem))
    - least_limit_with_everything_counted(problem)
}

test "a separate category adds the same to a problem's table, whatever its other quotas" (
  seed: Int,
) {
  problem = model.small_problem(seed)
  alone = cost_of_a_pair(with_a_pair(Problem { ..problem, quotas: [] }))
  among_others = cost_of_a_pair(with_a_pair(with_a_pair(problem)))

  // If the other quotas can't be met, no path reaches the pair, so it may cost less.
  if model.selections(problem).is_empty() {
    expect among_others <= alone
  } else {
    expect among_others == alone
  }
}
