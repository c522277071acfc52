import baskets { Item, Nearest, Problem, Quota, Refusal, Sampler }
import ./large_model
import ./model

const huge = Int.max_value()

fn expect_nearest(problem: Problem, below: Int?, above: Int?) {
  expect Sampler(problem) fails :no_basket(nearest) and nearest == Nearest { below, above }
}

fn check_against_model(problem: Problem) {
  if not model.valid_baskets(problem).is_empty() { return }
  totals = model.selections(problem).map(each => model.total(problem, each))
  below = totals.filter(total => total < problem.min_total).max()
  above = totals.filter(total => total > problem.max_total).min()
  required = model.total(problem, problem.items.map(item => Int(item.required)))
  if required > huge or (above is some(total) and total > huge) {
    expect Sampler(problem) fails :total_overflows
  } else {
    expect_nearest(problem, below.map(total => Int(total)), above.map(total => Int(total)))
  }
}

test "the nearest totals are the model's" (seed: Int) {
  check_against_model(model.small_problem(seed))
}

test "the nearest totals are the model's for a thousand fixed problems, and for exact totals" {
  for seed in 0..1000 {
    problem = model.small_problem(seed)
    check_against_model(problem)
    check_against_model(Problem { ..problem, max_total: problem.min_total })
  }
}

test "the nearest totals are the model's, whatever the weights" {
  for seed in 0..1000 {
    check_against_model(model.with_weights(model.small_problem(seed), seed))
  }
}

test "the nearest totals are the model's when they're near the largest Int" {
  for seed in 0..500 {
    problem = model.costly_problem(seed)
    check_against_model(problem)
    check_against_model(Problem { ..problem, min_total: problem.max_total })
  }
}

test "the nearest totals are the model's in every gap between the totals of twenty items" {
  problem = large_model.large_problem(each(0..4), 20, [30, 60, 31, 90, 30], 0)
  totals = large_model.ways_by_total(problem, huge).keys().sorted()
  var gaps = 0
  for at in 1..totals.size {
    (below, above) = (totals[at - 1], totals[at])
    if above == below + 1 { continue }
    expect_nearest(Problem { ..problem, min_total: below + 1, max_total: above - 1 }, below, above)
    gaps += 1
  }

  expect gaps >= 30
}

test "the total above includes the required items, up to the largest Int" {
  box = Item { name: "box", cost: 5, required: 1 }
  var problem = Problem {
    items: [box, Item { name: "moon", cost: huge - 5 }],
    min_total: 6,
    max_total: 9,
  }

  expect_nearest(problem, 5, huge)

  problem.items[0].cost = 6
  expect Sampler(Problem { ..problem, min_total: 7 }) fails :total_overflows
}

test "the total above may be far past the range" {
  items = [Item { name: "pin", cost: 3 }, Item { name: "moon", cost: huge }]
  expect_nearest(Problem { items, min_total: 4, max_total: 9 }, 3, huge)
}

test "the total above may take many more copies than the range allows" {
  items = [Item { name: "rat", cost: 2, stock: huge, categories: ["beast"] }]
  quotas = [Quota { category: "beast", at_least: 1_000_000 }]
  expect_nearest(Problem { items, min_total: 4, max_total: 9, quotas }, none, 2_000_000)
}

test "a range may be far past all that there is" {
  items = [Item { name: "pin", cost: 3, stock: 2 }]
  expect_nearest(Problem { items, min_total: huge, max_total: huge }, 6, none)
}

test "a total that an Int can't hold isn't reported as a smaller one" {
  items = List.filled(4, Item { name: "moon", cost: huge, stock: huge, categories: ["sky"] })
  quotas = [Quota { category: "sky", at_least: each(2, 9) }]
  expect Sampler(Problem { items, min_total: 0, max_total: 9, quotas }) fails :total_overflows
}

fn message(below: Int?, above: Int?) -> Text { "{Refusal.no_basket(Nearest { below, above })}" }

expect message(38, 41) == "no basket fits: the nearest totals are 38 and 41"
expect message(none, 41) == "no basket fits: the nearest total is 41"
expect message(38, none) == "no basket fits: the nearest total is 38"
expect message(none, none) == "no basket fits: the quotas can't be met at any total"
