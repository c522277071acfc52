import baskets { Item, Nearest, Problem, Quota, Sampler }
import random
import ./model
import ./samples { hamper, hamper_count, hour, hour_count }
import ./sizing { fits, fits_with_everything_counted, least_limit }

const mebibyte = 1 << 20
const tea = Item { name: "tea", cost: 4, stock: 5, categories: ["tea"] }
const wine = Item { name: "wine", cost: 30, categories: ["wine"] }

test "a limit on songs that can't fit in the hour is free" {
  expect "{Sampler(hour([]), 100 * mebibyte).count}" == hour_count
  for at_most in [50, 29] {
    problem = hour([Quota { category: "song", at_most }])
    sampler = Sampler(problem, 100 * mebibyte)
    expect "{sampler.count}" == hour_count and sampler.problem == problem
  }
}

test "a quota whose upper limit is out of reach only pays for its lower one" {
  problem = hour([Quota { category: "song", at_least: 5, at_most: 50 }])
  expect "{Sampler(problem, 400 * mebibyte).count}" == hour_count
}

test "a limit that's just within reach still applies" {
  quotas = [Quota { category: "tea", at_most: 2 }]
  items = [2, 3, 5].map(cost => Item { ..tea, cost, stock: 1 })
  expect "{Sampler(Problem { items, min_total: 0, max_total: 10, quotas }).count}" == "7"

  samples = Problem { items: [Item { ..tea, cost: 0 }], min_total: 0, max_total: 0, quotas }
  expect "{Sampler(samples).count}" == "3"
}

test "a limit is judged without overflow, for the largest stocks and totals" {
  huge = Int.max_value()
  air = Item { ..tea, cost: 0, stock: huge }
  items = [air, air, air, Item { ..tea, cost: huge, stock: huge }]
  quotas = [Quota { category: "tea", at_most: 1 }]
  expect "{Sampler(Problem { items, min_total: 0, max_total: huge, quotas }).count}" == "5"
}

test "a gift that's too dear or isn't allowed doesn't spoil the hamper's common unit" {
  expect "{Sampler(hamper([], []), 50 * mebibyte).count}" == hamper_count

  dear = hamper([Item { name: "watch", cost: 59_999 }], [])
  dry = hamper([Item { ..wine, cost: 1999 }], [Quota { category: "wine", at_most: 0 }])
  for problem in [dear, dry] {
    sampler = Sampler(problem, 50 * mebibyte)
    expect "{sampler.count}" == hamper_count and sampler.problem == problem
    expect "{sampler.chances()[300]}" == "0/1"

    var rng = random.new(1)
    expect sampler.draw(edit rng).quantities.size == 301
  }
}

test "twenty thousand gifts that are too dear are free" {
  costs = List.filled_by(100, k => 100 * (5 + k % 40) - 1) + List.filled_by(20_000, k => 6000 + k)
  items = costs.map(cost => Item { name: "gift", cost, stock: 10, categories: ["gift"] })
  quotas = [Quota { category: "gift", at_most: 6 }]
  problem = Problem { items, min_total: 4500, max_total: 5000, quotas }
  expect "{Sampler(problem, 100 * mebibyte).count}" == "627927"
}

test "the required copies count toward what's out of reach" {
  items = [
    Item { name: "box", cost: 6, required: 1 },
    Item { name: "tea", cost: 2, stock: 5, categories: ["tea"] },
    Item { name: "mug", cost: 5 },
  ]
  quotas = [Quota { category: "tea", at_most: 2 }]
  sampler = Sampler(Problem { items, min_total: 0, max_total: 10, quotas })
  expect "{sampler.count}" == "3"
  expect sampler.chances().map(chance => "{chance}") == ["1/1", "2/3", "0/1"]
}

test "the nearest total above obeys every quota, and may use an item that's too dear" {
  items = [tea, Item { name: "hamper", cost: 30 }]
  quotas = [Quota { category: "tea", at_most: 2 }]
  expect Sampler(Problem { items, min_total: 9, max_total: 11, quotas }) fails :no_basket(nearest)
    and nearest == Nearest { below: 8, above: 30 }
}

test "an item that's too dear may be the only way to meet a quota" {
  quotas = [Quota { category: "wine", at_least: 1 }]
  problem = Problem { items: [tea, wine], min_total: 0, max_total: 11, quotas }
  expect Sampler(problem) fails :no_basket(nearest)
    and nearest == Nearest { below: none, above: 30 }
}

test "a backward range is refused even if it's out of reach" {
  short = Item { ..wine, cost: 8, required: 1, stock: 0 }
  expect Sampler(Problem {
    items: [tea, short],
    min_total: 0,
    max_total: 11,
  }) fails :required_over_stock("wine")

  quotas = [Quota { category: "tea", at_least: 9, at_most: 8 }]
  expect Sampler(Problem {
    items: [tea, wine],
    min_total: 0,
    max_total: 11,
    quotas,
  }) fails :backward_quota("tea")
}

// The problem without the further copies that are out of reach.
fn destocked(problem: Problem) -> Problem {
  var less = copy problem
  for edit item in less.items {
    if model.is_item_out_of_reach(problem, item) { item.stock = item.required }
  }

  less
}

// The same, without the upper limits that are out of reach either.
fn trimmed(problem: Problem) -> Problem {
  var less = destocked(problem)
  for edit quota in less.quotas {
    if model.is_limit_out_of_reach(problem, quota) { quota.at_most = none }
  }

  less
}

// The problem as it would be if nothing that's out of reach had been listed.
fn never_listed(problem: Problem) -> Problem {
  var less = trimmed(problem)
  less.items.retain(item => item.required > 0 or not model.is_item_out_of_reach(problem, item))
  less.quotas.retain(quota => quota.at_least > 0 or quota.at_most is not none)
  less
}

// Each way to leave out just one thing that's out of reach.
fn with_one_left_out(problem: Problem) -> List<Problem> {
  var ways = List<Problem>()
  for at, item in problem.items {
    if not model.is_item_out_of_reach(problem, item) { continue }
    var less = copy problem
    less.items[at].stock = item.required
    ways.push(less)
    if item.required == 0 {
      _ = less.items.remove(at)
      ways.push(less)
    }
  }

  for at, quota in problem.quotas {
    // Leaving out a full quota alone would bring its items back within reach.
    if not model.is_limit_out_of_reach(problem, quota) or model.is_full(problem, quota) { continue }
    var less = copy problem
    less.quotas[at].at_most = none
    ways.push(less)
    if quota.at_least == 0 {
      _ = less.quotas.remove(at)
      ways.push(less)
    }
  }

  ways
}

fn check_that_it_is_free(problem: Problem) {
  too_little = least_limit(problem) - 1
  expect not fits_with_everything_counted(problem, too_little)

  _ = Sampler(problem) catch :no_basket(_) { return }
  if trimmed(problem) == problem { return }
  expect not fits(trimmed(problem), too_little) and not fits(never_listed(problem), too_little)

  // Leaving out just one thing may give a cheaper order of items, or keep a cheaper choice of
  // limits than all or none. That's excused only if the smaller problem then fits in its own order,
  // with all of its remaining limits or with none that's out of reach.
  for less in with_one_left_out(problem) {
    expect not fits(less, too_little)
      or fits_with_everything_counted(destocked(less), too_little)
      or fits_with_everything_counted(trimmed(less), too_little)
  }
}

test "leaving out what's out of reach doesn't make a problem fit" (seed: Int) {
  check_that_it_is_free(model.small_problem(seed))
  check_that_it_is_free(model.tangled_problem(seed))
}

test "leaving out what's out of reach doesn't make any of a thousand fixed problems fit" {
  for seed in 0..1000 { check_that_it_is_free(model.small_problem(seed)) }
}

test "leaving out what's out of reach doesn't make a problem fit where the order matters" {
  for seed in 0..300 { check_that_it_is_free(model.tangled_problem(seed)) }
}

test "leaving out what's out of reach doesn't make a weighted problem fit" {
  for seed in 0..150 {
    for plain in [model.small_problem(seed), model.tangled_problem(seed)] {
      // The model of what's out of reach doesn't know that a weight of 0 sells an item out.
      var problem = model.with_weights(plain, seed)
      for edit item in problem.items { item.weight = max(item.weight, 1) }
      check_that_it_is_free(problem)
    }
  }
}

test "dropping one limit that's out of reach can lower the table limit, in the same order" {
  // The budget can pass neither limit. The tea's saves it a step, and the mug's only costs a count.
  items = [
    Item { name: "tea", cost: 6, stock: 3, required: 1, categories: ["tea"] },
    Item { name: "mug", cost: 10, stock: 9, categories: ["mug"] },
  ]
  quotas = [
    Quota { category: "mug", at_most: 2 },
    Quota { category: "tea", at_least: 1, at_most: 2 },
  ]
  problem = Problem { items, min_total: 11, max_total: 17, quotas }
  expect quotas.all(quota => model.is_limit_out_of_reach(problem, quota))

  var less = copy problem
  less.quotas[0].at_most = none
  expect least_limit(less) < least_limit(problem)
  check_that_it_is_free(problem)
}

// Up to two rooks that don't attack each other. The budget alone rules out a third.
fn two_rooks(side: Size) -> Problem {
  items = List.filled_by(side * side, at => {
    Item { name: "rook", cost: 1000, categories: ["rook", "row {at / side}", "column {at % side}"] }
  })

  lines = List.filled_by(side, n => "row {n}") + List.filled_by(side, n => "column {n}")
  quotas = lines.map(category => Quota { category, at_most: 1 })
  Problem { items, min_total: 0, max_total: 2000, quotas }
}

test "a limit that's out of reach still keeps crossing categories small" {
  var problem = two_rooks(16)
  problem.quotas.push(Quota { category: "rook", at_most: 2 })

  // This is 1 + 256 + 256 * 225 / 2.
  expect "{Sampler(problem, 50 * mebibyte).count}" == "29057"

  // Now it's too large both as it's given and with nothing to stop at two rooks.
  problem.items.push(Item { name: "queen", cost: 2001 })
  problem.quotas.push(Quota { category: "rook", at_most: 3 })
  expect "{Sampler(problem, 50 * mebibyte).count}" == "29057"
}

test "limits that are out of reach don't spoil the order of the items" {
  items = List.filled_by(96, at => {
    Item { name: "song", cost: 1, categories: ["genre {at % 12}", "album {at / 4}"] }
  })

  genres = List.filled_by(12, n => Quota { category: "genre {n}", at_most: 2 })
  problem = Problem { items, min_total: 0, max_total: 10, quotas: genres }

  // Keeping each album together would leave all the genres open at once.
  albums = List.filled_by(24, n => Quota { category: "album {n}", at_most: 4 })
  expect fits(Problem { ..problem, quotas: genres + albums }, least_limit(problem))
}

test "the nearest totals are found under a small limit, though an item is too dear" {
  costs = List.filled_by(5000, n => 62 + 2 * (37 * n % 63)) + [501]
  items = costs.map(cost => Item { name: "item", cost })
  problem = Problem { items, min_total: 499, max_total: 499 }
  expect Sampler(problem, each(23, 24, 28) * mebibyte) fails :no_basket(nearest)
    and nearest == Nearest { below: 498, above: 500 }
}
