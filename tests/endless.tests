// An endless stock that only a quota bounds.

import baskets { Item, Nearest, Problem, Quota, Sampler, Whole }
import ./model
import ./sizing { fits_with_everything_counted, least_limit_with_everything_counted }

const endless = Int.max_value()
const small_limit = 16 << 20

fn scoops(stock: Whole, max_total: Whole) -> Problem {
  scoop = Item { name: "scoop", cost: 250, stock, categories: ["scoop"] }
  Problem {
    items: [Item { ..scoop, weight: 2 }, Item { ..scoop, cost: 299 }],
    min_total: 0,
    max_total,
    quotas: [Quota { category: "scoop", at_most: 3 }],
  }
}

fn count_and_chances(problem: Problem) -> Text {
  sampler = Sampler(problem, small_limit)
  chances = sampler.chances().map(chance => "{chance}").join(" ")
  "{sampler.count}: {chances}"
}

test "three scoops need only a small table, whatever the stock and the total" {
  var problem = scoops(each(3, 1_000_000, endless), each(1_000_000, endless))
  expect count_and_chances(problem) == "10: 11/13 11/26"

  problem.items[0].weight = 1
  expect count_and_chances(problem) == "10: 3/5 3/5"
}

test "a required scoop leaves room for two more" {
  var problem = scoops(endless, endless)
  problem.items[1].required = 1
  expect count_and_chances(problem) == "6: 8/11 1/1"
}

test "the least total still applies to endless scoops" {
  problem = scoops(endless, endless)
  expect count_and_chances(Problem { ..problem, min_total: 600 }) == "4: 14/15 7/15"
  expect Sampler(Problem { ..problem, min_total: 900 }, small_limit) fails :no_basket(nearest)
    and nearest == Nearest { below: 897, above: none }
}

// The fewest further copies of the item that would fill one of its quotas.
fn room_for(problem: Problem, item: Item) -> Int? {
  required = problem.items.map(each => Int(each.required))
  problem.quotas
    .filter(quota => item.categories.has(quota.category))
    .filter_map(quota => quota.at_most.map(most => most - model.copies(problem, quota, required)))
    .min()
}

fn answer(problem: Problem) -> Text {
  count_and_chances(problem) catch refusal { "{refusal}" }
}

fn check_that_more_stock_is_free(problem: Problem) {
  var enough = copy problem, ample = copy problem
  for at, item in problem.items {
    room = room_for(problem, item) else continue
    enough.items[at].stock = item.required + max(room, 1)
    ample.items[at].stock = endless
  }

  expect fits_with_everything_counted(ample, least_limit_with_everything_counted(enough))
  expect answer(ample) == answer(enough)
}

test "stock that a quota doesn't allow changes no answer, and needs no higher a limit" (seed: Int) {
  plain = model.small_problem(seed)
  for problem in [plain, model.with_weights(plain, seed)] {
    check_that_more_stock_is_free(problem)
    check_that_more_stock_is_free(Problem { ..problem, max_total: endless })
  }
}
