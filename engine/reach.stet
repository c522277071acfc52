// Finds what no valid basket can get to, so that the table needn't pay for it.

import ./diagram { required_counts }
import ./plan { required_cost }
import ./problem { Item, Problem, Whole }
import ./supply

// Whether each item is out of reach, and whether each quota's at_most is.
data OutOfReach { items: List<Bool>, limits: List<Bool> }

// Problems that have the same baskets as this one, but leave out what's out of reach. There are
// none if there's nothing to leave out. Their nearest totals may differ.
pub fn simpler_problems(problem: Problem) -> List<Problem> {
  out = find(problem) else return []
  if not out.items.has(true) and not out.limits.has(true) { return [] }

  var simpler: List<Problem> = [out.trimmed(problem)]
  simpler.retain(each => each != problem)
  simpler
}

// Returns none if the required copies alone pass max_total, since then there's no basket.
fn find(problem: Problem) -> OutOfReach? {
  slack = try Whole.of(problem.max_total - try required_cost(problem.items))
  required = required_counts(problem)
  full = full_categories(problem, required)
  items =
    problem.items.map(item => item.cost > slack or item.categories.any(name => full.has(name)))

  further = supply.most_by_category(problem, items, slack)
  var limits = List<Bool>()
  for at, quota in problem.quotas {
    limits.push(quota.at_most is some(most) and required[at] + further[quota.category] <= most)
  }

  OutOfReach { items, limits }
}

// The categories whose required copies leave no room for more.
fn full_categories(problem: Problem, required: [i128]) -> Set<Text> {
  var full = Set<Text>()
  for at, quota in problem.quotas {
    if quota.at_most is some(most) and required[at] >= most { full.add(quota.category) }
  }

  full
}

// The problem without the further copies and the upper limits that are out of reach.
fn OutOfReach.trimmed(self, take problem: Problem) -> Problem {
  for at, edit item in problem.items {
    if @items[at] { item.stock = item.required }
  }

  for at, edit quota in problem.quotas {
    if @limits[at] { quota.at_most = none }
  }

  problem
}
