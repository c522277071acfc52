// Finds what no valid basket can get to, so that the table needn't pay for it.

part proofs/reach

import ./plan { required_cost }
import ./problem { Item, Problem, Quota, Whole, copies_in, cost_of, required_of }
import ./room
import ./supply

// Whether each item is out of reach, and whether each quota's at_most is.
pub type OutOfReach { items: List<Bool>, limits: List<Bool> }

// Returns none if there's nothing to leave out, or if the required copies alone pass max_total.
pub fn find(problem: Problem) -> OutOfReach? {
  claim if result is some(out) { out.is_for(problem) }

  slack = try Whole.of(problem.max_total - try required_cost(problem.items))
  required = room.required_counts(problem)
  full = room.full_categories(problem, required)
  items =
    problem.items.map(item => item.cost > slack or item.categories.any(name => full.has(name)))

  further = supply.most_by_category(problem, items, slack)
  var limits = List<Bool>()
  for at, quota in problem.quotas {
    invariant limits.size == at and every done, earlier in problem.quotas[..at] {
      not limits[done]
        or (earlier.at_most is some(most)
          and supply.is_ceiling(
            earlier.category,
            problem.items,
            items,
            slack,
            most - required[done],
          ))
    }

    limits.push(room.left_by(quota, required[at]) is some(left) and further[quota.category] <= left)
  }

  out = OutOfReach { items, limits }
  proof no_basket_adds_any(problem, out)
  if out.changes(problem) { out } else { none }
}

// An item that has no further copies in stock has nothing to leave out.
fn OutOfReach.changes(self, problem: Problem) -> Bool {
  @limits.has(true) or any at, item in problem.items { @items[at] and item.spare() > 0 }
}

// The problem without the further copies that are out of reach.
pub fn OutOfReach.sold_out(self, take problem: Problem) -> Problem {
  proved require @is_for(problem), every item in problem.items { item.required <= item.stock }
  claim result.has_baskets_of(old problem)
  claim @is_sold_out_from(result, old problem) and result.quotas == old problem.quotas

  for at, edit item in problem.items {
    if @items[at] { item.stock = item.required }
  }

  prove every quantities: List<Int> {
    problem.allows(quantities) == (old problem).allows(quantities)
  } by {
    selling_out_keeps_a_basket(self, problem, old problem, quantities)
  }

  problem
}

// The same, without the upper limits that are out of reach either.
pub fn OutOfReach.trimmed(self, take problem: Problem) -> Problem {
  proved require @is_for(problem), every item in problem.items { item.required <= item.stock }
  claim result.has_baskets_of(old problem)

  problem = @sold_out(problem)
  for at, edit quota in problem.quotas {
    if @limits[at] { quota.at_most = none }
  }

  prove every quantities: List<Int> {
    problem.allows(quantities) == (old problem).allows(quantities)
  } by {
    trimming_keeps_a_basket(self, problem, old problem, quantities)
  }

  problem
}

// Takes away what a trimmed problem no longer needs, but would still put its items in order by. It
// then costs what it would if nothing that's out of reach had been listed.
pub fn OutOfReach.unlisted(self, take trimmed: Problem) -> Problem {
  claim result.has_baskets_of(old trimmed)

  for at, edit item in trimmed.items {
    if @items[at] and item.stock == 0 { item.categories = [] }
  }

  trimmed.quotas.retain(quota => quota.at_least > 0 or quota.at_most is not none)
  prove every quantities: List<Int> {
    trimmed.allows(quantities) == (old trimmed).allows(quantities)
  } by {
    unlisting_keeps_a_basket(trimmed, old trimmed, quantities)
  }

  trimmed
}
