// Finds the reachable totals on each side of a range that has no basket.
//
// The one above may be far past the table's last column, so this doesn't use the table. It follows
// the diagram from the start, and of the amounts that are over the budget it keeps just the least.

import ./diagram { Diagram }
import ./plan { Plan }
import ./problem { Nearest, Refusal }

// Stands for every amount that's too large for an Int.
const past_int = i128(Int.max_value()) + 1

// The amounts that can be spent on the way to a fork.
type Spending { within_budget: List<Bool>, least_over: i128? = none }

pub fn totals(plan: Plan, diagram: Diagram) -> Nearest fails Refusal {
  unreached = Spending { within_budget: List.filled(plan.columns(), false) }
  var level = List.filled(diagram.width_at(0), unreached)
  if diagram.start is some(start) { level[start].add(0) }
  for depth, layer in diagram.layers {
    var below = List.filled(diagram.width_at(depth + 1), unreached)
    for at, fork in layer.forks {
      if fork.skip is some(next) { below[next].add_all(level[at], 0) }
      if fork.add is some(next) { below[next].add_all(level[at], layer.step.cost) }
    }

    level = below
  }

  // No basket is valid, so any that's within the budget is under the range.
  end = level[0]
  Nearest {
    below: end.within_budget.find_last_where(is_reached => is_reached).map(n => total(plan, n)),
    above: end.least_over.map(spent => total(plan, spent)),
  }
}

fn Spending.add(edit self, amount: i128) {
  if amount < @within_budget.size {
    @within_budget[Int(amount)] = true
  } else {
    @least_over = min(amount, @least_over else past_int)
  }
}

fn Spending.add_all(edit self, earlier: Spending, cost: i128) {
  for amount, is_reached in earlier.within_budget {
    if is_reached { @add(cost + amount) }
  }

  if earlier.least_over is some(amount) { @add(cost + amount) }
}

fn total(plan: Plan, spent: i128) -> Int fails Refusal {
  Int.of(spent * plan.unit + plan.base) else fail :total_overflows
}
