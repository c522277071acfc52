// Finds the reachable totals on each side of a range that has no basket.
//
// The one above may be far past the table's last column, so this doesn't use the table. It follows
// the diagram from the start, and of the amounts that are over the budget it keeps just the least.

part proofs/nearest

import ./diagram { Diagram, Layer }
import ./plan { Plan, cost_of_a_path, nearest_selections_are_in_reach, no_path_costs_more_than_all }
import ./problem { Nearest, Problem, Refusal, cost_of }
import ./proofs/paths

// Stands for every amount that's too large for an Int.
const past_int = i128(Int.max_value()) + 1

// The amounts that can be spent on the way to a fork.
type Spending { within_budget: List<Bool>, least_over: i128? = none }
  claim if @least_over is some(amount) { @within_budget.size <= amount <= past_int }

pub fn totals(plan: Plan, diagram: Diagram, problem: ProofOnly<Problem>) -> Nearest fails Refusal {
  proved require plan.is_for(problem), diagram.is_for(problem, plan.steps)
  proved require every quantities: List<Int> { not problem.allows(quantities) }
  claim if succeeds {
    problem.has_nearest_below(result.below) and problem.has_nearest_above(result.above)
  } else {
    fails :total_overflows and problem.overflows_above()
  }

  end = spending_at_end(plan, diagram)
  proof the_end_stands_for_the_selections(problem, plan, diagram, end)

  // No basket is valid, so any that's within the budget is under the range.
  most_within = end.within_budget.find_last_where(is_reached => is_reached)
  proof the_last_amount_within_is_nearest(problem, plan, end, most_within)
  proof the_least_amount_over_is_nearest(problem, plan, end)
  Nearest {
    below: most_within.map(spent => total(plan, spent)),
    above: end.least_over.map(spent => total(plan, spent)),
  }
}

fn spending_at_end(plan: Plan, diagram: Diagram) -> Spending {
  claim result.is_end_of(plan, diagram)

  unreached = Spending { within_budget: List.filled(plan.columns(), false) }
  var level = List.filled(diagram.width_at(0), unreached)
  if diagram.start is some(start) { level[start].add(0) }
  proof the_start_is_reached(diagram)
  for depth, layer in diagram.layers {
    // Each fork has just the amounts that the paths to it spend.
    invariant is_level_right(plan, diagram, depth, level)

    below = next_level(layer, level, unreached, diagram.width_at(depth + 1))
    proof one_more_layer(plan, diagram, depth, level, below)
    level = below
  }

  level[0]
}

fn next_level(layer: Layer, level: [Spending], unreached: Spending, width: Size) -> List<Spending> {
  proved require every amount: i128 { not unreached.has(amount) }
  proved require are_sized(level, unreached.within_budget.size)
  claim result.size == width and are_sized(result, unreached.within_budget.size)
  claim adds_nothing(layer, level, result) and loses_nothing(layer, level, result, layer.forks.size)

  var below = List.filled(width, unreached)
  for at, fork in layer.forks {
    invariant below.size == width and are_sized(below, unreached.within_budget.size)
    invariant loses_nothing(layer, level, below, at)

    if fork.skip is some(next) { below[next].add_all(level[at], 0) }
    if fork.add is some(next) { below[next].add_all(level[at], layer.step.cost) }
  }

  below
}

fn Spending.add(edit self, amount: i128) {
  claim @within_budget.size == old @within_budget.size
  claim @covers(amount) and @covers_all(old self, 0)
  claim every other: i128 {
    if @has(other) { (old self).has(other) or other == capped(amount) }
  }

  if amount < @within_budget.size {
    @within_budget[Int(amount)] = true
  } else {
    @least_over = min(amount, @least_over else past_int)
  }
}

fn Spending.add_all(edit self, earlier: Spending, cost: i128) {
  proved require cost >= 0, earlier.within_budget.size == @within_budget.size
  claim @within_budget.size == old @within_budget.size
  claim @covers_all(old self, 0) and @covers_all(earlier, cost)
  claim @is_made_of(old self, earlier, cost)

  for amount, is_reached in earlier.within_budget {
    if is_reached { @add(cost + amount) }
  }

  if earlier.least_over is some(amount) { @add(cost + amount) }
}

fn total(plan: Plan, spent: i128) -> Int fails Refusal {
  proved require 0 <= spent <= past_int
  claim never panics

  Int.of(spent * plan.unit + plan.base) else fail :total_overflows
}
