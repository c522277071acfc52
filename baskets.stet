// Draws uniformly among all the baskets of items whose costs land in a range, with stock limits,
// required items and counts for each category.

pub module

import big { Nat }
import ./engine/completions { Completions }
import ./engine/diagram { Diagram }
import ./engine/plan { Plan }
import ./engine/problem as problems

// An Int that's 0 or more. `Whole.of(n)` checks a number from outside.
pub type Whole = problems.Whole
pub type Item = problems.Item
pub type Quota = problems.Quota
pub type Problem = problems.Problem
pub type Refusal = problems.Refusal

// `quantities` has a number for each of the problem's items, in the same order.
pub data Basket { quantities: List<Int>, total: Int }

// A problem whose baskets have been counted. Counting is the slow part, so keep a Sampler for as
// many draws as you need.
pub type Sampler {
  pub readonly problem: Problem,
  // The number of valid baskets, which is at least 1.
  pub readonly count: Nat,
  plan: Plan,
  diagram: Diagram,
  completions: Completions,
}

pub fn Sampler.new(take problem: Problem) -> Sampler fails Refusal {
  plan = Plan(problem)
  diagram = Diagram(problem, plan.steps)
  completions = Completions(plan, diagram)
  count = completions.count(plan, diagram)
  if count.is_zero() { fail :no_basket }
  Sampler { problem, count, plan, diagram, completions }
}

// Each valid basket has one number from 0 to `count - 1`. Returns none for any other number.
pub fn Sampler.basket_at(self, number: Nat) -> Basket? {
  if number.compare(@count) >= 0 { return none }
  quantities = @plan.quantities(@problem.items, @completions.path_at(@plan, @diagram, number))
  var total = 0
  for index, item in @problem.items { total += item.cost * quantities[index] }
  Basket { quantities, total }
}
