// Joins the proofs about the plan, the diagram and the table: the table's accepted paths are the
// problem's valid baskets, one for one.

import ../completions { accepts, numbers_are_distinct, outset, path_count, path_from, path_number }
import ../diagram { Diagram }
import ../plan { Plan, the_budget_is_the_range, valid_baskets_are_in_reach }
import ../problem { Item, Problem }
import ./paths { held, path_to }

pub spec fn number_of(problem: Problem, plan: Plan, diagram: Diagram, quantities: [Int]) -> Int {
  path_number(plan, diagram, path_to(problem.items, plan.steps, quantities, plan.steps.size))
}

pub spec fn quantities_at(items: [Item], plan: Plan, diagram: Diagram, number: Int) -> List<Int> {
  held(items, plan.steps, path_from(outset(plan, diagram), number), plan.steps.size)
}

proof fn both_count_the_same_cost(
  problem: Problem,
  plan: Plan,
  diagram: Diagram,
  path: [Bool],
  depth: Int,
) {
  require diagram.is_for_budget(problem, plan.steps, plan.budget), 0 <= depth <= plan.steps.size
  claim plan.spent(path, depth) + diagram.cost_from(depth, path) == diagram.cost_from(0, path)
}

proof fn accepted_means_valid(problem: Problem, plan: Plan, diagram: Diagram, path: [Bool]) {
  require plan.is_for(problem),
    diagram.is_for_budget(problem, plan.steps, plan.budget),
    path.size == plan.steps.size
  claim accepts(plan, diagram, path)
    == problem.allows(held(problem.items, plan.steps, path, path.size))

  both_count_the_same_cost(problem, plan, diagram, path, path.size)
  the_budget_is_the_range(problem, plan, path)
}

pub proof fn a_path_gives_its_basket(problem: Problem, plan: Plan, diagram: Diagram, path: [Bool]) {
  require plan.is_for(problem),
    diagram.is_for_budget(problem, plan.steps, plan.budget),
    accepts(plan, diagram, path)

  spec quantities = held(problem.items, plan.steps, path, plan.steps.size)
  claim problem.allows(quantities)
  claim number_of(problem, plan, diagram, quantities) == path_number(plan, diagram, path)

  accepted_means_valid(problem, plan, diagram, path)
  paths.a_basket_has_one_path(problem.items, plan.steps, path, path.size)
}

proof fn a_basket_gives_its_path(
  problem: Problem,
  plan: Plan,
  diagram: Diagram,
  quantities: [Int],
) {
  require plan.is_for(problem),
    diagram.is_for_budget(problem, plan.steps, plan.budget),
    problem.allows(quantities)

  spec path = path_to(problem.items, plan.steps, quantities, plan.steps.size)
  claim held(problem.items, plan.steps, path, plan.steps.size) == quantities
  claim accepts(plan, diagram, path)

  valid_baskets_are_in_reach(problem, plan, quantities)
  paths.a_basket_has_a_path(problem.items, plan.steps, quantities, plan.steps.size)
  accepted_means_valid(problem, plan, diagram, path)
}

pub proof fn baskets_have_distinct_numbers(
  problem: Problem,
  plan: Plan,
  diagram: Diagram,
  a: [Int],
  b: [Int],
) {
  require plan.is_for(problem), diagram.is_for_budget(problem, plan.steps, plan.budget)
  require problem.allows(a), problem.allows(b)
  claim 0 <= number_of(problem, plan, diagram, a) < path_count(plan, diagram)
  claim if number_of(problem, plan, diagram, a) == number_of(problem, plan, diagram, b) { a == b }

  a_basket_gives_its_path(problem, plan, diagram, a)
  a_basket_gives_its_path(problem, plan, diagram, b)
  to_a = path_to(problem.items, plan.steps, a, plan.steps.size)
  to_b = path_to(problem.items, plan.steps, b, plan.steps.size)
  numbers_are_distinct(plan, diagram, to_a, to_b)
}
