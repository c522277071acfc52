// Joins the proofs about the plan, the diagram and the table: the table's accepted paths are the
// problem's valid baskets, one for one.

import ../completions {
  a_ticket_has_a_path, a_ticket_has_one_path, a_run_is_in_range, accepts, first_ticket_from, outset,
  path_count, path_from, share_from,
}
import ../diagram { Diagram }
import ../plan { Plan, the_budget_is_the_range, valid_baskets_are_in_reach }
import ../problem { Item, Problem }
import ../weighting { Weighting }
import ./paths { held, path_to }

// The first of a basket's tickets. With an even weighting, it's the only one.
pub spec fn first_ticket_of(
  problem: Problem,
  plan: Plan,
  diagram: Diagram,
  weighting: Weighting,
  quantities: [Int],
) -> Int {
  first_ticket_from(
    outset(plan, diagram, weighting),
    path_to(problem.items, plan.steps, quantities, plan.steps.size),
  )
}

// How many tickets a basket has.
pub spec fn share_of(
  problem: Problem,
  plan: Plan,
  diagram: Diagram,
  weighting: Weighting,
  quantities: [Int],
) -> Int {
  share_from(
    outset(plan, diagram, weighting),
    path_to(problem.items, plan.steps, quantities, plan.steps.size),
  )
}

pub spec fn quantities_on(
  items: [Item],
  plan: Plan,
  diagram: Diagram,
  weighting: Weighting,
  ticket: Int,
) -> List<Int> {
  held(items, plan.steps, path_from(outset(plan, diagram, weighting), ticket), plan.steps.size)
}

proof fn both_count_the_same_cost(
  problem: Problem,
  plan: Plan,
  diagram: Diagram,
  path: [Bool],
  depth: Int,
) {
  require diagram.is_for_budget(problem, plan.steps, plan.budget), 0 <= depth <= plan.steps.size
  claim plan.spent(path, depth) + diagram.cost_from(depth, path) == diagram.cost_from(0, path)
}

proof fn accepted_means_valid(
  problem: Problem,
  plan: Plan,
  diagram: Diagram,
  weighting: Weighting,
  path: [Bool],
) {
  require plan.is_for(problem),
    diagram.is_for_budget(problem, plan.steps, plan.budget),
    path.size == plan.steps.size
  claim accepts(plan, diagram, weighting, path)
    == problem.allows(held(problem.items, plan.steps, path, path.size))

  both_count_the_same_cost(problem, plan, diagram, path, path.size)
  the_budget_is_the_range(problem, plan, path)
}

pub proof fn a_path_gives_its_basket(
  problem: Problem,
  plan: Plan,
  diagram: Diagram,
  weighting: Weighting,
  path: [Bool],
) {
  require plan.is_for(problem),
    diagram.is_for_budget(problem, plan.steps, plan.budget),
    accepts(plan, diagram, weighting, path)

  spec quantities = held(problem.items, plan.steps, path, plan.steps.size)
  claim problem.allows(quantities)
  claim path_to(problem.items, plan.steps, quantities, plan.steps.size) == path

  accepted_means_valid(problem, plan, diagram, weighting, path)
  paths.a_basket_has_one_path(problem.items, plan.steps, path, path.size)
}

pub proof fn a_basket_gives_its_path(
  problem: Problem,
  plan: Plan,
  diagram: Diagram,
  weighting: Weighting,
  quantities: [Int],
) {
  require plan.is_for(problem),
    diagram.is_for_budget(problem, plan.steps, plan.budget),
    problem.allows(quantities)

  spec path = path_to(problem.items, plan.steps, quantities, plan.steps.size)
  claim held(problem.items, plan.steps, path, plan.steps.size) == quantities
  claim accepts(plan, diagram, weighting, path)

  valid_baskets_are_in_reach(problem, plan, quantities)
  paths.a_basket_has_a_path(problem.items, plan.steps, quantities, plan.steps.size)
  accepted_means_valid(problem, plan, diagram, weighting, path)
}

pub proof fn a_basket_has_a_run(
  problem: Problem,
  plan: Plan,
  diagram: Diagram,
  weighting: Weighting,
  quantities: [Int],
) {
  require plan.is_for(problem), diagram.is_for_budget(problem, plan.steps, plan.budget)
  require problem.allows(quantities)

  spec first = first_ticket_of(problem, plan, diagram, weighting, quantities)
  spec share = share_of(problem, plan, diagram, weighting, quantities)
  claim 0 <= first and first + share <= path_count(plan, diagram, weighting)

  a_basket_gives_its_path(problem, plan, diagram, weighting, quantities)
  a_run_is_in_range(
    outset(plan, diagram, weighting),
    path_to(problem.items, plan.steps, quantities, plan.steps.size),
  )
}

// The tickets that give a basket are just those of its run.
pub proof fn a_run_gives_its_basket(
  problem: Problem,
  plan: Plan,
  diagram: Diagram,
  weighting: Weighting,
  quantities: [Int],
  ticket: Int,
) {
  require plan.is_for(problem), diagram.is_for_budget(problem, plan.steps, plan.budget)
  require problem.allows(quantities), 0 <= ticket < path_count(plan, diagram, weighting)

  spec first = first_ticket_of(problem, plan, diagram, weighting, quantities)
  spec share = share_of(problem, plan, diagram, weighting, quantities)
  claim (quantities_on(problem.items, plan, diagram, weighting, ticket) == quantities)
    == (first <= ticket < first + share)

  walk = outset(plan, diagram, weighting)
  a_basket_gives_its_path(problem, plan, diagram, weighting, quantities)
  a_ticket_has_a_path(walk, ticket, path_from(walk, ticket))
  a_path_gives_its_basket(problem, plan, diagram, weighting, path_from(walk, ticket))
  if first <= ticket < first + share {
    a_ticket_has_one_path(
      walk,
      ticket,
      path_to(problem.items, plan.steps, quantities, plan.steps.size),
    )
  }
}
