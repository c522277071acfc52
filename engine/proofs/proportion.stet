// Shows that a basket's share of the numbers is in exact proportion to its weight.

import big { power }
import ../completions { Walk, finishes, outset, share_from }
import ../diagram { Diagram }
import ../factors
import ../plan { Plan, Step }
import ../problem { Item, Problem, Weights, further_copies, product_of_weights, weights_of }
import ../weighting { Weighting, is_reached }
import ./numbering { share_of }
import ./paths { held, path_to }

// What a weight of 1 is worth at the walk's cell.
spec fn scale_at(walk: Walk) -> Int {
  if walk.weighting.is_even() {
    1
  } else {
    power(walk.weighting.factors.denominator, walk.exponent())
  }
}

pub spec fn scale_of(plan: Plan, diagram: Diagram, weighting: Weighting) -> Int {
  scale_at(outset(plan, diagram, weighting))
}

spec fn copies_at(steps: [Step], path: [Bool], depth: Int) -> Int {
  claim result >= 0

  step = steps.get(depth) else return 0
  if path.get(depth) == true { step.copies } else { 0 }
}

// The copies that a path adds from this depth on.
spec fn copies_from(steps: [Step], path: [Bool], depth: Int) -> Int {
  claim result >= 0
  decreases steps.size - depth

  if not (0 <= depth < steps.size) { return 0 }
  copies_at(steps, path, depth) + copies_from(steps, path, depth + 1)
}

// The product of their weights.
spec fn product_from(weights: Weights, steps: [Step], path: [Bool], depth: Int) -> Int {
  decreases steps.size - depth

  step = steps.get(depth) else return 1
  power(weights.by_item.get(step.item) else 0, copies_at(steps, path, depth))
    * product_from(weights, steps, path, depth + 1)
}

// The walk is somewhere in the table of a weighting that's right for these weights.
spec fn is_inside(walk: Walk, weights: Weights, plan: Plan) -> Bool {
  walk.weighting.is_for(weights, plan, walk.diagram)
    and (walk.weighting.is_even() or not walk.is_over() or (walk.position else 0) == 0)
    and (walk.weighting.is_even() or is_reached(walk.exponent()))
    and walk.leeway == plan.leeway
    and walk.left <= plan.budget
    and 0 <= walk.depth <= plan.steps.size
    and walk.diagram.layers.size == plan.steps.size
    and every depth, layer in walk.diagram.layers { layer.step == plan.steps[depth] }
}

proof fn a_valid_path_is_live(walk: Walk, weights: Weights, plan: Plan, path: [Bool]) {
  require is_inside(walk, weights, plan), finishes(walk, path), not walk.weighting.is_even()

  spec is_added = path.get(walk.depth) == true
  claim walk.exponent() >= 0
  claim if walk.is_over() {
    walk.exponent() == 0
  } else {
    walk.after(is_added).exponent() >= 0
      and walk.exponent()
        >= walk.after(is_added).exponent()
          + walk.weighting.factors.of_answer(walk.depth, is_added).divisions
  }

  decreases plan.steps.size - walk.depth

  if walk.is_over() { return }
  a_valid_path_is_live(walk.after(is_added), weights, plan, path)
}

proof fn a_multiplier_is_its_steps_weight(walk: Walk, weights: Weights, plan: Plan, path: [Bool]) {
  require is_inside(walk, weights, plan), finishes(walk, path), not walk.is_over()

  spec is_added = path.get(walk.depth) == true
  spec copies = copies_at(plan.steps, path, walk.depth)
  spec weight = weights.by_item.get(plan.steps[walk.depth].item) else 0
  claim walk.multiplier(is_added) * power(weights.divisor, copies) * scale_at(walk.after(is_added))
    == scale_at(walk) * power(weight, copies)

  if walk.weighting.is_even() { return }
  a_valid_path_is_live(walk, weights, plan, path)
  denominator = walk.weighting.factors.denominator
  factor = walk.weighting.factors.of_answer(walk.depth, is_added)
  after = walk.after(is_added).exponent()
  gap = walk.exponent() - after - factor.divisions
  prove power(factor.base, factor.copies) * power(weights.divisor, copies)
    == power(weight, copies) * power(denominator, factor.divisions)
  big.exponents_add(denominator, gap, after)
  big.exponents_add(denominator, gap + after, factor.divisions)
}

proof fn a_share_is_its_paths_weight(walk: Walk, weights: Weights, plan: Plan, path: [Bool]) {
  require is_inside(walk, weights, plan), finishes(walk, path)
  claim share_from(walk, path) * power(weights.divisor, copies_from(plan.steps, path, walk.depth))
    == scale_at(walk) * product_from(weights, plan.steps, path, walk.depth)
  decreases plan.steps.size - walk.depth

  if walk.is_over() { return }

  is_added = path.get(walk.depth) == true
  next = walk.after(is_added)
  (copies, later) =
    (copies_at(plan.steps, path, walk.depth), copies_from(plan.steps, path, next.depth))
  a_share_is_its_paths_weight(next, weights, plan, path)
  a_multiplier_is_its_steps_weight(walk, weights, plan, path)
  big.exponents_add(weights.divisor, copies, later)
}

proof fn adding_to_the_weight(items: [Item], before: [Int], index: Int, copies: Int) {
  require 0 <= index < before.size, items.size <= before.size, copies >= 0
  require index >= items.size or before[index] >= items[index].required

  spec after = before.with_item_at(index, before[index] + copies)
  claim further_copies(items, after)
    == further_copies(items, before) + if index < items.size { copies } else { 0 }
  claim product_of_weights(items, after)
    == product_of_weights(items, before)
      * if index < items.size { power(items[index].weight, copies) } else { 1 }

  decreases items.size

  item = items.last() else return
  adding_to_the_weight(items[..items.size - 1], before, index, copies)
  if index == items.size - 1 {
    big.exponents_add(item.weight, before[index] - item.required, copies)
  }
}

proof fn required_copies_weigh_nothing(items: [Item], quantities: [Int]) {
  require items.size <= quantities.size,
    every index, item in items { quantities[index] == item.required }
  claim further_copies(items, quantities) == 0 and product_of_weights(items, quantities) == 1
  decreases items.size

  if items.size > 0 {
    required_copies_weigh_nothing(items[..items.size - 1], quantities)
  }
}

proof fn a_path_has_its_baskets_weight(problem: Problem, steps: [Step], path: [Bool], depth: Int) {
  require 0 <= depth <= steps.size, every step in steps { step.item < problem.items.size }

  spec so_far = held(problem.items, steps, path, depth)
  claim further_copies(problem.items, so_far) + copies_from(steps, path, depth)
    == copies_from(steps, path, 0)
  claim product_of_weights(problem.items, so_far)
      * product_from(weights_of(problem), steps, path, depth)
    == product_from(weights_of(problem), steps, path, 0)

  decreases depth

  if depth == 0 {
    required_copies_weigh_nothing(problem.items, so_far)
    return
  }

  a_path_has_its_baskets_weight(problem, steps, path, depth - 1)
  step = steps[depth - 1]
  adding_to_the_weight(
    problem.items,
    held(problem.items, steps, path, depth - 1),
    step.item,
    step.copies,
  )
}

proof fn a_basket_has_some_weight(items: [Item], quantities: [Int]) {
  require items.size <= quantities.size,
    every index, item in items { item.allows(quantities[index]) }
  claim product_of_weights(items, quantities) > 0
  decreases items.size

  if items.size > 0 {
    a_basket_has_some_weight(items[..items.size - 1], quantities)
  }
}

pub proof fn even_weights_cancel(items: [Item], quantities: [Int], divisor: Int) {
  require items.size <= quantities.size,
    every index, item in items { item.allows(quantities[index]) and item.weight == divisor }

  spec copies = further_copies(items, quantities)
  claim copies >= 0 and 0 < product_of_weights(items, quantities) == power(divisor, copies)

  decreases items.size

  item = items.last() else return
  earlier = items[..items.size - 1]
  even_weights_cancel(earlier, quantities, divisor)
  big.exponents_add(
    divisor,
    further_copies(earlier, quantities),
    quantities[earlier.size] - item.required,
  )
}

// `counted` is the problem that the table was built for.
pub proof fn a_share_is_its_baskets_weight(
  problem: Problem,
  counted: Problem,
  plan: Plan,
  diagram: Diagram,
  weighting: Weighting,
  quantities: [Int],
) {
  require counted.has_baskets_of(problem), counted.allows(quantities), problem.allows(quantities)
  require plan.is_for(counted), diagram.is_for_budget(counted, plan.steps, plan.budget)
  require weighting.is_for(weights_of(problem), plan, diagram)

  spec share = share_of(counted, plan, diagram, weighting, quantities)
  claim share > 0 and problem.is_weight_of(quantities, share, scale_of(plan, diagram, weighting))

  path = path_to(counted.items, plan.steps, quantities, plan.steps.size)
  numbering.a_basket_gives_its_path(counted, plan, diagram, weighting, quantities)
  paths.only_the_required_copies_matter(
    counted.items, problem.items, plan.steps, path, plan.steps.size,
  )
  a_share_is_its_paths_weight(outset(plan, diagram, weighting), weights_of(problem), plan, path)
  a_path_has_its_baskets_weight(problem, plan.steps, path, plan.steps.size)
  a_basket_has_some_weight(problem.items, quantities)
  prove scale_of(plan, diagram, weighting) > 0
}
