part of nearest

spec fn capped(amount: Int) -> Int { min(amount, past_int) }

spec fn Spending.has(self, amount: Int) -> Bool {
  @within_budget.get(amount) == true or (@least_over is some(least) and least == amount)
}

// It has this amount, or a lesser one that's also over the budget.
spec fn Spending.covers(self, amount: Int) -> Bool {
  @within_budget.get(amount) == true or (@least_over is some(least) and least <= amount)
}

// It covers each of the earlier amounts, with this cost added.
spec fn Spending.covers_all(self, earlier: Spending, cost: Int) -> Bool {
  (every amount, is_reached in earlier.within_budget {
    if is_reached { @covers(amount + cost) }
  }) and if earlier.least_over is some(amount) { @covers(amount + cost) } else { true }
}

spec fn Spending.leads_to(self, cost: Int, amount: Int) -> Bool {
  any before: i128 { @has(before) and capped(before + cost) == amount }
}

spec fn Spending.is_made_of(self, own: Spending, earlier: Spending, cost: Int) -> Bool {
  every amount: i128 {
    if @has(amount) { own.has(amount) or earlier.leads_to(cost, amount) }
  }
}

spec fn are_sized(level: [Spending], columns: Int) -> Bool {
  every spending in level { spending.within_budget.size == columns }
}

spec fn price(layer: Layer, is_added: Bool) -> Int {
  if is_added { layer.step.cost } else { 0 }
}

spec fn has_source(layer: Layer, level: [Spending], next: Int, amount: Int) -> Bool {
  any at, fork in layer.forks {
    at < level.size
      and ((fork.skip is some(to) and to == next and level[at].leads_to(0, amount))
        or (fork.add is some(to) and to == next and level[at].leads_to(layer.step.cost, amount)))
  }
}

// Each amount below the layer comes from one above it.
spec fn adds_nothing(layer: Layer, level: [Spending], below: [Spending]) -> Bool {
  every next, spending in below {
    every amount: i128 {
      if spending.has(amount) { has_source(layer, level, next, amount) }
    }
  }
}

spec fn is_passed_on(spending: Spending, cost: Int, below: [Spending], position: Size?) -> Bool {
  next = position else return true
  next < below.size and below[next].covers_all(spending, cost)
}

// The amounts at the layer's first `count` forks are covered below it.
spec fn loses_nothing(layer: Layer, level: [Spending], below: [Spending], count: Int) -> Bool {
  every at, fork in layer.forks {
    if at < count and at < level.size {
      is_passed_on(level[at], 0, below, fork.skip)
        and is_passed_on(level[at], layer.step.cost, below, fork.add)
    }
  }
}

// Where a path is after its first `depth` answers.
spec fn position_at(diagram: Diagram, path: [Bool], depth: Int) -> Size? {
  decreases depth

  layer = diagram.layers.get(depth - 1) else return diagram.start
  layer.next(position_at(diagram, path, depth - 1), path.get(depth - 1) == true)
}

// What it has spent by then, up to `past_int`.
spec fn amount_at(diagram: Diagram, path: [Bool], depth: Int) -> Int {
  claim 0 <= result <= past_int
  decreases depth

  layer = diagram.layers.get(depth - 1) else return 0
  capped(amount_at(diagram, path, depth - 1) + price(layer, path.get(depth - 1) == true))
}

spec fn passes(diagram: Diagram, path: [Bool], depth: Int, at: Int, amount: Int) -> Bool {
  path.size == diagram.layers.size
    and position_at(diagram, path, depth) is some(position)
    and position == at
    and amount_at(diagram, path, depth) == amount
}

spec fn can_spend(diagram: Diagram, depth: Int, at: Int, amount: Int) -> Bool {
  any path: List<Bool> { passes(diagram, path, depth, at, amount) }
}

spec fn is_covered(diagram: Diagram, path: [Bool], depth: Int, level: [Spending]) -> Bool {
  at = position_at(diagram, path, depth) else return true
  at < level.size and level[at].covers(amount_at(diagram, path, depth))
}

// Some path spends each of the level's amounts, and what each path spends is covered.
spec fn is_level_right(plan: Plan, diagram: Diagram, depth: Int, level: [Spending]) -> Bool {
  level.size == (diagram.layers.get(depth)?.forks.size else 1)
    and are_sized(level, max(plan.budget + 1, 0))
    and (every at, spending in level {
      every amount: i128 {
        if spending.has(amount) { can_spend(diagram, depth, at, amount) }
      }
    })
    and every path: List<Bool> { is_covered(diagram, path, depth, level) }
}

spec fn Spending.is_end_of(self, plan: Plan, diagram: Diagram) -> Bool {
  is_level_right(plan, diagram, diagram.layers.size, [self])
}

proof fn the_start_is_reached(diagram: Diagram) {
  claim if diagram.start is some(start) { can_spend(diagram, 0, start, 0) }

  start = diagram.start else return
  prove passes(diagram, diagram.layers.map(_ => false), 0, start, 0)
}

proof fn a_later_answer_changes_nothing(
  diagram: Diagram,
  path: [Bool],
  later: Int,
  answer: Bool,
  depth: Int,
) {
  require 0 <= depth <= later < path.size

  spec changed = path.with_item_at(later, answer)
  claim position_at(diagram, changed, depth) == position_at(diagram, path, depth)
  claim amount_at(diagram, changed, depth) == amount_at(diagram, path, depth)
}

proof fn a_path_goes_on(
  diagram: Diagram,
  depth: Int,
  at: Size,
  spending: Spending,
  is_added: Bool,
  amount: Int,
) {
  require 0 <= depth < diagram.layers.size
  require every before: i128 {
    if spending.has(before) { can_spend(diagram, depth, at, before) }
  }

  spec layer = diagram.layers[depth]
  claim if layer.next(at, is_added) is some(next)
      and spending.leads_to(price(layer, is_added), amount) {
    can_spend(diagram, depth + 1, next, amount)
  }

  next = layer.next(at, is_added) else return
  prove every path: List<Bool> {
    if path.size == diagram.layers.size
        and position_at(diagram, path, depth) == at
        and capped(amount_at(diagram, path, depth) + price(layer, is_added)) == amount {
      can_spend(diagram, depth + 1, next, amount)
    }
  } by {
    a_later_answer_changes_nothing(diagram, path, depth, is_added, depth)
  }
}

proof fn an_amount_with_a_source_is_spent(
  plan: Plan,
  diagram: Diagram,
  depth: Int,
  level: [Spending],
  next: Int,
  amount: Int,
) {
  require 0 <= depth < diagram.layers.size, is_level_right(plan, diagram, depth, level)

  spec layer = diagram.layers[depth]

  require has_source(layer, level, next, amount)

  claim can_spend(diagram, depth + 1, next, amount)

  prove every at, fork in layer.forks {
    if (fork.skip is some(to) and to == next and level[at].leads_to(0, amount))
        or (fork.add is some(to) and to == next and level[at].leads_to(layer.step.cost, amount)) {
      can_spend(diagram, depth + 1, next, amount)
    }
  } by {
    a_path_goes_on(diagram, depth, at, level[at], false, amount)
    a_path_goes_on(diagram, depth, at, level[at], true, amount)
  }
}

proof fn one_more_layer(
  plan: Plan,
  diagram: Diagram,
  depth: Int,
  level: [Spending],
  below: [Spending],
) {
  require 0 <= depth < diagram.layers.size, is_level_right(plan, diagram, depth, level)
  require below.size == (diagram.layers.get(depth + 1)?.forks.size else 1),
    are_sized(below, max(plan.budget + 1, 0))

  spec layer = diagram.layers[depth]

  require adds_nothing(layer, level, below), loses_nothing(layer, level, below, layer.forks.size)

  claim is_level_right(plan, diagram, depth + 1, below)

  prove every next, spending in below {
    every amount: i128 {
      if spending.has(amount) { can_spend(diagram, depth + 1, next, amount) }
    }
  } by {
    an_amount_with_a_source_is_spent(plan, diagram, depth, level, next, amount)
  }
}

proof fn the_rest_goes_on_from_there(
  problem: Problem,
  plan: Plan,
  diagram: Diagram,
  path: [Bool],
  depth: Int,
) {
  require diagram.is_for(problem, plan.steps), 0 <= depth <= plan.steps.size
  claim amount_at(diagram, path, depth) == capped(plan.spent(path, depth))
  claim diagram.allows_from(depth, position_at(diagram, path, depth), path)
    == diagram.allows_from(0, diagram.start, path)
  decreases depth

  if depth > 0 {
    the_rest_goes_on_from_there(problem, plan, diagram, path, depth - 1)
  }
}

spec fn exact_total(plan: Plan, amount: Int) -> Int { plan.base + plan.unit * amount }

// The amount stands for this total, and is over the budget just if that's over the range.
spec fn stands_for(problem: Problem, plan: Plan, amount: Int, cost: Int) -> Bool {
  (amount > plan.budget) == (cost > problem.max_total)
    and (cost == exact_total(plan, amount) or Int.max_value() < exact_total(plan, amount) <= cost)
}

spec fn has_selection(problem: Problem, plan: Plan, amount: Int) -> Bool {
  any quantities: List<Int> {
    problem.is_selection(quantities)
      and stands_for(problem, plan, amount, cost_of(problem.items, quantities))
  }
}

spec fn Spending.covers_total(self, problem: Problem, plan: Plan, cost: Int) -> Bool {
  if cost > problem.max_total {
    @least_over is some(least) and exact_total(plan, least) <= cost
  } else {
    any amount, is_reached in @within_budget { is_reached and exact_total(plan, amount) == cost }
  }
}

// Some selection costs each of its amounts, and what each selection costs is covered.
spec fn Spending.is_for(self, problem: Problem, plan: Plan) -> Bool {
  @within_budget.size == max(plan.budget + 1, 0)
    and (every amount: i128 {
      if @has(amount) { has_selection(problem, plan, amount) }
    })
    and every quantities: List<Int> {
      if problem.is_selection(quantities) {
        @covers_total(problem, plan, cost_of(problem.items, quantities))
      }
    }
}

proof fn a_whole_path_is_a_selection(problem: Problem, plan: Plan, diagram: Diagram, path: [Bool]) {
  require plan.is_for(problem), diagram.is_for(problem, plan.steps), path.size == plan.steps.size

  spec quantities = paths.held(problem.items, plan.steps, path, path.size)
  claim (position_at(diagram, path, path.size) is not none) == problem.is_selection(quantities)
  claim stands_for(
    problem,
    plan,
    amount_at(diagram, path, path.size),
    cost_of(problem.items, quantities),
  )

  the_rest_goes_on_from_there(problem, plan, diagram, path, path.size)
  cost_of_a_path(problem, plan, path, path.size)
  no_path_costs_more_than_all(plan, path, path.size)
}

proof fn an_amount_has_a_selection(problem: Problem, plan: Plan, diagram: Diagram, amount: Int) {
  require plan.is_for(problem), diagram.is_for(problem, plan.steps)
  require can_spend(diagram, diagram.layers.size, 0, amount)
  claim has_selection(problem, plan, amount)

  prove every path: List<Bool> {
    if passes(diagram, path, diagram.layers.size, 0, amount) {
      has_selection(problem, plan, amount)
    }
  } by {
    a_whole_path_is_a_selection(problem, plan, diagram, path)
  }
}

proof fn a_selection_is_covered(
  problem: Problem,
  plan: Plan,
  diagram: Diagram,
  end: Spending,
  quantities: [Int],
) {
  require plan.is_for(problem), diagram.is_for(problem, plan.steps), end.is_end_of(plan, diagram)
  require problem.is_selection(quantities)
  claim end.covers_total(problem, plan, cost_of(problem.items, quantities))

  nearest_selections_are_in_reach(problem, plan, quantities)
  fewer = plan.trimmed(problem.items, quantities)
  path = paths.path_to(problem.items, plan.steps, fewer, plan.steps.size)
  paths.a_basket_has_a_path(problem.items, plan.steps, fewer, path.size)
  prove paths.held(problem.items, plan.steps, path, path.size) == fewer
  a_whole_path_is_a_selection(problem, plan, diagram, path)
  prove is_covered(diagram, path, path.size, [end])
}

proof fn the_end_stands_for_the_selections(
  problem: Problem,
  plan: Plan,
  diagram: Diagram,
  end: Spending,
) {
  require plan.is_for(problem), diagram.is_for(problem, plan.steps), end.is_end_of(plan, diagram)
  claim end.is_for(problem, plan)

  prove every amount: i128 {
    if end.has(amount) { has_selection(problem, plan, amount) }
  } by {
    an_amount_has_a_selection(problem, plan, diagram, amount)
  }

  prove every quantities: List<Int> {
    if problem.is_selection(quantities) {
      end.covers_total(problem, plan, cost_of(problem.items, quantities))
    }
  } by {
    a_selection_is_covered(problem, plan, diagram, end, quantities)
  }
}

proof fn the_last_amount_within_is_nearest(
  problem: Problem,
  plan: Plan,
  end: Spending,
  last: Size?,
) {
  require end.is_for(problem, plan),
    last == end.within_budget.find_last_where(is_reached => is_reached)
  require problem.min_total <= problem.max_total
  require every quantities: List<Int> { not problem.allows(quantities) }
  claim if last is some(amount) {
    problem.has_nearest_below(exact_total(plan, amount))
  } else {
    problem.has_nearest_below(none)
  }
}

proof fn the_least_amount_over_is_nearest(problem: Problem, plan: Plan, end: Spending) {
  require end.is_for(problem, plan)
  claim if end.least_over is some(amount) {
    if exact_total(plan, amount) <= Int.max_value() {
      problem.has_nearest_above(exact_total(plan, amount))
    } else {
      problem.overflows_above()
    }
  } else {
    problem.has_nearest_above(none)
  }
}
