part of plan

spec fn divides(factor: Int, n: Int) -> Bool { n == 0 or (factor > 0 and n % factor == 0) }

spec fn is_unit_of(item: Item, unit: Int) -> Bool { item.spare() <= 0 or divides(unit, item.cost) }

spec fn are_binary(digits: [Whole]) -> Bool {
  every at in 0..digits.size { digits[at] == digits[at + 1..].sum() + 1 }
}

spec fn is_priced(items: [Item], unit: Int, step: Step) -> Bool {
  step.item < items.size and step.cost * unit == items[step.item].cost * step.copies
}

// No valid basket adds more than this many copies of the item, and no nearest total needs more.
spec fn is_enough(problem: Problem, item: Item, copies: Int) -> Bool {
  copies >= item.spare()
    or (any category in item.categories { room.leaves_none(problem, category, copies) })
    or (item.cost > 0
      and copies > problem.max_total / item.cost
      and fills_quotas(problem, item, copies))
}

spec fn fills_quotas(problem: Problem, item: Item, copies: Int) -> Bool {
  every quota in problem.quotas {
    if item.categories.has(quota.category) { copies >= quota.at_least }
  }
}

spec fn are_needs_of(quotas: [Quota], needs: Map<Text, Int>) -> Bool {
  every quota in quotas { quota.at_least <= (needs.get(quota.category) else 0) }
}

// The steps are those of the items at these indexes.
spec fn are_steps_of(problem: Problem, unit: Int, indexes: [Size], steps: [Step]) -> Bool {
  are_digits(problem.items, steps)
    and (every step in steps {
      indexes.has(step.item) and is_priced(problem.items, unit, step)
    })
    and every index in indexes {
      index < problem.items.size
        and is_enough(problem, problem.items[index], to_come(steps, 0, index))
    }
}

proof fn to_come_of_joined(a: [Step], b: [Step], depth: Int, index: Int) {
  require 0 <= depth <= a.size + b.size
  claim to_come(a + b, depth, index)
    == to_come(a, depth, index) + to_come(b, max(depth - a.size, 0), index)
  decreases a.size + b.size - depth

  if depth < a.size + b.size { to_come_of_joined(a, b, depth + 1, index) }
}

proof fn nothing_to_come(steps: [Step], depth: Int, index: Int) {
  require every step in steps { step.item != index }
  claim to_come(steps, depth, index) == 0
}

proof fn one_more_item(
  problem: Problem,
  unit: Int,
  done: [Size],
  a: [Step],
  index: Size,
  b: [Step],
) {
  require are_steps_of(problem, unit, done, a), are_steps_of(problem, unit, [index], b)
  require not done.has(index)
  claim are_steps_of(problem, unit, done + [index], a + b)

  prove every depth in 0..a.size { is_digit(a + b, depth) } by {
    to_come_of_joined(a, b, depth + 1, a[depth].item)
    nothing_to_come(b, 0, a[depth].item)
  }
}

pub proof fn cost_of_a_path(problem: Problem, plan: Plan, path: [Bool], depth: Int) {
  require plan.is_for(problem), 0 <= depth <= plan.steps.size
  claim cost_of(problem.items, held(problem.items, plan.steps, path, depth))
    == plan.base + plan.unit * plan.spent(path, depth)
  decreases depth

  if depth == 0 { return }
  cost_of_a_path(problem, plan, path, depth - 1)
  step = plan.steps[depth - 1]
  paths.adding_to_the_cost(
    problem.items,
    held(problem.items, plan.steps, path, depth - 1),
    step.item,
    step.copies,
  )
}

pub proof fn no_path_costs_more_than_all(plan: Plan, path: [Bool], depth: Int) {
  require 0 <= depth <= plan.steps.size
  claim 0 <= plan.spent(path, depth) <= plan.steps[..depth].sum(step => step.cost)
}

// A path's total is in the problem's range exactly when what it spends is in the plan's.
pub proof fn the_budget_is_the_range(problem: Problem, plan: Plan, path: [Bool]) {
  require plan.is_for(problem)

  spec total = cost_of(problem.items, held(problem.items, plan.steps, path, plan.steps.size))
  claim (problem.min_total <= total <= problem.max_total)
    == (0 <= plan.budget - plan.spent(path, plan.steps.size) <= plan.leeway)

  cost_of_a_path(problem, plan, path, plan.steps.size)
  no_path_costs_more_than_all(plan, path, plan.steps.size)
}

proof fn one_item_costs_no_more_than_all(items: [Item], quantities: [Int]) {
  require quantities.size >= items.size, every index in 0..items.size { quantities[index] >= 0 }
  claim cost_of(items, quantities) >= 0
  claim every index in 0..items.size {
    items[index].cost * quantities[index] <= cost_of(items, quantities)
  }
}

// A selection has more of an item than the steps can add only if that alone passes max_total.
proof fn only_the_total_leaves_copies_out(problem: Problem, plan: Plan, quantities: [Int]) {
  require plan.is_for(problem), problem.is_selection(quantities)
  claim every index, item in problem.items {
    copies = to_come(plan.steps, 0, index)
    quantities[index] <= item.required + copies
      or (item.cost > 0
        and copies > problem.max_total / item.cost
        and fills_quotas(problem, item, copies))
  }
}

// The steps that were left out of a large stock lose no valid basket.
pub proof fn valid_baskets_are_in_reach(problem: Problem, plan: Plan, quantities: [Int]) {
  require plan.is_for(problem), problem.allows(quantities)
  claim paths.can_reach(plan.steps, 0, held(problem.items, plan.steps, [], 0), quantities)

  only_the_total_leaves_copies_out(problem, plan, quantities)
  one_item_costs_no_more_than_all(problem.items, quantities)
}

// The same quantities, without the copies that the steps were too few for.
pub spec fn Plan.trimmed(self, items: [Item], quantities: [Int]) -> List<Int> {
  range_list(0, items.size).map(
    index => min(
      quantities.get(index) else 0,
      (items.get(index)?.required else 0) + to_come(@steps, 0, index),
    )
  )
}

proof fn trimming_keeps_a_quota(quota: Quota, items: [Item], fewer: [Int], more: [Int]) {
  require fewer.size == more.size, items.size <= more.size
  require every index, item in items {
    0 <= fewer[index] <= more[index]
      and if item.categories.has(quota.category) {
        fewer[index] >= min(more[index], quota.at_least)
      }
  }

  spec copies = copies_in(quota.category, items, more)
  claim 0 <= min(copies, quota.at_least) <= copies_in(quota.category, items, fewer) <= copies

  decreases items.size

  if items.size > 0 {
    trimming_keeps_a_quota(quota, items[..items.size - 1], fewer, more)
  }
}

// Nor do they lose a nearest total: a selection that they miss is past another that's over the
// range.
pub proof fn nearest_selections_are_in_reach(problem: Problem, plan: Plan, quantities: [Int]) {
  require plan.is_for(problem), problem.is_selection(quantities)

  spec items = problem.items
  spec fewer = plan.trimmed(items, quantities)
  claim problem.is_selection(fewer)
  claim paths.can_reach(plan.steps, 0, held(items, plan.steps, [], 0), fewer)
  claim fewer == quantities
    or problem.max_total < cost_of(items, fewer) <= cost_of(items, quantities)

  prove every index, item in items {
    fewer[index] <= quantities[index]
      and (fewer[index] == quantities[index]
        or (item.cost * fewer[index] > problem.max_total
          and fills_quotas(problem, item, fewer[index])))
  }

  prove every quota in problem.quotas { quota.allows(copies_in(quota.category, items, fewer)) } by {
    trimming_keeps_a_quota(quota, items, fewer, quantities)
  }

  one_item_costs_no_more_than_all(items, fewer)
}
