// How a path, which answers yes or no to each step, stands for a basket. Only proofs use this.

import ../plan { Step }
import ../problem { Item, cost_of, required_of }

// The quantities once the first `depth` steps have been answered.
pub spec fn held(items: [Item], steps: [Step], path: [Bool], depth: Int) -> List<Int> {
  claim result.size == items.size
  claim every index in 0..items.size { result[index] >= items[index].required }
  decreases depth

  if depth <= 0 { return items.map(item => Int(item.required)) }
  before = held(items, steps, path, depth - 1)
  step = steps.get(depth - 1) else return before
  if path.get(depth - 1) != true or step.item >= items.size { return before }
  before.with_item_at(step.item, before[step.item] + step.copies)
}

// The copies of one item that the steps from `depth` on could add.
pub spec fn to_come(steps: [Step], depth: Int, index: Int) -> Int {
  claim result >= 0
  decreases steps.size - depth

  step = steps.get(depth) else return 0
  to_come(steps, depth + 1, index) + if step.item == index { step.copies } else { 0 }
}

// A step is worth one more than all its item's later steps, and those come straight after it.
pub spec fn is_digit(steps: [Step], depth: Int) -> Bool {
  step = steps.get(depth) else return false
  step.copies == to_come(steps, depth + 1, step.item) + 1
    and (step.copies == 1 or (depth + 1 < steps.size and steps[depth + 1].item == step.item))
}

pub spec fn are_digits(items: [Item], steps: [Step]) -> Bool {
  every depth in 0..steps.size { steps[depth].item < items.size and is_digit(steps, depth) }
}

// The first `depth` answers that lead to these quantities.
pub spec fn path_to(items: [Item], steps: [Step], quantities: [Int], depth: Int) -> List<Bool> {
  claim result.size == max(depth, 0)
  decreases depth

  if depth <= 0 { return [] }
  before = path_to(items, steps, quantities, depth - 1)
  before + [is_needed(steps, depth - 1, held(items, steps, before, depth - 1), quantities)]
}

spec fn is_needed(steps: [Step], depth: Int, so_far: [Int], quantities: [Int]) -> Bool {
  step = steps.get(depth) else return false
  (so_far.get(step.item) else 0) + step.copies <= (quantities.get(step.item) else 0)
}

// Whether the steps from `depth` on have enough copies to get from one basket to the other.
pub spec fn can_reach(steps: [Step], depth: Int, so_far: [Int], quantities: [Int]) -> Bool {
  so_far.size == quantities.size and every index in 0..so_far.size {
    so_far[index] <= quantities[index] <= so_far[index] + to_come(steps, depth, index)
  }
}

proof fn later_answers_dont_matter(items: [Item], steps: [Step], a: [Bool], b: [Bool], depth: Int) {
  require depth <= a.size, depth <= b.size, every at in 0..depth { a[at] == b[at] }
  claim held(items, steps, a, depth) == held(items, steps, b, depth)
}

pub proof fn only_the_required_copies_matter(
  a: [Item],
  b: [Item],
  steps: [Step],
  path: [Bool],
  depth: Int,
) {
  require required_of(a) == required_of(b)
  claim held(a, steps, path, depth) == held(b, steps, path, depth)
  decreases depth

  if depth > 0 {
    only_the_required_copies_matter(a, b, steps, path, depth - 1)
  }
}

pub proof fn the_end_is_in_reach(items: [Item], steps: [Step], path: [Bool], depth: Int) {
  require 0 <= depth <= steps.size
  claim can_reach(
    steps,
    depth,
    held(items, steps, path, depth),
    held(items, steps, path, steps.size),
  )
  decreases steps.size - depth

  if depth < steps.size { the_end_is_in_reach(items, steps, path, depth + 1) }
}

// Following `path_to` keeps the quantities in reach, so it ends at them.
pub proof fn a_basket_has_a_path(items: [Item], steps: [Step], quantities: [Int], depth: Int) {
  require are_digits(items, steps), 0 <= depth <= steps.size
  require can_reach(steps, 0, held(items, steps, [], 0), quantities)
  claim can_reach(
    steps,
    depth,
    held(items, steps, path_to(items, steps, quantities, depth), depth),
    quantities,
  )
  decreases depth

  if depth == 0 { return }
  a_basket_has_a_path(items, steps, quantities, depth - 1)
  shorter = path_to(items, steps, quantities, depth - 1)
  later_answers_dont_matter(
    items,
    steps,
    shorter,
    path_to(items, steps, quantities, depth),
    depth - 1,
  )
}

pub proof fn a_basket_has_one_path(items: [Item], steps: [Step], path: [Bool], depth: Int) {
  require are_digits(items, steps), 0 <= depth <= steps.size, path.size == steps.size
  claim path_to(items, steps, held(items, steps, path, steps.size), depth) == path[..depth]
  decreases depth

  if depth == 0 { return }
  a_basket_has_one_path(items, steps, path, depth - 1)
  the_end_is_in_reach(items, steps, path, depth)
}

pub proof fn adding_to_the_cost(items: [Item], before: [Int], index: Int, copies: Int) {
  require 0 <= index < before.size
  claim cost_of(items, before.with_item_at(index, before[index] + copies))
    == cost_of(items, before) + if index < items.size { items[index].cost * copies } else { 0 }
}
