part of appearances

// The forks that come after this many steps.
spec data Level { plan: Plan, diagram: Diagram, weighting: Weighting, depth: Int }

spec fn Level.next(self) -> Level { Level { ..self, depth: @depth + 1 } }

// The least amount that's over the budget.
spec fn Level.end(self) -> Int { @plan.budget + 1 }

spec fn walk_at(level: Level, position: Size?) -> Walk {
  Walk { ..outset(level.plan, level.diagram, level.weighting), depth: level.depth, position }
}

spec fn spending(walk: Walk, amount: Int) -> Walk { Walk { ..walk, left: walk.left - amount } }

// The valid paths through a fork that add no more of the item, and have spent less than `end` on
// the way there. `ways_in` has the ways to arrive.
spec fn through_fork(ways_in: Row, walk: Walk, item: Int, end: Int) -> Int {
  claim if walk.position is none { result == 0 }
  decreases end

  if end <= 0 { return 0 }
  through_fork(ways_in, walk, item, end - 1)
    + ways_in.value(end - 1) * ways_without(spending(walk, end - 1), item)
}

// The same for the paths that give one answer there.
spec fn through_branch(ways_in: Row, walk: Walk, is_added: Bool, item: Int, end: Int) -> Int {
  require not walk.is_over()
  claim if walk.after(is_added).position is none { result == 0 }
  decreases end

  if end <= 0 { return 0 }
  through_branch(ways_in, walk, is_added, item, end - 1)
    + sent(ways_in, walk, is_added, end - 1) * ways_without(
      spending(walk.after(is_added), end - 1),
      item,
    )
}

// The ways that an answer passes on, of those that have spent this much before it.
spec fn sent(ways_in: Row, walk: Walk, is_added: Bool, spent: Int) -> Int {
  require not walk.is_over()

  ways_in.value(spent) * spending(walk, spent).multiplier(is_added)
}

spec fn price(walk: Walk, is_added: Bool) -> Int {
  require not walk.is_over()
  claim result >= 0

  walk.left - walk.after(is_added).left
}

// The same for the first `count` forks of a layer, whatever they've spent.
spec fn through_level(level: Level, rows: [Row], item: Int, count: Int) -> Int {
  decreases count

  at = Size.of(count - 1) else return 0
  ways_in = rows.get(at) else return 0
  through_level(level, rows, item, at)
    + through_fork(ways_in, walk_at(level, at), item, level.end())
}

// The rows account for every valid path that leaves the item out.
spec fn are_arrivals(level: Level, rows: [Row], item: Int) -> Bool {
  through_level(level, rows, item, rows.size)
    == ways_without(outset(level.plan, level.diagram, level.weighting), item)
}

// `below` accounts for the paths through the first `count` forks above, for each other item.
spec fn are_passed_on(level: Level, above: [Row], below: [Row], count: Int) -> Bool {
  every item: Size {
    level.diagram.layers.get(level.depth)?.step.item == item
      or through_level(level.next(), below, item, below.size)
        == through_level(level, above, item, count)
  }
}

// None of the item's steps is before this depth.
spec fn is_waiting(steps: [Step], depth: Int, item: Int) -> Bool {
  decreases depth

  step = steps.get(depth - 1) else return true
  step.item != item and is_waiting(steps, depth - 1, item)
}

spec fn is_sum(sum: Row, own: Row, ways: Row, walk: Walk, is_added: Bool, columns: Int) -> Bool {
  not walk.is_over() and every column in 0..columns {
    cost = price(walk, is_added)
    sum.value(column)
      == own.value(column)
        + if column >= cost { sent(ways, walk, is_added, column - cost) } else { 0 }
  }
}

spec fn is_sent(before: [Row], after: [Row], ways: Row, walk: Walk, is_added: Bool) -> Bool {
  if walk.is_over() { return false }
  next = walk.after(is_added).position else return after == before
  next < before.size
    and after.size == before.size
    and after == before.with_item_at(next, after[next])
    and is_sum(after[next], before[next], ways, walk, is_added, walk.left + 1)
}

proof fn an_items_steps_are_together(diagram: Diagram, steps: [Step], depth: Int, item: Int) {
  require has_digits(diagram, steps), 0 <= depth <= steps.size
  require to_come(steps, depth, item) > 0, depth == 0 or steps[depth - 1].item != item
  claim is_waiting(steps, depth, item)
  decreases depth

  if depth == 0 { return }
  an_items_steps_are_together(diagram, steps, depth - 1, item)
}

proof fn an_item_waits_for_its_first_step(diagram: Diagram, steps: [Step], depth: Int) {
  require has_digits(diagram, steps), 0 <= depth < steps.size

  spec item = steps[depth].item
  claim is_waiting(steps, depth, item) == (depth == 0 or steps[depth - 1].item != item)

  if depth == 0 or steps[depth - 1].item != item {
    an_items_steps_are_together(diagram, steps, depth, item)
  }
}

proof fn a_waiting_item_is_all_to_come(steps: [Step], depth: Int, item: Int) {
  require 0 <= depth <= steps.size, is_waiting(steps, depth, item)
  claim to_come(steps, depth, item) == to_come(steps, 0, item)
}

proof fn only_the_first_column_counts(ways_in: Row, walk: Walk, item: Int, end: Int) {
  require every column in 1..end { ways_in.value(column) == 0 }
  claim through_fork(ways_in, walk, item, end)
    == if end > 0 { ways_in.value(0) * ways_without(walk, item) } else { 0 }
}

// There's one way to be at this position, with nothing spent, and no other way to be anywhere.
spec fn is_only_at(rows: [Row], position: Size?) -> Bool {
  every at, row in rows {
    every column: Int {
      row.value(column) == if column == 0 and position is some(only) and only == at { 1 } else { 0 }
    }
  }
}

proof fn only_one_fork_counts(level: Level, rows: [Row], position: Size?, item: Int, count: Size) {
  require is_only_at(rows, position), count <= rows.size
  claim through_level(level, rows, item, count)
    == if position is some(at) and at < count { ways_without(walk_at(level, at), item) } else { 0 }
  decreases count

  if count == 0 { return }
  only_one_fork_counts(level, rows, position, item, count - 1)
  only_the_first_column_counts(rows[count - 1], walk_at(level, count - 1), item, level.end())
}

proof fn no_path_spends_more_than_is_left(
  ways_in: Row,
  walk: Walk,
  is_added: Bool,
  item: Int,
  end: Int,
) {
  require not walk.is_over()

  spec left = walk.after(is_added).left

  require end > left

  claim through_branch(ways_in, walk, is_added, item, end)
    == through_branch(ways_in, walk, is_added, item, left + 1)

  decreases end - left

  if end > left + 1 {
    no_path_spends_more_than_is_left(ways_in, walk, is_added, item, end - 1)
  }
}

proof fn a_sum_has_the_paths_of_both(
  sum: Row,
  own: Row,
  ways: Row,
  walk: Walk,
  is_added: Bool,
  item: Int,
  end: Int,
) {
  require is_sum(sum, own, ways, walk, is_added, end)

  spec next = Walk { ..walk.after(is_added), left: walk.left }
  claim through_fork(sum, next, item, end)
    == through_fork(own, next, item, end)
      + through_branch(ways, walk, is_added, item, end - price(walk, is_added))

  decreases end

  if end <= 0 { return }
  a_sum_has_the_paths_of_both(sum, own, ways, walk, is_added, item, end - 1)
}

proof fn each_path_takes_one_answer(ways_in: Row, walk: Walk, item: Int, end: Int) {
  require not walk.is_over()
  claim through_fork(ways_in, walk, item, end)
    == through_branch(ways_in, walk, false, item, end)
      + if decides(walk, item) { 0 } else { through_branch(ways_in, walk, true, item, end) }
  decreases end

  if end <= 0 { return }
  each_path_takes_one_answer(ways_in, walk, item, end - 1)
  here = spending(walk, end - 1)
  prove ways_without(here, item)
    == here.multiplier(false) * ways_without(spending(walk.after(false), end - 1), item)
      + if decides(walk, item) {
        0
      } else {
        here.multiplier(true) * ways_without(spending(walk.after(true), end - 1), item)
      }
}

proof fn replacing_a_row(level: Level, rows: [Row], at: Size, row: Row, item: Int, count: Size) {
  require at < rows.size, count <= rows.size

  spec walk = walk_at(level, at)
  spec gain =
    through_fork(row, walk, item, level.end()) - through_fork(rows[at], walk, item, level.end())
  claim through_level(level, rows.with_item_at(at, row), item, count)
    == through_level(level, rows, item, count) + if at < count { gain } else { 0 }

  decreases count

  if count > 0 { replacing_a_row(level, rows, at, row, item, count - 1) }
}

proof fn sending_adds_the_paths(
  level: Level,
  before: [Row],
  after: [Row],
  ways: Row,
  at: Size,
  is_added: Bool,
  item: Int,
) {
  spec walk = walk_at(level, at)

  require is_sent(before, after, ways, walk, is_added), before.size <= Size.max_items()

  claim through_level(level.next(), after, item, after.size)
    == through_level(level.next(), before, item, before.size)
      + through_branch(ways, walk, is_added, item, level.end())

  next = walk.after(is_added).position else return
  replacing_a_row(level.next(), before, next, after[next], item, before.size)
  a_sum_has_the_paths_of_both(after[next], before[next], ways, walk, is_added, item, level.end())
  no_path_spends_more_than_is_left(ways, walk, is_added, item, level.end())
}

proof fn one_more_fork(
  level: Level,
  above: [Row],
  at: Size,
  before: [Row],
  between: [Row],
  after: [Row],
) {
  spec walk = walk_at(level, at)

  require at < above.size, before.size <= Size.max_items()
  require is_sent(before, between, above[at], walk, false)
  require is_sent(between, after, above[at], walk, true)
  require are_passed_on(level, above, before, at)

  claim are_passed_on(level, above, after, at + 1)

  prove every item: Size {
    if not decides(walk, item) {
      through_level(level.next(), after, item, after.size)
        == through_level(level, above, item, at + 1)
    }
  } by {
    sending_adds_the_paths(level, before, between, above[at], at, false, item)
    sending_adds_the_paths(level, between, after, above[at], at, true, item)
    each_path_takes_one_answer(above[at], walk, item, level.end())
  }
}

proof fn skipping_a_step_loses_no_path(
  ways_in: Row,
  ways_on: Row,
  walk: Walk,
  item: Int,
  end: Int,
) {
  require decides(walk, item)
  require every spent in 0..end { ways_on.value(spent) == sent(ways_in, walk, false, spent) }
  claim through_fork(ways_in, walk, item, end)
    == through_fork(ways_on, walk.after(false), item, end)
  decreases end

  if end <= 0 { return }
  skipping_a_step_loses_no_path(ways_in, ways_on, walk, item, end - 1)
  each_path_takes_one_answer(ways_in, walk, item, end)
}

proof fn the_table_counts_the_rest(
  steps: [Step],
  ways_in: Row,
  ways_out: Row,
  walk: Walk,
  item: Int,
  end: Int,
) {
  require has_digits(walk.diagram, steps),
    to_come(steps, walk.depth, item) == 0,
    end <= walk.left + 1
  require every left in 0..=walk.left { ways_out.value(left) == ways_from(Walk { ..walk, left }) }
  claim through_fork(ways_in, walk, item, end) == ways_in.products(ways_out, walk.left, end)
  decreases end

  if end <= 0 { return }
  the_table_counts_the_rest(steps, ways_in, ways_out, walk, item, end - 1)
  omissions.a_finished_item_rules_nothing_out(steps, spending(walk, end - 1), item)
}
