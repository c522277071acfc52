// Counts the paths that leave an item out, and shows that all the other tickets' baskets hold it.

import ../completions { Walk, outset, path_count, path_from, ways_from }
import ../diagram { Diagram }
import ../plan { Plan, Step }
import ../problem { Item }
import ../weighting { Weighting }
import ./numbering { quantities_on }
import ./paths { held, is_digit, to_come }

pub spec fn has_digits(diagram: Diagram, steps: [Step]) -> Bool {
  diagram.layers.size == steps.size and every depth, layer in diagram.layers {
    layer.step == steps[depth] and is_digit(steps, depth)
  }
}

pub spec fn decides(walk: Walk, item: Int) -> Bool {
  walk.diagram.layers.get(walk.depth) is some(layer) and layer.step.item == item
}

// The number of valid ways to finish that add no copy of the item.
pub spec fn ways_without(walk: Walk, item: Int) -> Int {
  decreases walk.diagram.layers.size - walk.depth

  if walk.position is none or walk.left < 0 { return 0 }
  if walk.is_over() { return ways_from(walk) }
  walk.multiplier(false) * ways_without(walk.after(false), item)
    + if decides(walk, item) {
      0
    } else {
      walk.multiplier(true) * ways_without(walk.after(true), item)
    }
}

pub proof fn a_finished_item_rules_nothing_out(steps: [Step], walk: Walk, item: Int) {
  require has_digits(walk.diagram, steps), to_come(steps, walk.depth, item) == 0
  claim ways_without(walk, item) == ways_from(walk)
  decreases walk.diagram.layers.size - walk.depth

  if walk.is_over() { return }
  a_finished_item_rules_nothing_out(steps, walk.after(false), item)
  a_finished_item_rules_nothing_out(steps, walk.after(true), item)
}

// Whether the way to finish that has this ticket adds a copy of the item.
spec fn adds(walk: Walk, ticket: Int, item: Int) -> Bool {
  decreases walk.diagram.layers.size - walk.depth

  if walk.is_over() { return false }
  is_added = walk.answer(ticket)
  (is_added and decides(walk, item)) or adds(walk.after(is_added), walk.rest(ticket), item)
}

// How many of the tickets below `end` add none.
spec fn tickets_without(walk: Walk, item: Int, end: Int) -> Int {
  decreases end

  if end <= 0 { return 0 }
  tickets_without(walk, item, end - 1) + if adds(walk, end - 1, item) { 0 } else { 1 }
}

// The same, where each ticket is repeated `multiplier` times.
spec fn repeats_without(walk: Walk, item: Int, multiplier: Int, end: Int) -> Int {
  decreases end

  if end <= 0 { return 0 }
  repeats_without(walk, item, multiplier, end - 1)
    + if adds(walk, (end - 1) / max(multiplier, 1), item) { 0 } else { 1 }
}

proof fn one_ticket_repeats(walk: Walk, item: Int, multiplier: Int, ticket: Int, times: Int) {
  require ticket >= 0, 0 <= times <= multiplier
  claim repeats_without(walk, item, multiplier, multiplier * ticket + times)
    == repeats_without(walk, item, multiplier, multiplier * ticket)
      + if adds(walk, ticket, item) { 0 } else { times }
  decreases times

  if times == 0 { return }
  one_ticket_repeats(walk, item, multiplier, ticket, times - 1)
}

proof fn every_ticket_repeats(walk: Walk, item: Int, multiplier: Int, end: Int) {
  require multiplier >= 0, end >= 0
  claim repeats_without(walk, item, multiplier, multiplier * end)
    == multiplier * tickets_without(walk, item, end)
  decreases end

  if end == 0 { return }
  every_ticket_repeats(walk, item, multiplier, end - 1)
  one_ticket_repeats(walk, item, multiplier, end - 1, multiplier)
}

proof fn the_tickets_split_at_a_fork(walk: Walk, item: Int, end: Int) {
  require not walk.is_over()

  spec skips = walk.start_of(true)
  claim tickets_without(walk, item, end)
    == repeats_without(walk.after(false), item, walk.multiplier(false), min(end, skips))
      + if decides(walk, item) {
        0
      } else {
        repeats_without(walk.after(true), item, walk.multiplier(true), end - skips)
      }

  decreases end

  if end > 0 { the_tickets_split_at_a_fork(walk, item, end - 1) }
}

proof fn each_way_without_has_a_ticket(walk: Walk, item: Int) {
  claim tickets_without(walk, item, ways_from(walk)) == ways_without(walk, item)
  decreases walk.diagram.layers.size - walk.depth

  if walk.is_over() or walk.position is none or walk.left < 0 { return }
  the_tickets_split_at_a_fork(walk, item, ways_from(walk))
  each_way_without_has_a_ticket(walk.after(false), item)
  each_way_without_has_a_ticket(walk.after(true), item)
  every_ticket_repeats(
    walk.after(false),
    item,
    walk.multiplier(false),
    ways_from(walk.after(false)),
  )
  every_ticket_repeats(walk.after(true), item, walk.multiplier(true), ways_from(walk.after(true)))
}

proof fn adding_raises_the_quantity(
  items: [Item],
  steps: [Step],
  walk: Walk,
  ticket: Int,
  path: [Bool],
  item: Int,
) {
  require has_digits(walk.diagram, steps), 0 <= item < items.size
  require 0 <= walk.depth <= min(steps.size, path.size),
    path[walk.depth..] == path_from(walk, ticket)

  spec added =
    held(items, steps, path, steps.size)[item] - held(items, steps, path, walk.depth)[item]
  claim added >= 0 and (added > 0) == adds(walk, ticket, item)

  decreases steps.size - walk.depth

  if walk.is_over() { return }
  adding_raises_the_quantity(
    items,
    steps,
    walk.after(walk.answer(ticket)),
    walk.rest(ticket),
    path,
    item,
  )
}

// The number of valid ways that hold the item.
pub spec fn ways_with(
  items: [Item],
  plan: Plan,
  diagram: Diagram,
  weighting: Weighting,
  item: Int,
) -> Int {
  is_required = items.get(item) is some(listed) and listed.required > 0
  path_count(plan, diagram, weighting)
    - if is_required { 0 } else { ways_without(outset(plan, diagram, weighting), item) }
}

// How many of the tickets below `end` have a basket that holds the item.
pub spec fn tickets_with(
  items: [Item],
  plan: Plan,
  diagram: Diagram,
  weighting: Weighting,
  item: Int,
  end: Int,
) -> Int {
  range_list(0, end)
    .count(ticket => (quantities_on(items, plan, diagram, weighting, ticket).get(item) else 0) > 0)
}

proof fn the_other_tickets_hold_it(
  items: [Item],
  plan: Plan,
  diagram: Diagram,
  weighting: Weighting,
  item: Int,
  end: Int,
) {
  require has_digits(diagram, plan.steps), 0 <= item < items.size, end >= 0

  spec walk = outset(plan, diagram, weighting)
  claim tickets_with(items, plan, diagram, weighting, item, end)
    == end - if items[item].required > 0 { 0 } else { tickets_without(walk, item, end) }

  decreases end

  if end == 0 { return }
  the_other_tickets_hold_it(items, plan, diagram, weighting, item, end - 1)
  adding_raises_the_quantity(items, plan.steps, walk, end - 1, path_from(walk, end - 1), item)
}

pub proof fn each_way_with_has_a_ticket(
  items: [Item],
  plan: Plan,
  diagram: Diagram,
  weighting: Weighting,
  item: Int,
) {
  require has_digits(diagram, plan.steps), 0 <= item < items.size
  claim tickets_with(items, plan, diagram, weighting, item, path_count(plan, diagram, weighting))
    == ways_with(items, plan, diagram, weighting, item)

  the_other_tickets_hold_it(
    items,
    plan,
    diagram,
    weighting,
    item,
    path_count(plan, diagram, weighting),
  )
  each_way_without_has_a_ticket(outset(plan, diagram, weighting), item)
}
