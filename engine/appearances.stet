// Counts the valid baskets that hold each item, in one pass down the diagram.
//
// The baskets that leave an item out are the ways to arrive at its first step, times the ways to
// finish once all its steps have been skipped. In a weighted table, a basket counts once for each
// of its tickets.

part proofs/appearances

import big { Nat }
import ./completions { Completions, Walk, outset, path_count, ways_from }
import ./diagram { Branch, Diagram }
import ./plan { Plan, Step }
import ./problem { Item }
import ./proofs/omissions { decides, has_digits, ways_with, ways_without }
import ./proofs/paths { is_digit, to_come }
import ./row { Row }
import ./weighting { Weighting }

// An item that's required is in every basket, so it's left at 0.
pub fn count(items: [Item], plan: Plan, diagram: Diagram, completions: Completions) -> List<Nat> {
  proved require has_digits(diagram, plan.steps), completions.is_for(plan, diagram)
  claim result.size == items.size

  spec weighting = completions.weighting
  claim every index, baskets in result {
    baskets.value()
      == if items[index].required > 0 {
        0
      } else {
        ways_with(items, plan, diagram, weighting, index)
      }
  }

  all = completions.count(plan, diagram)
  var holding = List.filled(items.size, Nat.zero())

  // For each fork of a layer, the ways to arrive there with each amount spent.
  var arrivals = List.filled(diagram.width_at(0), Row.zero())
  if diagram.start is some(start) { arrivals[start] = Row.ones(1) }
  spec top = Level { plan, diagram, weighting, depth: 0 }
  prove every item: Size { are_arrivals(top, arrivals, item) } by {
    only_one_fork_counts(top, arrivals, diagram.start, item, arrivals.size)
  }

  for depth, layer in diagram.layers {
    invariant arrivals.size == diagram.width_at(depth) and holding.size == items.size
    invariant every later: Size {
      if is_waiting(plan.steps, depth, later) {
        are_arrivals(Level { plan, diagram, weighting, depth }, arrivals, later)
      }
    }

    invariant every index, baskets in holding {
      baskets.value()
        == if items[index].required > 0 or is_waiting(plan.steps, depth, index) {
          0
        } else {
          ways_with(items, plan, diagram, weighting, index)
        }
    }

    item = layer.step.item
    is_first_step = depth == 0 or diagram.layers[depth - 1].step.item != item
    proof an_item_waits_for_its_first_step(diagram, plan.steps, depth)
    if is_first_step and items[item].required == 0 {
      without = count_without(plan, diagram, completions, depth, arrivals)
      holding[item] = all.checked_sub(without) else panic("some baskets outnumber all of them")
    }

    arrivals = next_arrivals(plan, diagram, completions.weighting, depth, arrivals)
  }

  prove every index in 0..items.size {
    if is_waiting(plan.steps, plan.steps.size, index) {
      ways_without(outset(plan, diagram, weighting), index) == path_count(plan, diagram, weighting)
    }
  } by {
    a_waiting_item_is_all_to_come(plan.steps, plan.steps.size, index)
    omissions.a_finished_item_rules_nothing_out(plan.steps, outset(plan, diagram, weighting), index)
  }

  holding
}

// The most planes that `count` holds at once. It keeps two layers, and a sum takes one more row and
// a plane of carries. The ways to arrive at a fork at most double with each step.
pub fn working_planes(diagram: Diagram) -> Size {
  var most: Size = 0
  for depth, layer in diagram.layers {
    rows = layer.forks.size + diagram.width_at(depth + 1) + 1
    most = max(most, rows * ((depth + 1) / 64 + 1) + 1)
  }

  most
}

// The same for a weighted table, in rows that are as deep as its total. No cell is more than that,
// since those that no basket passes through are dropped. Beside two layers, there's a scaled row, a
// sum, and room for the carries and for multiplying. Building the table works in the same room.
pub fn weighted_working_rows(diagram: Diagram) -> Size {
  var most: Size = 0
  for depth, layer in diagram.layers {
    most = max(most, layer.forks.size + diagram.width_at(depth + 1) + 3)
  }

  most
}

// The number of baskets that skip every step of the item that starts at this depth.
fn count_without(
  plan: Plan,
  diagram: Diagram,
  completions: Completions,
  depth: Size,
  arrivals: [Row],
) -> Nat {
  spec level = Level { plan, diagram, weighting: completions.weighting, depth }
  proved require has_digits(diagram, plan.steps), completions.is_for(plan, diagram)
  proved require depth < plan.steps.size
  claim result.value() == through_level(level, arrivals, plan.steps[depth].item, arrivals.size)

  item = diagram.layers[depth].step.item
  weighting = completions.weighting
  var total = Nat.zero()
  for start, ways_in in arrivals {
    spec first = walk_at(level, start)
    var position: Size? = start, end = depth

    // The ways to arrive at `position`, once multipliers have changed them.
    var scaled: Row? = none
    while position is some(at)
        and diagram.layers.get(end) is some(layer)
        and layer.step.item == item {
      spec walk = Walk { ..first, depth: end, position }

      invariant through_fork(scaled else ways_in, walk, item, level.end())
        == through_fork(ways_in, first, item, level.end())

      spec before = scaled else ways_in
      skip = diagram.branch(end, at, false)
      if not weighting.is_even() {
        scaled = weighting.scaled(scaled else ways_in, skip, :spent_before, plan)
      }

      proof skipping_a_step_loses_no_path(before, scaled else ways_in, walk, item, level.end())
      position = skip.to
      end += 1
    }

    spec last = Walk { ..first, depth: end, position }
    if position is some(at) {
      ways_out = completions.row(end, at)
      proof the_table_counts_the_rest(
        plan.steps,
        scaled else ways_in,
        ways_out,
        last,
        item,
        plan.budget + 1,
      )
      total = total.add((scaled else ways_in).convolve_at(ways_out, plan.budget))
    }
  }

  total
}

fn next_arrivals(
  plan: Plan,
  diagram: Diagram,
  weighting: Weighting,
  depth: Size,
  arrivals: [Row],
) -> List<Row> {
  spec level = Level { plan, diagram, weighting, depth }
  proved require depth < diagram.layers.size, arrivals.size == diagram.width_at(depth)
  claim result.size == diagram.width_at(depth + 1)
  claim are_passed_on(level, arrivals, result, arrivals.size)

  var below = List.filled(diagram.width_at(depth + 1), Row.zero())
  prove every item: Size { through_level(level.next(), below, item, below.size) == 0 } by {
    only_one_fork_counts(level.next(), below, none, item, below.size)
  }

  for at, ways in arrivals {
    // Each path through a fork that's done has been counted once in the layer below.
    invariant are_passed_on(level, arrivals, below, at)

    spec walk = walk_at(level, at)
    spec before = below
    send(edit below, diagram.branch(depth, at, false), ways, weighting, plan, proof_only(walk))
    spec between = below
    send(edit below, diagram.branch(depth, at, true), ways, weighting, plan, proof_only(walk))
    proof one_more_fork(level, arrivals, at, before, between, below)
  }

  below
}

// Adds the ways that an answer brings to the position that it leads to.
fn send(
  edit below: List<Row>,
  branch: Branch,
  ways: Row,
  weighting: Weighting,
  plan: Plan,
  walk: ProofOnly<Walk>,
) {
  proved require walk.weighting == weighting, walk.left == plan.budget, walk.has_branch(branch)
  claim is_sent(old below, below, ways, walk, branch.is_added)

  next = branch.to else return
  below[next] = if weighting.is_even() {
    below[next].plus_shifted(ways, branch.cost, plan.columns())
  } else {
    scaled = weighting.scaled(ways, branch, :spent_before, plan)
    below[next].plus_shifted(scaled, branch.cost, plan.columns())
  }
}
