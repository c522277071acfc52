// Counts the valid baskets that hold each item, in one pass down the diagram.
//
// The baskets that leave an item out are the ways to arrive at its first step, times the ways to
// finish once all its steps have been skipped.

import big { Nat }
import ./completions { Completions }
import ./diagram { Diagram }
import ./plan { Plan }
import ./problem { Item }
import ./row { Row }

pub fn count(items: [Item], plan: Plan, diagram: Diagram, completions: Completions) -> List<Nat> {
  all = completions.count(plan, diagram)
  var holding = items.map(item => if item.required > 0 { all } else { Nat.zero() })

  // For each fork of a layer, the ways to arrive there with each amount spent.
  var arrivals = List.filled(diagram.width_at(0), Row.zero())
  if diagram.start is some(start) { arrivals[start] = Row.ones(1) }
  for depth, layer in diagram.layers {
    item = layer.step.item
    is_first_step = depth == 0 or diagram.layers[depth - 1].step.item != item
    if is_first_step and items[item].required == 0 {
      without = count_without(plan, diagram, completions, depth, arrivals)
      holding[item] = all.checked_sub(without) else panic("some baskets outnumber all of them")
    }

    arrivals = next_arrivals(plan, diagram, depth, arrivals)
  }

  holding
}

// The most planes that `count` holds at once. It keeps two layers, and a sum takes one more row and
// a plane of carries. The ways to arrive at a fork at most double with each step.
pub fn working_planes(diagram: Diagram) -> Size {
  var most: Size = 0
  for depth, layer in diagram.layers {
    rows = layer.forks.size + diagram.width_at(depth + 1) + 1
    most = max(most, rows * ((depth + 1) / 64 + 1) + 1)
  }

  most
}

// The number of baskets that skip every step of the item that starts at this depth.
fn count_without(
  plan: Plan,
  diagram: Diagram,
  completions: Completions,
  depth: Size,
  arrivals: [Row],
) -> Nat {
  item = diagram.layers[depth].step.item
  var total = Nat.zero()
  for start, ways_in in arrivals {
    var position: Size? = start, end = depth
    while position is some(at)
        and diagram.layers.get(end) is some(layer)
        and layer.step.item == item {
      position = layer.forks[at].skip
      end += 1
    }

    if position is some(at) {
      total = total.add(ways_in.convolve_at(completions.row(end, at), plan.budget))
    }
  }

  total
}

fn next_arrivals(plan: Plan, diagram: Diagram, depth: Size, arrivals: [Row]) -> List<Row> {
  layer = diagram.layers[depth]
  var below = List.filled(diagram.width_at(depth + 1), Row.zero())
  for at, fork in layer.forks {
    if fork.skip is some(next) {
      below[next] = below[next].plus_shifted(arrivals[at], 0, plan.columns())
    }

    if fork.add is some(next) {
      below[next] = below[next].plus_shifted(arrivals[at], layer.step.cost, plan.columns())
    }
  }

  below
}
