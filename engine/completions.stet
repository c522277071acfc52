// The table: how many ways there are to finish a basket from each fork, with each amount of the
// budget left. It numbers the valid baskets, with those that skip a step before those that take it.

import big { Nat }
import ./diagram { Diagram }
import ./meter { Meter }
import ./plan { Plan }
import ./problem { Refusal }
import ./row { Row }

// A row for each fork of each layer, and then one for the end.
pub type Completions { rows: List<List<Row>> }

pub fn Completions.new(plan: Plan, diagram: Diagram, edit meter: Meter) -> Completions
    fails Refusal {
  columns = plan.columns()
  var rows = List.filled(diagram.layers.size, List<Row>())
  rows.push([Row.ones(max(min(plan.leeway, plan.budget) + 1, 0))])
  for depth, layer in reverse diagram.layers {
    below = rows[depth + 1]
    nowhere = Row.zero()
    var level = List<Row>()
    for fork in layer.forks {
      skipped = if fork.skip is some(next) { below[next] } else { nowhere }
      added = if fork.add is some(next) { below[next] } else { nowhere }
      row = skipped.plus_shifted(added, layer.step.cost, columns)

      // Its first plane was counted with the fork.
      if row.plane_count() > 1 { meter.add_planes(row.plane_count() - 1) }
      level.push(row)
    }

    rows[depth] = level
  }

  Completions { rows }
}

// The number of valid paths through the whole diagram.
pub fn Completions.count(self, plan: Plan, diagram: Diagram) -> Nat {
  @ways(0, diagram.start, plan.budget)
}

// The answer to each step, for the path that has this number. It has to be less than `count`.
pub fn Completions.path_at(self, plan: Plan, diagram: Diagram, number: Nat) -> List<Bool> {
  var path = List<Bool>(), position = diagram.start, left = plan.budget, rest = copy number
  for depth, layer in diagram.layers {
    fork = layer.forks[position else panic("a path with completions has a next fork")]
    past_skips = rest.checked_sub(@ways(depth + 1, fork.skip, left))
    path.push(past_skips is not none)
    if take past_skips is some(smaller) {
      (position, left, rest) = (fork.add, Int(left - layer.step.cost), smaller)
    } else {
      position = fork.skip
    }
  }

  path
}

pub fn Completions.row(self, depth: Size, at: Size) -> read Row { @rows[depth][at] }

fn Completions.ways(self, depth: Size, position: Size?, left: Int) -> Nat {
  if position is some(at) { @rows[depth][at].cell(left) } else { Nat.zero() }
}
