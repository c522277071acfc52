part of weighting

pub spec fn Weighting.exponent(self, depth: Int, position: Size?, left: Int) -> Int {
  at = position else return dead
  @exponents.get(depth)?.get(at)?.get(left) else dead
}

// The multiplier of an answer that leads from a cell with one exponent to a cell with another.
pub spec fn Weighting.multiplier(self, depth: Int, is_added: Bool, before: Int, after: Int) -> Int {
  claim result >= 0

  if @is_even() { return 1 }
  if before <= dead or after <= dead { return 0 }
  factor = @factors.of_answer(depth, is_added)
  big.power(factor.base, factor.copies)
    * big.power(@factors.denominator, before - after - factor.divisions)
}

spec fn Weighting.multiplier_at(self, branch: Branch, left: Int) -> Int {
  before = @exponent(branch.depth, branch.from, left)
  after = @exponent(branch.depth + 1, branch.to, left - branch.cost)
  @multiplier(branch.depth, branch.is_added, before, after)
}

pub spec fn is_reached(exponent: Int) -> Bool { exponent > unreached }

// An answer leads from a cell that's reached to another.
spec fn is_marked(row: [Int], below: [Int], cost: Int) -> Bool {
  every left in cost..row.size {
    if is_reached(row.get(left) else unreached) { is_reached(below.get(left - cost) else reached) }
  }
}

// That's so for both answers at the first `count` forks.
spec fn is_level_marked(level: [List<Int>], below: [List<Int>], layer: Layer, count: Int) -> Bool {
  every at, fork in layer.forks {
    if at < count {
      at < level.size
        and (if fork.skip is some(next) {
          next < below.size and is_marked(level[at], below[next], 0)
        })
        and if fork.add is some(next) {
          next < below.size and is_marked(level[at], below[next], layer.step.cost)
        }
    }
  }
}

spec fn has_start_reached(exponents: [List<List<Int>>], plan: Plan, diagram: Diagram) -> Bool {
  start = diagram.start else return true
  is_reached(exponents.get(0)?.get(start)?.get(plan.budget) else reached)
}

// Every cell that a path gets to in its first `depth` steps is marked as reached.
spec fn are_marks(marks: [List<List<Int>>], plan: Plan, diagram: Diagram, depth: Int) -> Bool {
  0 <= depth <= diagram.layers.size
    and marks.size == depth + 1
    and has_start_reached(marks, plan, diagram)
    and (every done, level in marks {
      level.size == (diagram.layers.get(done)?.forks.size else 1)
        and every row in level { row.size == max(plan.budget + 1, 0) }
    })
    and every done in 0..depth {
      layer = diagram.layers[done]
      is_level_marked(marks[done], marks[done + 1], layer, layer.forks.size)
    }
}

// The level has the same shape as its marks, and the cells that they reach are still reached.
spec fn keeps_marks(level: [List<Int>], marks: [List<Int>]) -> Bool {
  level.size == marks.size and every at, row in marks {
    level[at].size == row.size and every left, marked in row {
      if is_reached(marked) { is_reached(level[at][left]) }
    }
  }
}

// An answer is marked, and if it leads to a live cell, the exponent before it has room for its
// divisions.
spec fn is_raised(row: [Int], below: [Int], cost: Int, divisions: Int) -> Bool {
  is_marked(row, below, cost) and every left in cost..row.size {
    (before, after) = (row.get(left) else unreached, below.get(left - cost) else dead)
    if is_reached(before) and after > dead { before >= after + divisions }
  }
}

spec fn is_fork_raised(
  row: [Int],
  below: [List<Int>],
  fork: Fork,
  cost: Int,
  divisions: Int,
) -> Bool {
  (if fork.skip is some(next) { next < below.size and is_raised(row, below[next], 0, 0) })
    and if fork.add is some(next) {
      next < below.size and is_raised(row, below[next], cost, divisions)
    }
}

spec fn is_level_raised(
  level: [List<Int>],
  below: [List<Int>],
  layer: Layer,
  divisions: Int,
  columns: Int,
) -> Bool {
  level.size <= layer.forks.size and every at, row in level {
    row.size == columns and is_fork_raised(row, below, layer.forks[at], layer.step.cost, divisions)
  }
}

spec fn Weighting.has_exponents_for(self, plan: Plan, diagram: Diagram) -> Bool {
  @exponents.size == diagram.layers.size + 1
    and has_start_reached(@exponents, plan, diagram)
    and @exponents[diagram.layers.size] == [last_exponents(plan)]
    and every depth, layer in diagram.layers {
      @exponents[depth].size == layer.forks.size
        and is_level_raised(
          @exponents[depth],
          @exponents[depth + 1],
          layer,
          @factors.of_answer(depth, true).divisions,
          max(plan.budget + 1, 0),
        )
    }
}

spec fn last_exponents(plan: Plan) -> List<Int> {
  range_list(0, plan.budget + 1).map(left => if left <= plan.leeway { 0 } else { dead })
}

// The first `count` cells of the row have been multiplied, as far as the budget goes.
spec fn Weighting.is_scaled(
  self,
  scaled: Row,
  row: Row,
  branch: Branch,
  axis: Axis,
  budget: Int,
  count: Int,
) -> Bool {
  every column in 0..count {
    left = if axis is :left_after { column + branch.cost } else { budget - column }
    left > budget or scaled.value(column) == row.value(column) * @multiplier_at(branch, left)
  }
}

spec fn Weighting.power_for(self, branch: Branch, gap: Int) -> Int {
  factor = @factors.of_answer(branch.depth, branch.is_added)
  big.power(factor.base, factor.copies) * big.power(@factors.denominator, gap)
}

spec fn cells_in(level: [List<Int>]) -> Int { level.sum(row => row.size) }
