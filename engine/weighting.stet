// Turns weights, which are fractions, into whole numbers.
//
// One scale for the whole table would need a power of the denominator for every item. Here each
// cell has its own *exponent*, which is the most divisions in any valid way to finish from it, and
// its weights are scaled by that power. So its length follows the size of a basket, and not of the
// catalog. Each answer then has a whole *multiplier*, and along a valid path those multiply to the
// basket's weight on the first cell's scale.
//
// Only the cells that some basket passes through are weighed, so none is more than the first. Any
// other might stand for thousands of copies that no basket can afford.

part proofs/weighting

import big { Nat }
import ./diagram { Branch, Diagram, Fork, Layer }
import ./factors { Factor, Factors }
import ./meter { Meter }
import ./plan { Plan }
import ./problem { Refusal, Weights, Whole }
import ./row { Row }

// Each cell starts with one of two marks, which say whether a path from the start leads to it.
const unreached = -2
const reached = -1

// A reached cell then gets an exponent of 0 or more, if it has a valid way to finish. So one that's
// left with its mark has none. Comparisons rely on the order: `unreached`, `dead`, any exponent.
const dead = reached

// There's a row of exponents for each row of the table.
pub type Weighting { pub readonly factors: Factors, exponents: List<List<List<Int>>> }

// Every multiplier is 1, so a table with this weighting counts baskets.
pub const even = Weighting { factors: Factors { denominator: 1, by_step: [] }, exponents: [] }

// What a row's columns stand for: the budget that's left after a branch, or spent before it.
pub type Axis = left_after | spent_before

pub spec fn Weighting.is_for(self, weights: Weights, plan: Plan, diagram: Diagram) -> Bool {
  if @is_even() {
    return factors.leave_weights_alone(weights, diagram, plan.budget)
  }

  diagram.layers.size > 0
    and @factors.are_for(weights, diagram, plan.budget)
    and @has_exponents_for(plan, diagram)
}

// The memory that its exponents take.
pub spec fn Weighting.bytes(self) -> Int { 8 * @exponents.sum(level => cells_in(level)) }

pub fn Weighting.new(
  take factors: Factors,
  plan: Plan,
  diagram: Diagram,
  edit meter: Meter,
) -> Weighting fails Refusal {
  spec rows = diagram.fork_count() + 1
  claim succeeds or fails :too_large(_)
  claim if succeeds {
    result.factors == old factors and result.has_exponents_for(plan, diagram)
  }

  claim if succeeds {
    result.bytes() == 8 * plan.columns() * rows and meter.has_counted(old meter, 2 * rows)
  }

  meter.add_weighted_rows(diagram.layers.sum(layer => layer.forks.size) + 1)
  var weighting = Weighting { factors, exponents: mark_reached(plan, diagram) }
  weighting.raise_all(plan, diagram, meter)
  weighting
}

pub fn Weighting.is_even(self) -> Bool { @exponents.is_empty() }

// The number times the branch's multiplier, with this much left before the branch. That's 0 if no
// basket takes it from there.
pub fn Weighting.multiply(self, number: Nat, branch: Branch, left: Int) -> Nat {
  require not @is_even()
  claim result.value() == number.value() * @multiplier_at(branch, left)

  gap = @gap(branch, left) else return Nat.zero()
  number.mul(@multiplier_for(branch, gap))
}

// The number over the multiplier of a branch that can be finished, rounded down.
pub fn Weighting.divide(self, number: Nat, branch: Branch, left: Int) -> Nat {
  require not @is_even()
  claim @multiplier_at(branch, left) > 0
    and result.value() == number.value() / @multiplier_at(branch, left)

  division = number.div_rem(@multiply(Nat.from_u64(1), branch, left))
    else panic("a branch that can be finished has a multiplier")
  take division.quotient
}

// The row, with each cell times the branch's multiplier there.
pub fn Weighting.scaled(self, row: Row, branch: Branch, axis: Axis, plan: Plan) -> Row {
  require not @is_even()
  claim @is_scaled(result, row, branch, axis, plan.budget, plan.budget + 1)

  columns = plan.columns()
  var scaled = Row.zero(), known: Whole? = none, multiplier = Nat.zero()
  for column in 0..columns {
    invariant every later in column..columns { scaled.value(later) == 0 }
    invariant if known is some(gap) { multiplier.value() == @power_for(branch, gap) }

    left = if axis is :left_after { column + branch.cost } else { i128(plan.budget) - column }
    if left > plan.budget { break }
    gap = @gap(branch, Int(left)) else continue

    // Neighbors mostly have the same gap.
    if known != gap { (known, multiplier) = (gap, @multiplier_for(branch, gap)) }
    scaled.put(column, row.cell(column).mul(multiplier), columns)
  }

  scaled
}

// The powers of the denominator that bring the cell after the branch to the scale of the one before
// it. Returns none if no basket takes the branch from there.
pub fn Weighting.gap(self, branch: Branch, left: Int) -> Whole? {
  claim @is_even()
    or @multiplier_at(branch, left) == if result is some(gap) { @power_for(branch, gap) } else { 0 }

  if left < branch.cost { return none }
  after = @exponents[branch.depth + 1][try branch.to][left - Int(branch.cost)]
  before = @exponents[branch.depth][branch.from][left]
  if before <= dead or after <= dead { return none }
  before - after - @factor(branch).divisions
}

// The logarithms in base 2 of a multiplier's two parts: the step's own, and each unit of its gap.
pub fn Weighting.logarithms(self, branch: Branch) -> (F64, F64) {
  factor = @factor(branch)
  (F64(factor.copies) * F64(factor.base).log2(), F64(@factors.denominator).log2())
}

fn Weighting.multiplier_for(self, branch: Branch, gap: Whole) -> Nat {
  claim result.value() == @power_for(branch, gap)

  factor = @factor(branch)
  power(factor.base, factor.copies).mul(power(@factors.denominator, gap))
}

fn Weighting.factor(self, branch: Branch) -> Factor {
  if branch.is_added {
    @factors.by_step[branch.depth]
  } else {
    Factor { base: 1, copies: 0, divisions: 0 }
  }
}

// The exponents before any way to finish is known, so each is `reached` or `unreached`.
fn mark_reached(plan: Plan, diagram: Diagram) -> List<List<List<Int>>> {
  claim are_marks(result, plan, diagram, diagram.layers.size)

  blank = List.filled(plan.columns(), unreached)
  var first = List.filled(diagram.width_at(0), blank)
  if diagram.start is some(start) and plan.budget >= 0 { first[start][plan.budget] = reached }

  var marks: List<List<List<Int>>> = [first]
  for depth, layer in diagram.layers {
    invariant are_marks(marks, plan, diagram, depth)

    above = marks[depth]
    var below = List.filled(diagram.width_at(depth + 1), blank)
    for at, fork in layer.forks {
      invariant is_level_marked(above, below, layer, at)

      if fork.skip is some(next) { mark(edit below[next], above[at], 0) }
      if fork.add is some(next) { mark(edit below[next], above[at], layer.step.cost) }
    }

    marks.push(below)
  }

  marks
}

// Marks the cells that one answer leads to, from those of a fork that are reached.
fn mark(edit below: [Int], row: [Int], cost: i128) {
  require cost >= 0, below.size == row.size
  claim is_marked(row, below, cost)
  claim every left in 0..below.size { below[left] >= (old below)[left] }

  offset = Size(min(cost, row.size))

  // `reached` is the greater mark, so a cell keeps it if any answer leads there.
  for left in offset..row.size { below[left - offset] = max(below[left - offset], row[left]) }
}

// Turns the marks into exponents, from the last layer up. It works in place, since the meter has
// counted just one plane for each row's exponents.
fn Weighting.raise_all(edit self, plan: Plan, diagram: Diagram, meter: Meter) fails Refusal {
  spec marks = old @exponents
  proved require are_marks(@exponents, plan, diagram, diagram.layers.size)
  claim succeeds or fails :too_large(_)
  claim @factors == old @factors
  claim if succeeds {
    @has_exponents_for(plan, diagram)
      and @bytes() == 8 * plan.columns() * (diagram.fork_count() + 1)
  }

  columns = plan.columns()
  @exponents[diagram.layers.size] = [
    List.filled_by(columns, left => if left <= plan.leeway { 0 } else { dead }),
  ]
  for depth, layer in reverse diagram.layers {
    invariant every waiting in 0..depth { @exponents[waiting] == marks[waiting] }
    invariant keeps_marks(@exponents[depth], marks[depth])
    invariant every done in depth..diagram.layers.size {
      @exponents[done].size == diagram.layers[done].forks.size
        and is_level_raised(
          @exponents[done],
          @exponents[done + 1],
          diagram.layers[done],
          @factors.of_answer(done, true).divisions,
          columns,
        )
    }

    invariant @exponents[depth..].sum(level => cells_in(level))
      == columns * (diagram.layers[depth..].sum(each => each.forks.size) + 1)

    divisions = @factors.by_step[depth].divisions
    raise_level(
      edit @exponents[depth],
      @exponents[depth + 1],
      layer,
      divisions,
      proof_only(columns),
      meter,
    )
  }
}

// Raises each fork of a layer for both of its answers. `divisions` are those of a yes.
fn raise_level(
  edit level: [List<Int>],
  below: [List<Int>],
  layer: Layer,
  divisions: Whole,
  columns: ProofOnly<Size>,
  meter: Meter,
) fails Refusal {
  proved require level.size == layer.forks.size, every row in level { row.size == columns }
  proved require is_level_marked(level, below, layer, layer.forks.size)
  claim succeeds or fails :too_large(_)
  claim if succeeds {
    keeps_marks(level, old level)
      and is_level_raised(level, below, layer, divisions, columns)
      and cells_in(level) == columns * level.size
  }

  for at, fork in layer.forks {
    invariant level[at..] == (old level)[at..] and keeps_marks(level, old level)

    if fork.skip is some(next) { raise(edit level[at], below[next], 0, 0, meter) }
    if fork.add is some(next) {
      raise(edit level[at], below[next], layer.step.cost, divisions, meter)
    }
  }
}

// Raises a fork's exponents to cover the ways to finish that start with one answer.
fn raise(edit row: [Int], below: [Int], cost: i128, divisions: Whole, meter: Meter) fails Refusal {
  require cost >= 0
  proved require is_marked(row, below, cost)
  claim succeeds or fails :too_large(_)
  claim if succeeds { is_raised(row, below, cost, divisions) }
  claim every left in 0..row.size {
    row[left] >= (old row)[left] and ((old row)[left] > unreached or row[left] == (old row)[left])
  }

  offset = Size(min(cost, row.size))
  for left in offset..row.size {
    after = below[left - offset]
    if row[left] <= unreached or after <= dead { continue }

    // No table could hold a power whose exponent is more than an Int does.
    row[left] = max(row[left], after.checked_add(divisions) else fail meter.refusal())
  }
}

// An endless stock has more copies than `pow` takes, and they're free if the base is 1.
fn power(base: Whole, exponent: Whole) -> Nat {
  claim result.value() == big.power(base, exponent)

  if base == 1 { Nat.from_u64(1) } else { Nat.from_u64(u64(base)).pow(exponent) }
}
