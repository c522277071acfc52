// Turns weights, which are fractions, into whole numbers.
//
// One scale for the whole table would need a power of the denominator for every item. Here each
// cell has its own *exponent*, which is the most divisions in any valid way to finish from it, and
// its weights are scaled by that power. So its length follows the size of a basket, and not of the
// catalog. Each answer then has a whole *multiplier*, and along a valid path those multiply to the
// basket's weight on the first cell's scale.

import big { Nat }
import ./diagram { Branch, Diagram }
import ./factors { Factor, Factors }
import ./meter { Meter }
import ./plan { Plan }
import ./problem { Refusal, Whole }
import ./row { Row }

// The exponent of a cell that has no valid way to finish.
const dead = -1

// There's a row of exponents for each row of the table.
pub type Weighting { factors: Factors, exponents: List<List<List<Int>>> }

// Every multiplier is 1, so a table with this weighting counts baskets.
pub const even = Weighting { factors: Factors { denominator: 1, by_step: [] }, exponents: [] }

// What a row's columns stand for: the budget that's left after a branch, or spent before it.
pub type Axis = left_after | spent_before

pub fn Weighting.new(
  take factors: Factors,
  plan: Plan,
  diagram: Diagram,
  edit meter: Meter,
) -> Weighting fails Refusal {
  meter.add_weighted_rows(diagram.layers.sum(layer => layer.forks.size) + 1)

  columns = plan.columns()
  var exponents = List.filled(diagram.layers.size, List<List<Int>>())
  exponents.push([List.filled_by(columns, left => if left <= plan.leeway { 0 } else { dead })])
  for depth, layer in reverse diagram.layers {
    below = exponents[depth + 1]
    var level = List<List<Int>>()
    for fork in layer.forks {
      var row = List.filled(columns, dead)
      if fork.skip is some(next) { raise(edit row, below[next], 0, 0, meter) }
      if fork.add is some(next) {
        raise(edit row, below[next], layer.step.cost, factors.by_step[depth].divisions, meter)
      }

      level.push(row)
    }

    exponents[depth] = level
  }

  Weighting { factors, exponents }
}

pub fn Weighting.is_even(self) -> Bool { @exponents.is_empty() }

// The number times the branch's multiplier, with this much left before the branch. That's 0 if it
// has no valid way to finish.
pub fn Weighting.multiply(self, number: Nat, branch: Branch, left: Int) -> Nat {
  require not @is_even()

  gap = @gap(branch, left) else return Nat.zero()
  number.mul(@multiplier_for(branch, gap))
}

// The number over the multiplier of a branch that can be finished, rounded down.
pub fn Weighting.divide(self, number: Nat, branch: Branch, left: Int) -> Nat {
  require not @is_even()

  division = number.div_rem(@multiply(Nat.from_u64(1), branch, left))
    else panic("a branch that can be finished has a multiplier")
  take division.quotient
}

// The row, with each cell times the branch's multiplier there.
pub fn Weighting.scaled(self, row: Row, branch: Branch, axis: Axis, plan: Plan) -> Row {
  columns = plan.columns()
  var scaled = Row.zero(), known: Whole? = none, multiplier = Nat.zero()
  for column in 0..columns {
    left = if axis is :left_after { column + branch.cost } else { i128(plan.budget) - column }
    if left > plan.budget { break }
    gap = @gap(branch, Int(left)) else continue

    // Neighbors mostly have the same gap.
    if known != gap { (known, multiplier) = (gap, @multiplier_for(branch, gap)) }
    scaled.put(column, row.cell(column).mul(multiplier), columns)
  }

  scaled
}

// The powers of the denominator that bring the cell after the branch to the scale of the one before
// it. Returns none if there's no valid way to finish.
pub fn Weighting.gap(self, branch: Branch, left: Int) -> Whole? {
  if left < branch.cost { return none }
  after = @exponents[branch.depth + 1][try branch.to][left - Int(branch.cost)]
  if after == dead { return none }
  @exponents[branch.depth][branch.from][left] - after - @factor(branch).divisions
}

// The logarithms in base 2 of a multiplier's two parts: the step's own, and each unit of its gap.
pub fn Weighting.logarithms(self, branch: Branch) -> (F64, F64) {
  factor = @factor(branch)
  (F64(factor.copies) * F64(factor.base).log2(), F64(@factors.denominator).log2())
}

fn Weighting.multiplier_for(self, branch: Branch, gap: Whole) -> Nat {
  factor = @factor(branch)
  power(factor.base, factor.copies).mul(power(@factors.denominator, gap))
}

fn Weighting.factor(self, branch: Branch) -> Factor {
  if branch.is_added {
    @factors.by_step[branch.depth]
  } else {
    Factor { base: 1, copies: 0, divisions: 0 }
  }
}

// Raises a fork's exponents to cover the ways to finish that start with one answer.
fn raise(edit row: [Int], below: [Int], cost: i128, divisions: Whole, meter: Meter) fails Refusal {
  offset = Size(min(cost, row.size))
  for left in offset..row.size {
    after = below[left - offset]
    if after == dead { continue }

    // No table could hold a power whose exponent is more than an Int does.
    row[left] = max(row[left], after.checked_add(divisions) else fail meter.refusal())
  }
}

// An endless stock has more copies than `pow` takes, and they're free if the base is 1.
fn power(base: Whole, exponent: Whole) -> Nat {
  if base == 1 { Nat.from_u64(1) } else { Nat.from_u64(u64(base)).pow(exponent) }
}
