// Works out how long a weighted table's numbers will be, by adding up their logarithms.
//
// One power can pass any limit, and long numbers take far longer to multiply than to store. So the
// meter can't wait for the real rows. The floats decide only whether the table is built.

import ./diagram { Branch, Diagram }
import ./meter { Meter }
import ./plan { Plan }
import ./problem { Refusal }
import ./weighting { Weighting }

// The logarithm of 0.
const nothing = -F64.infinity()

// In bits. It keeps a rounding error from hiding a limb.
const margin = 0.01

// `planes` leaves out the first of each row. `limbs` is the length of the total of all the weights.
pub data Forecast { planes: Size, limbs: Size }

// Fails as soon as the planes so far can't fit, but doesn't count them.
pub fn Forecast.new(weighting: Weighting, plan: Plan, diagram: Diagram, meter: Meter) -> Forecast
    fails Refusal {
  columns = plan.columns()
  var planes: Size = 0
  var below: List<List<F64>> = [
    List.filled_by(columns, left => if left <= plan.leeway { 0.0 } else { nothing }),
  ]
  for depth, layer in reverse diagram.layers {
    var level = List<List<F64>>()
    for at in 0..layer.forks.size {
      var row = List.filled(columns, nothing)
      add_branch(edit row, below, diagram.branch(depth, at, false), weighting)
      add_branch(edit row, below, diagram.branch(depth, at, true), weighting)
      planes = Size.of(planes + limbs_for(row, meter) - 1) else fail meter.refusal()
      meter.check_planes(planes)
      level.push(row)
    }

    below = level
  }

  start = diagram.start else panic("a problem that's weighed has a basket")
  Forecast { planes, limbs: limbs_for([below[start][plan.budget]], meter) }
}

fn add_branch(edit row: [F64], below: [List<F64>], branch: Branch, weighting: Weighting) {
  after = below[branch.to else return]
  (factor_bits, gap_bits) = weighting.logarithms(branch)
  for left, edit cell in row {
    gap = weighting.gap(branch, left) else continue
    cell = log_of_sum(cell, after[left - Int(branch.cost)] + factor_bits + F64(gap) * gap_bits)
  }
}

// Adds two numbers, given their logarithms in base 2. The second isn't 0.
fn log_of_sum(a: F64, b: F64) -> F64 {
  if a == nothing { return b }
  max(a, b) + (1.0 + (-(a - b).abs()).exp2()).log2()
}

// The limbs that the longest of these cells takes, and at least one.
fn limbs_for(cells: [F64], meter: Meter) -> Size fails Refusal {
  var bits = 0.0
  for cell in cells { bits = max(bits, cell) }
  ((bits + margin) / 64.0 + 1.0).floor().to_int(1, Size.max_items()) else fail meter.refusal()
}
