import random
import ./completions { Completions }
import ./factors { Factors }
import ./problem { Item, Problem, Quota }

test "the forecast is the real table's size" (seed: Int) {
  var rng = random.new(seed)
  items = List.filled_by(12, _ => Item {
    name: "item",
    cost: rng.between(0, 5),
    stock: rng.between(1, 20),
    categories: if rng.chance(0.3) { ["rare"] } else { [] },
    weight: rng.between(1, 1 << rng.between(0, 62)),
  })

  quotas = [Quota { category: "rare", at_most: 3 }]
  weight_divisor = rng.between(1, 1 << rng.between(0, 62))
  problem = Problem { items, min_total: 0, max_total: 20, quotas, weight_divisor }
  plan = Plan(problem, 1 << 30)
  var meter = Meter(1 << 30, plan.budget)
  diagram = Diagram(problem, plan.steps, edit meter)
  weighting = Weighting(Factors(problem, diagram, plan.budget), plan, diagram, edit meter)
  forecast = Forecast(weighting, plan, diagram, meter)
  table = Completions(plan, diagram, weighting, edit meter)

  // A number that's within the margin of another limb is forecast to have it.
  var least = 0, most = 0
  for depth, layer in diagram.layers {
    for at in 0..layer.forks.size {
      cells = List.filled_by(plan.columns(), left => table.row(depth, at).cell(left))
      bits = cells.map(cell => cell.bit_length()).max() else 0
      least += max(bits - 1, 0) / 64
      most += bits / 64
    }
  }

  expect least <= forecast.planes <= most

  bits = table.count(plan, diagram).bit_length()
  expect (bits - 1) / 64 < forecast.limbs <= bits / 64 + 1
}
