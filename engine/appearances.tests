import ./meter { Meter }
import ./problem { Problem, Quota }

test "the working planes cover every two layers, when there are many forks and long counts" {
  items = List.filled(60, Item { name: "coin", cost: 1, categories: ["coin"] })
  air = List.filled(each(0, 1, 5), Item { name: "air", cost: 0, stock: Int.max_value() })
  quotas = [Quota { category: "coin", at_least: 30, at_most: 30 }]
  problem = Problem { items: air + items, min_total: 0, max_total: 30, quotas }
  plan = Plan(problem, 1 << 30)
  var meter = Meter(1 << 30, plan.budget)
  diagram = Diagram(problem, plan.steps, edit meter)

  var arrivals: List<Row> = [Row.ones(1)]
  for depth in 0..diagram.layers.size {
    below = next_arrivals(plan, diagram, weighting.even, depth, arrivals)
    expect (arrivals + below).sum(row => row.plane_count()) < working_planes(diagram)
    arrivals = below
  }
}
