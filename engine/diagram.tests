import ./plan { Plan }

fn diagram_of(items: [Item], quotas: [Quota]) -> Diagram {
  problem = Problem { items, min_total: 0, max_total: 1000, quotas }
  var meter = Meter(1 << 30, 0)
  Diagram(problem, Plan(problem, 1 << 30).steps, edit meter)
}

fn Diagram.paths_from(self, depth: Size, position: Size?) -> Int {
  at = position else return 0
  layer = @layers.get(depth) else return 1
  @paths_from(depth + 1, layer.forks[at].skip) + @paths_from(depth + 1, layer.forks[at].add)
}

fn Diagram.width(self) -> Size? { @layers.map(layer => layer.forks.size).max() }

fn songs(count: Size, genre: Str) -> List<Item> {
  List.filled(count, Item { name: "song", cost: 1, categories: [genre] })
}

test "an item has a path for each quantity in stock" {
  stock = each(0..20)
  diagram = diagram_of([Item { name: "tea", cost: 1, stock }], [])
  expect diagram.paths_from(0, diagram.start) == stock + 1
}

test "a category that's finished doesn't widen the next" {
  quotas = ["jazz", "folk"].map(category => Quota { category, at_least: 2, at_most: 2 })
  diagram = diagram_of(songs(6, "jazz") + songs(6, "folk"), quotas)
  expect diagram.paths_from(0, diagram.start) == 15 * 15
  expect diagram.width() == 3
}

test "a quota with no upper limit stops counting once it's met" {
  diagram = diagram_of(songs(10, "jazz"), [Quota { category: "jazz", at_least: 1 }])
  expect diagram.paths_from(0, diagram.start) == 1023
  expect diagram.width() == 2
}

test "a quota that the stock can't fill leaves no start" {
  expect diagram_of(songs(2, "jazz"), [Quota { category: "jazz", at_least: 3 }]).start is none
}

test "a budget leaves out the forks that cost too much to reach" {
  quotas = [Quota { category: "jazz", at_least: 8 }]
  problem = Problem { items: songs(20, "jazz"), min_total: 0, max_total: 1000, quotas }
  steps = Plan(problem, 1 << 30).steps
  var meter = Meter(1 << 30, 0)
  expect Diagram(problem, steps, edit meter).width() == 9
  expect Diagram(problem, steps, edit meter, budget: 3).width() == 4
}
