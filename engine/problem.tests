const tea = Item { name: "tea", cost: 3, stock: 2, required: 2 }

const tight = Problem {
  items: [tea],
  min_total: 6,
  max_total: 6,
  quotas: [Quota { category: "drink", at_least: 2, at_most: 2 }],
}

test "a range may hold a single value" { tight.check_ranges() }

test "an empty range is refused by name" {
  expect Problem { ..tight, min_total: 7 }.check_ranges() fails :backward_total

  short = Problem { ..tight, items: [Item { ..tea, stock: 1 }] }
  expect short.check_ranges() fails :required_over_stock("tea")

  backward = Problem { ..tight, quotas: [Quota { category: "drink", at_least: 2, at_most: 1 }] }
  expect backward.check_ranges() fails :backward_quota("drink")
}
