import ./problem { Item }

test "a category's room is what its strictest quota leaves after the required copies" {
  tea = Item { name: "tea", cost: 1, stock: 9, required: 2, categories: ["drink", "hot", "leaf"] }
  quotas = [
    Quota { category: "drink", at_most: 9 },
    Quota { category: "drink", at_most: 5 },
    Quota { category: "hot", at_most: 2 },
    Quota { category: "leaf", at_most: 1 },
    Quota { category: "sweet", at_least: 1 },
  ]
  problem = Problem { items: [tea], min_total: 0, max_total: 9, quotas }
  rooms = by_category(problem)
  expect rooms.size == 3 and rooms["drink"] == 3 and rooms["hot"] == 0 and rooms["leaf"] == -1
  expect full_categories(problem, required_counts(problem)).keys() == ["hot", "leaf"]
}
