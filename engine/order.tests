import ./problem { Item, Quota }

// Each item is written as the names of its categories.
fn order_of(tags: [Str], limited: Str, ordering: Ordering = :smallest_first) -> List<Size> {
  items =
    tags.map(names => Item { name: names, cost: 1, categories: names.words().map(n => copy n) })
  quotas = limited.words().map(category => Quota { category, at_most: 1 })
  indexes(Problem { items, min_total: 0, max_total: 9, quotas }, ordering)
}

expect order_of([], "") == []

test "only a category with a quota is kept together" {
  expect order_of(["a", "b", "a", "b"], "") == [0, 1, 2, 3]
  expect order_of(["a", "b", "a a", "b"], "a b") == [0, 2, 1, 3]
}

test "a small category is finished before a large one that it overlaps" {
  songs = ["jazz ella", "jazz nina", "folk joan", "jazz", "jazz ella", "nina", "jazz"]
  expect order_of(songs, "jazz folk ella nina joan") == [0, 4, 1, 5, 3, 6, 2]
}

test "a grid is decided a row at a time" {
  grid = ["a x", "a y", "a z", "b x", "b y", "b z", "c x", "c y", "c z"]
  expect order_of(grid, "a b c x y z") == [0, 1, 2, 3, 4, 5, 6, 7, 8]
}

test "a category that crosses the others can be left open while each of them is finished" {
  songs = ["a hit", "a", "a", "a", "b hit", "b", "b", "b", "c hit", "c", "c", "c"]
  expect order_of(songs, "a b c hit")[..3] == [0, 4, 8]
  expect order_of(songs, "a b c hit", :crossing_last) == List.filled_by(12, at => Size(at))
}

test "nested categories have one order" {
  songs = ["jazz ella", "jazz nina", "folk joan", "jazz", "jazz ella", "jazz nina", "jazz"]
  limited = "jazz folk ella nina joan"
  expect order_of(songs, limited, :crossing_last) == order_of(songs, limited)
}
