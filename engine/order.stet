// Chooses the order in which the items are decided. Any order gives the right answers, but it sets
// the table's size: a category is *open* from its first item to its last, and the table needs a row
// for each combination of the open categories' counts.

import sorted { SortedSet }
import ./problem { Problem }

// A category that has a quota. Its members are popped in the order that they were listed, and
// `waiting` counts those that still need a turn.
type Category { members: List<Size> = [], size: Int = 0, waiting: Int = 0 }

// The items' indexes, in the order to decide them.
pub fn indexes(problem: Problem) -> List<Size> {
  claim every index in result { index < problem.items.size }
  claim every index: Size {
    if index < problem.items.size { result.has(index) }
  }

  claim every at, index in result { not result[..at].has(index) }

  turns = choose_turns(problem)
  List.filled_by(problem.items.size, index => Size(index)).sorted_by(index => turns[index])
}

// Always takes an item of the smallest open category, so that each artist is kept together inside a
// genre, however the items were listed. A tie always goes the same way, so a grid goes row by row.
// Switching between its rows and its columns would leave twice as many open.
fn choose_turns(problem: Problem) -> Map<Size, Size> {
  var categories = limited_categories(problem), turns = Map<Size, Size>()

  // Each open category's size and name. Where categories cross, most of them may be open at once.
  var open = SortedSet<(Int, Text)>()
  for first in 0..problem.items.size {
    var next: Size? = first
    while next is some(index) {
      if not turns.has(index) {
        turns.put(index, turns.size)
        for name in Set.of(problem.items[index].categories) {
          edit category = categories.get(name) else continue
          category.waiting -= 1
          key = (category.size, name)
          _ = if category.waiting > 0 { open.add(key) } else { open.remove(key) }
        }
      }

      next = if open.first() is some((_, name)) { categories[name].members.pop() } else { none }
    }
  }

  turns
}

fn limited_categories(problem: Problem) -> Map<Text, Category> {
  var categories = Map.of(problem.quotas, quota => (quota.category, Category {}))
  for index, item in reverse problem.items {
    for name in Set.of(item.categories) {
      edit category = categories.get(name) else continue
      category.members.push(index)
      category.size += 1
      category.waiting += 1
    }
  }

  categories
}
