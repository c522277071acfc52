// Chooses the order in which the items are decided. Any order gives the right answers, but it sets
// the table's size: a category is *open* from its first item to its last, and the table needs a row
// for each combination of the open categories' counts.

import sorted { SortedSet }
import ./problem { Problem }

// A category that has a quota. Its members are popped in the order that they were listed, and
// `waiting` counts those that still need a turn.
type Category { members: List<Size> = [], size: Int = 0, waiting: Int = 0 }

fn Category.is_open(self) -> Bool { 0 < @waiting < @size }

// Finishing a few favorites first would open all of their artists at once. With `crossing_last`,
// the category that crosses the most others stays open instead, while they're finished one by one.
pub type Ordering = smallest_first | crossing_last

// The items' indexes, in the order to decide them.
pub fn indexes(problem: Problem, ordering: Ordering) -> List<Size> {
  claim every index in result { index < problem.items.size }
  claim every index: Size {
    if index < problem.items.size { result.has(index) }
  }

  claim every at, index in result { not result[..at].has(index) }

  turns = choose_turns(problem, ordering)
  List.filled_by(problem.items.size, index => Size(index)).sorted_by(index => turns[index])
}

// If not, its categories are all separate or nested, and both orderings are the same.
pub fn has_crossing(problem: Problem) -> Bool {
  most_crossing(problem, limited_categories(problem)) is not none
}

// Always takes an item of the smallest open category, so that each artist is kept together inside a
// genre, however the items were listed. A tie always goes the same way, so a grid goes row by row.
// Switching between its rows and its columns would leave twice as many open.
fn choose_turns(problem: Problem, ordering: Ordering) -> Map<Size, Size> {
  var categories = limited_categories(problem), turns = Map<Size, Size>()
  last: Text? = if ordering is :crossing_last { most_crossing(problem, categories) } else { none }

  // The size and name of each open category but the last. Where categories cross, most of them may
  // be open at once.
  var open = SortedSet<(Int, Text)>()
  for first in 0..problem.items.size {
    var next: Size? = first
    while next is some(index) {
      if not turns.has(index) {
        turns.put(index, turns.size)
        for name in Set.of(problem.items[index].categories) {
          edit category = categories.get(name) else continue
          category.waiting -= 1
          if name == last { continue }
          key = (category.size, name)
          _ = if category.waiting > 0 { open.add(key) } else { open.remove(key) }
        }
      }

      // The last category only has a turn while no other is open.
      next = if open.first() is some((_, name)) {
        categories[name].members.pop()
      } else if last is some(name) and categories[name].is_open() {
        categories[name].members.pop()
      } else {
        none
      }
    }
  }

  turns
}

fn limited_categories(problem: Problem) -> Map<Text, Category> {
  var categories = Map.of(problem.quotas, quota => (quota.category, Category {}))
  for index, item in reverse problem.items {
    for name in Set.of(item.categories) {
      edit category = categories.get(name) else continue
      category.members.push(index)
      category.size += 1
      category.waiting += 1
    }
  }

  categories
}

// Where nothing crosses, a category's items all have the same next larger category, or all have
// none. If they differ, that counts as a crossing with each. Comparing every pair of categories
// would be exact, but one item may be in thousands.
fn most_crossing(problem: Problem, categories: Map<Text, Category>) -> Text? {
  var next_larger = Map<Text, Set<Text?>>()
  for item in problem.items {
    limited = Set.of(item.categories).keys().filter(name => categories.has(name))
    names = limited.sorted_by(name => (categories[name].size, name))
    for at, name in names {
      next_larger.get_or_insert(name, Set()).add(names.get(at + 1))
    }
  }

  var crossings = Map<Text, Int>()
  for name, others in next_larger {
    if others.size == 1 { continue }
    for other in others {
      crossings.increment(other else continue)
      crossings.increment(name)
    }
  }

  // Of two that only cross each other, the larger is last already.
  crossings.keys().max_by(name => (crossings[name], -categories[name].size, name))
}
