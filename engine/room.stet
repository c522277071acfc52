// What the required copies take of each quota, and the *room* that they leave for further copies.

import ./category_totals { Totals }
import ./problem { Problem, Quota, copies_in, required_of }

pub spec fn required_copies(problem: Problem, quota: Quota) -> Int {
  copies_in(quota.category, problem.items, required_of(problem.items))
}

pub spec fn are_required_counts(problem: Problem, counts: [i128]) -> Bool {
  counts.size == problem.quotas.size
    and every index, quota in problem.quotas { counts[index] == required_copies(problem, quota) }
}

// With this many further copies, one of the category's quotas allows no more.
pub spec fn leaves_none(problem: Problem, category: Text, copies: Int) -> Bool {
  any quota in problem.quotas {
    quota.category == category
      and quota.at_most is some(most)
      and required_copies(problem, quota) + copies >= most
  }
}

pub spec fn are_rooms_of(problem: Problem, rooms: Map<Text, i128>) -> Bool {
  every category, left in rooms { leaves_none(problem, category, left) }
}

// For each quota, the required copies that count toward it.
pub fn required_counts(problem: Problem) -> List<i128> {
  claim are_required_counts(problem, result)

  var totals = Totals {}
  for at, item in problem.items {
    invariant every category: Text {
      totals.get(category) == copies_in(category, problem.items[..at], required_of(problem.items))
    }

    totals.add(item, item.required)
  }

  problem.quotas.map(quota => totals.get(quota.category))
}

// The room that a quota leaves, given its required count. It's negative if that's too many already,
// and none if the quota has no at_most.
pub fn left_by(quota: Quota, required: i128) -> i128? { (try quota.at_most) - required }

// For each category that has an at_most, the room that its strictest quota leaves.
pub fn by_category(problem: Problem) -> Map<Text, i128> {
  claim are_rooms_of(problem, result)

  required = required_counts(problem)
  var rooms = Map<Text, i128>()
  for at, quota in problem.quotas {
    left = left_by(quota, required[at]) else continue
    rooms[quota.category] = min(rooms.get(quota.category) else left, left)
  }

  rooms
}

// The categories that have no room. This is usually far smaller than `by_category`.
pub fn full_categories(problem: Problem, required: [i128]) -> Set<Text> {
  proved require are_required_counts(problem, required)
  claim every category in result { leaves_none(problem, category, 0) }

  var full = Set<Text>()
  for at, quota in problem.quotas {
    if left_by(quota, required[at]) is some(left) and left <= 0 { full.add(quota.category) }
  }

  full
}
