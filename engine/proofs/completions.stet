part of completions

// A place partway down the diagram, with some of the budget left.
pub spec data Walk { diagram: Diagram, leeway: Int, depth: Int, position: Size?, left: Int }

pub spec fn outset(plan: Plan, diagram: Diagram) -> Walk {
  Walk { diagram, leeway: plan.leeway, depth: 0, position: diagram.start, left: plan.budget }
}

pub spec fn Walk.is_over(self) -> Bool { not (0 <= @depth < @diagram.layers.size) }

pub spec fn Walk.after(self, is_added: Bool) -> Walk {
  require not @is_over()

  layer = @diagram.layers[@depth]
  left = @left - if is_added { layer.step.cost } else { 0 }
  Walk { ..self, depth: @depth + 1, position: layer.next(@position, is_added), left }
}

// The number of valid ways to finish.
pub spec fn ways_from(walk: Walk) -> Int {
  claim result >= 0
  decreases walk.diagram.layers.size - walk.depth

  if walk.position is none or walk.left < 0 { return 0 }
  if walk.is_over() {
    return if walk.left <= walk.leeway { 1 } else { 0 }
  }

  ways_from(walk.after(false)) + ways_from(walk.after(true))
}

spec fn is_row_right(plan: Plan, diagram: Diagram, depth: Int, position: Size?, row: Row) -> Bool {
  every left in 0..=plan.budget {
    row.value(left) == ways_from(Walk { diagram, leeway: plan.leeway, depth, position, left })
  }
}

spec fn is_level_right(plan: Plan, diagram: Diagram, depth: Int, level: [Row]) -> Bool {
  every at: Size {
    if at < level.size { is_row_right(plan, diagram, depth, at, level[at]) }
  }
}

// Whether a path's remaining answers are a valid way to finish.
spec fn finishes(walk: Walk, path: [Bool]) -> Bool {
  walk.diagram.allows_from(walk.depth, walk.position, path)
    and 0 <= walk.left - walk.diagram.cost_from(walk.depth, path) <= walk.leeway
}

// How many valid ways to finish come before this path's.
spec fn number_from(walk: Walk, path: [Bool]) -> Int {
  claim result >= 0
  decreases walk.diagram.layers.size - walk.depth

  if walk.is_over() { return 0 }
  if path.get(walk.depth) == true {
    ways_from(walk.after(false)) + number_from(walk.after(true), path)
  } else {
    number_from(walk.after(false), path)
  }
}

// The remaining answers, for the way to finish that has this number.
pub spec fn path_from(walk: Walk, number: Int) -> [Bool] {
  decreases walk.diagram.layers.size - walk.depth

  if walk.is_over() { return [] }
  skips = ways_from(walk.after(false))
  if number < skips {
    [false] + path_from(walk.after(false), number)
  } else {
    [true] + path_from(walk.after(true), number - skips)
  }
}

proof fn a_number_has_a_path(walk: Walk, number: Int, path: [Bool]) {
  require 0 <= walk.depth <= walk.diagram.layers.size, path.size == walk.diagram.layers.size
  require 0 <= number < ways_from(walk)
  require path[walk.depth..] == path_from(walk, number)
  claim finishes(walk, path)
  claim number_from(walk, path) == number
  decreases walk.diagram.layers.size - walk.depth

  if walk.is_over() { return }
  skips = ways_from(walk.after(false))
  if number < skips {
    a_number_has_a_path(walk.after(false), number, path)
  } else {
    a_number_has_a_path(walk.after(true), number - skips, path)
  }
}

proof fn a_number_is_in_range(walk: Walk, path: [Bool]) {
  require finishes(walk, path)
  claim number_from(walk, path) < ways_from(walk)
  decreases walk.diagram.layers.size - walk.depth

  if walk.is_over() { return }
  a_number_is_in_range(walk.after(path.get(walk.depth) == true), path)
}

proof fn a_number_has_one_path(walk: Walk, a: [Bool], b: [Bool]) {
  require walk.depth >= 0, a.size == walk.diagram.layers.size, b.size == a.size
  require finishes(walk, a)
  require finishes(walk, b)
  require number_from(walk, a) == number_from(walk, b)
  claim every at in walk.depth..a.size { a[at] == b[at] }
  decreases walk.diagram.layers.size - walk.depth

  if walk.is_over() { return }
  if not a[walk.depth] { a_number_is_in_range(walk.after(false), a) }
  if not b[walk.depth] { a_number_is_in_range(walk.after(false), b) }

  // Every path that skips this step has a lower number than every path that takes it.
  prove a[walk.depth] == b[walk.depth]
  a_number_has_one_path(walk.after(a[walk.depth]), a, b)
}

// Every accepted path has a number of its own, which is less than the count.
pub proof fn numbers_are_distinct(plan: Plan, diagram: Diagram, a: [Bool], b: [Bool]) {
  require accepts(plan, diagram, a), accepts(plan, diagram, b)
  claim 0 <= path_number(plan, diagram, a) < path_count(plan, diagram)
  claim if path_number(plan, diagram, a) == path_number(plan, diagram, b) { a == b }

  a_number_is_in_range(outset(plan, diagram), a)
  if path_number(plan, diagram, a) == path_number(plan, diagram, b) {
    a_number_has_one_path(outset(plan, diagram), a, b)
  }
}
