part of completions

// A place partway down the diagram, with some of the budget left.
pub spec data Walk {
  diagram: Diagram,
  weighting: Weighting,
  leeway: Int,
  depth: Int,
  position: Size?,
  left: Int,
}

pub spec fn outset(plan: Plan, diagram: Diagram, weighting: Weighting) -> Walk {
  Walk {
    diagram,
    weighting,
    leeway: plan.leeway,
    depth: 0,
    position: diagram.start,
    left: plan.budget,
  }
}

pub spec fn Walk.is_over(self) -> Bool { not (0 <= @depth < @diagram.layers.size) }

pub spec fn Walk.after(self, is_added: Bool) -> Walk {
  require not @is_over()

  layer = @diagram.layers[@depth]
  left = @left - if is_added { layer.step.cost } else { 0 }
  Walk { ..self, depth: @depth + 1, position: layer.next(@position, is_added), left }
}

pub spec fn Walk.has_branch(self, branch: Branch) -> Bool {
  not @is_over()
    and branch.depth == @depth
    and @position == branch.from
    and @after(branch.is_added).position == branch.to
    and @after(branch.is_added).left == @left - branch.cost
}

pub spec fn Walk.exponent(self) -> Int { @weighting.exponent(@depth, @position, @left) }

pub spec fn Walk.multiplier(self, is_added: Bool) -> Int {
  require not @is_over()
  claim result >= 0

  @weighting.multiplier(@depth, is_added, @exponent(), @after(is_added).exponent())
}

// The number of valid ways to finish, with each counted as often as its multipliers say.
pub spec fn ways_from(walk: Walk) -> Int {
  claim result >= 0
  decreases walk.diagram.layers.size - walk.depth

  if walk.position is none or walk.left < 0 { return 0 }
  if walk.is_over() {
    return if walk.left <= walk.leeway { 1 } else { 0 }
  }

  walk.multiplier(false) * ways_from(walk.after(false))
    + walk.multiplier(true) * ways_from(walk.after(true))
}

spec fn is_row_right(
  plan: Plan,
  diagram: Diagram,
  weighting: Weighting,
  depth: Int,
  position: Size?,
  row: Row,
) -> Bool {
  every left in 0..=plan.budget {
    row.value(left)
      == ways_from(Walk { diagram, weighting, leeway: plan.leeway, depth, position, left })
  }
}

spec fn is_level_right(
  plan: Plan,
  diagram: Diagram,
  weighting: Weighting,
  depth: Int,
  level: [Row],
) -> Bool {
  every at: Size {
    if at < level.size { is_row_right(plan, diagram, weighting, depth, at, level[at]) }
  }
}

// Whether a path's remaining answers are a valid way to finish.
pub spec fn finishes(walk: Walk, path: [Bool]) -> Bool {
  walk.diagram.allows_from(walk.depth, walk.position, path)
    and 0 <= walk.left - walk.diagram.cost_from(walk.depth, path) <= walk.leeway
}

// The first of the tickets that belong to this answer.
pub spec fn Walk.start_of(self, is_added: Bool) -> Int {
  require not @is_over()
  claim result >= 0

  if is_added { @multiplier(false) * ways_from(@after(false)) } else { 0 }
}

pub spec fn Walk.answer(self, ticket: Int) -> Bool {
  require not @is_over()

  ticket >= @start_of(true)
}

// What a ticket becomes once it has given its answer.
pub spec fn Walk.rest(self, ticket: Int) -> Int {
  require not @is_over()

  is_added = @answer(ticket)
  (ticket - @start_of(is_added)) / max(@multiplier(is_added), 1)
}

// The first ticket of this path's way to finish.
pub spec fn first_ticket_from(walk: Walk, path: [Bool]) -> Int {
  claim result >= 0
  decreases walk.diagram.layers.size - walk.depth

  if walk.is_over() { return 0 }
  is_added = path.get(walk.depth) == true
  walk.start_of(is_added)
    + walk.multiplier(is_added) * first_ticket_from(walk.after(is_added), path)
}

// How many tickets it has.
pub spec fn share_from(walk: Walk, path: [Bool]) -> Int {
  claim result >= 0
  claim if walk.weighting.is_even() { result == 1 }
  decreases walk.diagram.layers.size - walk.depth

  if walk.is_over() { return 1 }
  is_added = path.get(walk.depth) == true
  walk.multiplier(is_added) * share_from(walk.after(is_added), path)
}

pub spec fn has_ticket(walk: Walk, path: [Bool], ticket: Int) -> Bool {
  0 <= ticket - first_ticket_from(walk, path) < share_from(walk, path)
}

// The remaining answers, for the way to finish that has this ticket.
pub spec fn path_from(walk: Walk, ticket: Int) -> [Bool] {
  claim walk.depth < 0 or result.size == max(walk.diagram.layers.size - walk.depth, 0)
  decreases walk.diagram.layers.size - walk.depth

  if walk.is_over() { return [] }
  [walk.answer(ticket)] + path_from(walk.after(walk.answer(ticket)), walk.rest(ticket))
}

// Multiplying stretches a run of tickets, and dividing brings each of them back.
proof fn stretching_a_run(ticket: Int, multiplier: Int, first: Int, count: Int) {
  require ticket >= 0, multiplier >= 0
  claim (0 <= ticket - multiplier * first < multiplier * count)
    == (multiplier > 0 and 0 <= ticket / max(multiplier, 1) - first < count)
}

proof fn the_rest_is_in_range(walk: Walk, ticket: Int) {
  require not walk.is_over(), 0 <= ticket < ways_from(walk)

  spec is_added = walk.answer(ticket)
  claim walk.multiplier(is_added) > 0 and 0 <= walk.rest(ticket) < ways_from(walk.after(is_added))
}

pub proof fn a_ticket_has_a_path(walk: Walk, ticket: Int, path: [Bool]) {
  require 0 <= walk.depth <= walk.diagram.layers.size, path.size == walk.diagram.layers.size
  require 0 <= ticket < ways_from(walk)
  require path[walk.depth..] == path_from(walk, ticket)
  claim finishes(walk, path)
  claim has_ticket(walk, path, ticket)
  decreases walk.diagram.layers.size - walk.depth

  if walk.is_over() { return }
  is_added = walk.answer(ticket)
  next = walk.after(is_added)
  the_rest_is_in_range(walk, ticket)
  a_ticket_has_a_path(next, walk.rest(ticket), path)
  stretching_a_run(
    ticket - walk.start_of(is_added),
    walk.multiplier(is_added),
    first_ticket_from(next, path),
    share_from(next, path),
  )
}

pub proof fn a_run_is_in_range(walk: Walk, path: [Bool]) {
  require finishes(walk, path)
  claim first_ticket_from(walk, path) + share_from(walk, path) <= ways_from(walk)
  decreases walk.diagram.layers.size - walk.depth

  if walk.is_over() { return }
  is_added = path.get(walk.depth) == true
  next = walk.after(is_added)
  a_run_is_in_range(next, path)
  prove walk.multiplier(is_added) * first_ticket_from(next, path)
      + walk.multiplier(is_added) * share_from(next, path)
    <= walk.multiplier(is_added) * ways_from(next)
}

pub proof fn a_ticket_has_one_path(walk: Walk, ticket: Int, path: [Bool]) {
  require 0 <= walk.depth <= walk.diagram.layers.size, path.size == walk.diagram.layers.size
  require finishes(walk, path), has_ticket(walk, path, ticket)
  claim path[walk.depth..] == path_from(walk, ticket)
  decreases walk.diagram.layers.size - walk.depth

  if walk.is_over() { return }
  is_added = path[walk.depth]
  next = walk.after(is_added)
  (offset, multiplier) = (ticket - walk.start_of(is_added), walk.multiplier(is_added))
  a_run_is_in_range(next, path)
  stretching_a_run(offset, multiplier, first_ticket_from(next, path), share_from(next, path))

  // Every path that skips this step has lower tickets than every path that takes it.
  prove walk.answer(ticket) == is_added
  a_ticket_has_one_path(next, walk.rest(ticket), path)
}
