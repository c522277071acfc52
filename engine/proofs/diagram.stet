part of diagram

// What `settle` returns, for numbers of any size.
spec fn settled(count: Int, supply: Int, least: Int, most: Whole?) -> Int? {
  if count + supply < least or (most is some(limit) and count > limit) { return none }
  if most is some(limit) and count + supply > limit { count } else { min(count, least) }
}

// What a yes to the step at this depth adds to a quota.
spec fn gain_at(quota: Quota, items: [Item], steps: [Step], depth: Int) -> Int {
  claim result >= 0

  step = steps.get(depth) else return 0
  item = items.get(step.item) else return 0
  if item.categories.has(quota.category) { step.copies } else { 0 }
}

spec fn supply_from(quota: Quota, items: [Item], steps: [Step], depth: Int) -> Int {
  claim result >= 0
  decreases steps.size - depth

  if not (0 <= depth < steps.size) { return 0 }
  gain_at(quota, items, steps, depth) + supply_from(quota, items, steps, depth + 1)
}

// A problem whose first `depth` steps have been answered.
spec data Stage { problem: Problem, steps: List<Step>, depth: Int }

spec fn Stage.next(self) -> Stage { Stage { ..self, depth: @depth + 1 } }

spec fn Stage.is_sound(self) -> Bool {
  0 <= @depth <= @steps.size
    and paths.are_digits(@problem.items, @steps)
    and every item in @problem.items { item.required <= item.stock }
}

spec fn Stage.has_supplies(self, supplies: [i128]) -> Bool {
  supplies.size == @problem.quotas.size and every index, quota in @problem.quotas {
    supplies[index] == supply_from(quota, @problem.items, @steps, @depth)
  }
}

spec fn has_counter(counters: [Counter], index: Int) -> Bool {
  any counter in counters { counter.quota == index }
}

// The counter is right for this stage's step, given the counters of the step before it.
spec fn Stage.is_counter(self, last: [Counter], counter: Counter) -> Bool {
  quota = @problem.quotas.get(counter.quota) else return false
  counter.gain == gain_at(quota, @problem.items, @steps, @depth)
    and counter.supply == supply_from(quota, @problem.items, @steps, @depth + 1)
    and match counter.earlier {
      :in_tally(at) => last.get(at)?.quota == counter.quota
      :required(count) => count == required_copies(@problem, quota)
        and counter.gain > 0
        and not has_counter(last, counter.quota)
    }
}

// The counters are right, and any quota that has none is finished or hasn't been started.
spec fn Stage.follows(self, last: [Counter], counters: [Counter]) -> Bool {
  (every counter in counters { @is_counter(last, counter) })
    and every index, quota in @problem.quotas {
      has_counter(counters, index)
        or supply_from(quota, @problem.items, @steps, @depth) == 0
        or (gain_at(quota, @problem.items, @steps, @depth) == 0 and not has_counter(last, index))
    }
}

spec fn Stage.held(self, path: [Bool]) -> List<Int> {
  paths.held(@problem.items, @steps, path, @depth)
}

spec fn Stage.settled_count(self, quota: Quota, count: Int) -> Int? {
  settled(count, supply_from(quota, @problem.items, @steps, @depth), quota.at_least, quota.at_most)
}

// What a tally should remember of a quota, for this path.
spec fn Stage.count_for(self, quota: Quota, path: [Bool]) -> Int? {
  @settled_count(quota, copies_in(quota.category, @problem.items, @held(path)))
}

// What a tally should remember of the item that's decided next.
spec fn Stage.added_for(self, path: [Bool]) -> Int? {
  step = @steps.get(@depth) else return 0
  item = try @problem.items.get(step.item)
  settled(@held(path)[step.item] - item.required, 2 * step.copies - 1, 0, most_added(item))
}

// The item's spare copies, as a Whole. They're negative only in a problem that's refused.
spec fn most_added(item: Item) -> Whole { max(item.spare(), 0) }

// The tally is this path's, or it's none and the path goes on to break a limit.
spec fn Stage.describes(self, path: [Bool], counters: [Counter], tally: Tally?) -> Bool {
  live = tally else return not keeps_limits(@problem, @steps, path)
  @problem.has_stock_for(@held(path))
    and @added_for(path) == live.added
    and live.counts.size == counters.size
    and (every at, counter in counters {
      @problem.quotas.get(counter.quota) is some(quota)
        and @count_for(quota, path) == live.counts[at]
    })
    and every index, quota in @problem.quotas {
      has_counter(counters, index) or @needs_no_counter(quota, path)
    }
}

// The path hasn't broken the quota, and either can't add to it any more or hasn't yet.
spec fn Stage.needs_no_counter(self, quota: Quota, path: [Bool]) -> Bool {
  @count_for(quota, path) is not none
    and (supply_from(quota, @problem.items, @steps, @depth) == 0
      or copies_in(quota.category, @problem.items, @held(path)) == required_copies(@problem, quota))
}

spec fn Stage.next_added(self, tally: Tally, is_added: Bool) -> Int? {
  step = try @steps.get(@depth)
  item = try @problem.items.get(step.item)
  settled(
    tally.added + if is_added { step.copies } else { 0 },
    step.copies - 1,
    0,
    most_added(item),
  )
}

spec fn Stage.next_count(self, tally: Tally, is_added: Bool, counter: Counter) -> Int? {
  quota = try @problem.quotas.get(counter.quota)
  so_far: Int = match counter.earlier {
    :in_tally(at) => try tally.counts.get(at)
    :required(count) => count
  }

  settled(
    so_far + if is_added { counter.gain } else { 0 },
    counter.supply,
    quota.at_least,
    quota.at_most,
  )
}

spec fn Stage.leads_to(
  self,
  tally: Tally,
  counters: [Counter],
  is_added: Bool,
  next: Tally?,
) -> Bool {
  live = next
    else return @next_added(tally, is_added) is none
      or any counter in counters { @next_count(tally, is_added, counter) is none }

  @next_added(tally, is_added) == live.added
    and live.counts.size == counters.size
    and every at, counter in counters { @next_count(tally, is_added, counter) == live.counts[at] }
}

spec fn Stage.starts_at(self, tally: Tally?) -> Bool {
  live = tally else return any quota in @problem.quotas { @count_for(quota, []) is none }
  live.added == 0
    and live.counts.is_empty()
    and every quota in @problem.quotas { @count_for(quota, []) is not none }
}

// The tallies between two layers, the counters that their counts belong to, and the least that's
// spent on the way to each.
spec data Level { counters: List<Counter>, tallies: List<Tally>, spent: List<Int> }

spec fn is_inside(tallies: [Tally], position: Size?) -> Bool {
  not (position is some(at) and at >= tallies.size)
}

spec fn tally_at(tallies: [Tally], position: Size?) -> Tally? { tallies.get(try position) }

spec fn is_over(budget: Int?, amount: Int) -> Bool { budget is some(most) and amount > most }

// The least that's spent on the way to the position is no more than this amount.
spec fn is_noted(spent: [Int], position: Size?, amount: Int) -> Bool {
  at = position else return true
  at < spent.size and spent[at] <= amount
}

// Each answer leads to the tally that follows from the one at `at`, unless no path can afford it.
spec fn Stage.is_fork_for(
  self,
  budget: Int?,
  level: Level,
  at: Int,
  fork: Fork,
  next: Level,
) -> Bool {
  (some(step), some(tally), some(spent)) =
    (@steps.get(@depth), level.tallies.get(at), level.spent.get(at)) else return false
  is_inside(next.tallies, fork.skip)
    and @leads_to(tally, next.counters, false, tally_at(next.tallies, fork.skip))
    and is_noted(next.spent, fork.skip, spent)
    and (is_over(budget, spent + step.cost)
      or (is_inside(next.tallies, fork.add)
        and @leads_to(tally, next.counters, true, tally_at(next.tallies, fork.add))
        and is_noted(next.spent, fork.add, spent + step.cost)))
}

spec fn Stage.is_layer_for(self, budget: Int?, level: Level, layer: Layer, next: Level) -> Bool {
  @steps.get(@depth) == layer.step
    and (level.tallies.is_empty() or @follows(level.counters, next.counters))
    and layer.forks.size == level.tallies.size
    and every at, fork in layer.forks { @is_fork_for(budget, level, at, fork, next) }
}

// `levels` has the tallies before each of these layers, and after the last.
spec fn are_linked(
  problem: Problem,
  steps: [Step],
  budget: Int?,
  layers: [Layer],
  levels: [Level],
) -> Bool {
  levels.size == layers.size + 1 and every depth, layer in layers {
    Stage { problem, steps, depth }.is_layer_for(budget, levels[depth], layer, levels[depth + 1])
  }
}

proof fn a_step_adds_its_gain(
  quota: Quota,
  items: [Item],
  steps: [Step],
  path: [Bool],
  depth: Int,
) {
  require 0 <= depth < steps.size
  claim copies_in(quota.category, items, paths.held(items, steps, path, depth + 1))
    == copies_in(quota.category, items, paths.held(items, steps, path, depth))
      + if path.get(depth) == true { gain_at(quota, items, steps, depth) } else { 0 }
}

proof fn a_count_grows_by_at_most_its_supply(
  quota: Quota,
  items: [Item],
  steps: [Step],
  path: [Bool],
  depth: Int,
) {
  require 0 <= depth <= steps.size

  spec now = copies_in(quota.category, items, paths.held(items, steps, path, depth))
  spec at_end = copies_in(quota.category, items, paths.held(items, steps, path, steps.size))
  claim now <= at_end <= now + supply_from(quota, items, steps, depth)

  decreases steps.size - depth

  if depth == steps.size { return }
  a_step_adds_its_gain(quota, items, steps, path, depth)
  a_count_grows_by_at_most_its_supply(quota, items, steps, path, depth + 1)
}

proof fn a_lost_quota_stays_lost(stage: Stage, path: [Bool]) {
  require stage.is_sound()
  claim every quota in stage.problem.quotas {
    if stage.count_for(quota, path) is none { not keeps_limits(stage.problem, stage.steps, path) }
  } by {
    a_count_grows_by_at_most_its_supply(quota, stage.problem.items, stage.steps, path, stage.depth)
  }
}

proof fn an_item_starts_at_its_required_copies(
  items: [Item],
  steps: [Step],
  path: [Bool],
  depth: Int,
  index: Int,
) {
  require paths.are_digits(items, steps), 0 <= depth <= steps.size, 0 <= index < items.size
  require paths.to_come(steps, depth, index) > 0, depth == 0 or steps[depth - 1].item != index
  claim paths.held(items, steps, path, depth)[index] == items[index].required
  decreases depth

  if depth == 0 { return }
  an_item_starts_at_its_required_copies(items, steps, path, depth - 1, index)
}

proof fn the_stock_is_tracked(stage: Stage, path: [Bool], tally: Tally) {
  require stage.is_sound(), stage.depth < stage.steps.size, path.size == stage.steps.size
  require stage.problem.has_stock_for(stage.held(path)), stage.added_for(path) == tally.added
  claim if stage.next_added(tally, path[stage.depth]) is some(added) {
    stage.next().added_for(path) == added and stage.problem.has_stock_for(stage.next().held(path))
  } else {
    not keeps_limits(stage.problem, stage.steps, path)
  }

  (items, steps, depth) = (stage.problem.items, stage.steps, stage.depth)
  paths.the_end_is_in_reach(items, steps, path, depth + 1)
  next = steps.get(depth + 1) else return
  if next.item != steps[depth].item {
    an_item_starts_at_its_required_copies(items, steps, path, depth + 1, next.item)
  }
}

proof fn a_counter_follows_its_path(
  stage: Stage,
  path: [Bool],
  last: [Counter],
  tally: Tally,
  counter: Counter,
) {
  require stage.is_sound(), stage.depth < stage.steps.size, path.size == stage.steps.size
  require stage.describes(path, last, tally), stage.is_counter(last, counter)

  spec quota = stage.problem.quotas[counter.quota]
  claim stage.next_count(tally, path[stage.depth], counter) == stage.next().count_for(quota, path)

  a_step_adds_its_gain(quota, stage.problem.items, stage.steps, path, stage.depth)
}

proof fn a_tally_follows_its_path(
  stage: Stage,
  path: [Bool],
  last: [Counter],
  tally: Tally,
  counters: [Counter],
  next: Tally?,
) {
  require stage.is_sound(), stage.depth < stage.steps.size, path.size == stage.steps.size
  require stage.describes(path, last, tally), stage.follows(last, counters)
  require stage.leads_to(tally, counters, path[stage.depth], next)
  claim stage.next().describes(path, counters, next)

  the_stock_is_tracked(stage, path, tally)
  a_lost_quota_stays_lost(stage.next(), path)
  prove every counter in counters {
    stage.next_count(tally, path[stage.depth], counter)
      == stage.next().count_for(stage.problem.quotas[counter.quota], path)
  } by {
    a_counter_follows_its_path(stage, path, last, tally, counter)
  }

  prove every index, quota in stage.problem.quotas {
    has_counter(counters, index) or stage.next().needs_no_counter(quota, path)
  } by {
    a_step_adds_its_gain(quota, stage.problem.items, stage.steps, path, stage.depth)
  }
}

proof fn the_first_tally_describes_any_path(stage: Stage, path: [Bool], tally: Tally?) {
  require stage.is_sound(), stage.depth == 0, stage.starts_at(tally)
  claim stage.describes(path, [], tally)

  a_lost_quota_stays_lost(stage, path)
}

proof fn a_path_ends_if_it_keeps_the_limits(
  stage: Stage,
  budget: Int?,
  diagram: Diagram,
  levels: [Level],
  position: Size?,
  spent: Int,
  path: [Bool],
) {
  require stage.is_sound(), path.size == stage.steps.size, diagram.layers.size == stage.steps.size
  require are_linked(stage.problem, stage.steps, budget, diagram.layers, levels)

  spec level = levels[stage.depth]

  require is_inside(level.tallies, position), is_noted(level.spent, position, spent)
  require not is_over(budget, spent + diagram.cost_from(stage.depth, path))
  require stage.describes(path, level.counters, tally_at(level.tallies, position))

  claim diagram.allows_from(stage.depth, position, path)
    == keeps_limits(stage.problem, stage.steps, path)

  decreases stage.steps.size - stage.depth

  at = position else return
  depth = stage.depth
  layer = diagram.layers.get(depth) else return
  next = layer.next(position, path[depth])
  below = levels[depth + 1]
  a_tally_follows_its_path(
    stage,
    path,
    level.counters,
    level.tallies[at],
    below.counters,
    tally_at(below.tallies, next),
  )
  price = if path[depth] { layer.step.cost } else { 0 }
  a_path_ends_if_it_keeps_the_limits(
    stage.next(),
    budget,
    diagram,
    levels,
    next,
    spent + price,
    path,
  )
}
