// A decision diagram of the choices that keep to the stock limits and the quotas, whatever they
// cost.
//
// There's a layer for each step. Partial baskets that have the same tally can be finished in the
// same ways, so they share a fork. After the last layer, every path that's left meets at
// position 0.

part proofs/diagram

import ./meter { Meter }
import ./plan { Step }
import ./problem { Item, Problem, Quota, Refusal, Whole, copies_in, required_of }
import ./proofs/paths
import ./quota_index { QuotaIndex }

// Where each answer leads in the next layer, or none if it breaks a limit.
pub data Fork { skip: Size?, add: Size? }

pub data Layer { step: Step, forks: List<Fork> }

// `start` is a position in the first layer, or none if some quota plainly can't be met.
pub data Diagram { start: Size?, layers: List<Layer> }

pub spec fn Diagram.fork_count(self) -> Int { @layers.sum(layer => layer.forks.size) }

pub spec fn Layer.next(self, position: Size?, is_added: Bool) -> Size? {
  fork = try @forks.get(try position)
  if is_added { fork.add } else { fork.skip }
}

// Whether a path's answers from `depth` on lead from this position to the end.
pub spec fn Diagram.allows_from(self, depth: Int, position: Size?, path: [Bool]) -> Bool {
  claim if result { position is not none }
  decreases @layers.size - depth

  if position is none { return false }
  layer = @layers.get(depth) else return true
  @allows_from(depth + 1, layer.next(position, path.get(depth) == true), path)
}

pub spec fn Diagram.cost_from(self, depth: Int, path: [Bool]) -> Int {
  claim result >= 0
  decreases @layers.size - depth

  layer = @layers.get(depth) else return 0
  @cost_from(depth + 1, path) + if path.get(depth) == true { layer.step.cost } else { 0 }
}

// What the limits need to know of a partial basket: the copies that were added of the item that's
// being decided, and a count for each quota.
data Tally { added: Int, counts: List<Int> }

// What a yes to a step adds to each quota, and what the later steps could still add.
data Change { step: Step, gains: [Whole], supplies: [i128] }

pub spec fn keeps_limits(problem: Problem, steps: [Step], path: [Bool]) -> Bool {
  quantities = paths.held(problem.items, steps, path, steps.size)
  problem.has_stock_for(quantities) and problem.has_quotas_met_by(quantities)
}

// It has these steps, and a path reaches its end exactly when the basket keeps to the limits.
pub spec fn Diagram.is_for(self, problem: Problem, steps: [Step]) -> Bool {
  @layers.size == steps.size
    and (every depth, layer in @layers { layer.step == steps[depth] })
    and every path: List<Bool> {
      if path.size == steps.size {
        @allows_from(0, @start, path) == keeps_limits(problem, steps, path)
      }
    }
}

pub fn Diagram.new(problem: Problem, steps: [Step], edit meter: Meter) -> Diagram fails Refusal {
  spec outset = Stage { problem, steps, depth: 0 }
  proved require outset.is_sound()
  claim if succeeds { result.is_for(problem, steps) } else { fails :too_large(_) }
  claim if succeeds { meter.has_counted(old meter, result.fork_count()) }

  // Each step has a fork at least, so a hopeless problem is refused before any are made.
  meter.check_room(steps.size)
  quota_index = QuotaIndex(problem.quotas)

  // For each quota, the copies that the steps still to come could add to it.
  var supplies = all_supplies(problem, quota_index, steps)
  var tallies = Set<Tally>(), layers = List<Layer>()
  start = place(edit tallies, first_tally(problem, quota_index, supplies, proof_only(steps)))
  spec var levels: List<List<Tally>> = [tallies.keys()]
  spec first = tallies.keys()
  for depth, step in steps {
    spec stage = Stage { problem, steps, depth }

    // Each fork so far leads to the tallies that follow from its own.
    invariant layers.size == depth and are_linked(problem, steps, layers, levels)
    invariant levels[0] == first
      and levels[depth] == tallies.keys()
      and stage.has_supplies(supplies)
    invariant meter.has_counted(old meter, layers.sum(layer => layer.forks.size))

    touched = quota_index.quotas_of(problem.items[step.item], proof_only(problem.quotas))
    gains: List<Whole> =
      List.filled_by(supplies.size, index => if touched.has(index) { step.copies } else { 0 })
    add_to_each(edit supplies, touched, -step.copies)

    change = Change { step, gains, supplies }
    var next = Set<Tally>(), forks = List<Fork>()
    for at in 0..tallies.size {
      invariant forks.size == at
      invariant meter.has_counted(old meter, layers.sum(layer => layer.forks.size) + at)
      invariant every done, fork in forks {
        stage.is_fork_for(tallies.keys()[done], fork, next.keys())
      }

      meter.add_fork()
      tally = tallies.key_at(at)
      skip = place(edit next, tally.after(problem, change, false, proof_only(stage)))
      add = place(edit next, tally.after(problem, change, true, proof_only(stage)))
      forks.push(Fork { skip, add })
    }

    layers.push(Layer { step, forks })
    spec levels = levels + [next.keys()]
    tallies = next
  }

  diagram = Diagram { start, layers }
  prove every path: List<Bool> {
    if path.size == steps.size {
      diagram.allows_from(0, start, path) == keeps_limits(problem, steps, path)
    }
  } by {
    the_first_tally_describes_any_path(outset, path, tally_at(first, start))
    a_path_ends_if_it_keeps_the_limits(outset, diagram, levels, start, path)
  }

  diagram
}

// How many positions there are after this many steps.
pub fn Diagram.width_at(self, depth: Size) -> Size { @layers.get(depth)?.forks.size else 1 }

// Adds an amount to the counts at these positions.
fn add_to_each(edit counts: [i128], positions: Set<Size>, amount: Int) {
  claim every at in 0..counts.size {
    counts[at] == (old counts)[at] + if positions.has(at) { amount } else { 0 }
  }

  for position in positions {
    invariant every at in 0..counts.size {
      counts[at]
        == (old counts)[at] + if positions.has(at) and not _rest.has(at) { amount } else { 0 }
    }

    counts[position] += amount
  }
}

fn all_supplies(problem: Problem, quota_index: QuotaIndex, steps: [Step]) -> List<i128> {
  proved require quota_index.is_for(problem.quotas)
  claim Stage { problem, steps, depth: 0 }.has_supplies(result)

  var supplies = List.filled(problem.quotas.size, i128(0))
  for depth, step in reverse steps {
    invariant Stage { problem, steps, depth }.has_supplies(supplies)

    touched = quota_index.quotas_of(problem.items[step.item], proof_only(problem.quotas))
    add_to_each(edit supplies, touched, step.copies)
  }

  supplies
}

// For each quota, the required copies that count toward it.
fn required_counts(problem: Problem, quota_index: QuotaIndex) -> List<i128> {
  spec required = required_of(problem.items)
  proved require quota_index.is_for(problem.quotas)
  claim result.size == problem.quotas.size and every index, quota in problem.quotas {
    result[index] == copies_in(quota.category, problem.items, required)
  }

  var counts = List.filled(problem.quotas.size, i128(0))
  for at, item in problem.items {
    invariant counts.size == problem.quotas.size and every index, quota in problem.quotas {
      counts[index] == copies_in(quota.category, problem.items[..at], required)
    }

    add_to_each(edit counts, quota_index.quotas_of(item, proof_only(problem.quotas)), item.required)
  }

  counts
}

// Returns a tally's position, and adds it if it's new.
fn place(edit tallies: Set<Tally>, tally: Tally?) -> Size? {
  claim (old tallies).keys().is_prefix_of(tallies.keys())
  claim is_inside(tallies.keys(), result) and tally_at(tallies.keys(), result) == tally

  live = try tally
  if tallies.position(live) is some(known) { return known }
  tallies.add(live)
  tallies.size - 1
}

// The tally of the required copies alone.
fn first_tally(
  problem: Problem,
  quota_index: QuotaIndex,
  supplies: [i128],
  steps: ProofOnly<List<Step>>,
) -> Tally? {
  spec stage = Stage { problem, steps, depth: 0 }
  proved require stage.has_supplies(supplies), quota_index.is_for(problem.quotas)
  claim stage.starts_at(result)

  required = required_counts(problem, quota_index)
  var counts = List<Int>()
  for index, quota in problem.quotas {
    counts.push(try settle(required[index], supplies[index], quota.at_least, quota.at_most))
  }

  Tally { added: 0, counts }
}

// The tally after one answer to a step.
fn Tally.after(
  self,
  problem: Problem,
  change: Change,
  is_added: Bool,
  stage: ProofOnly<Stage>,
) -> Tally? {
  proved require change.is_at(problem, stage)
  claim stage.leads_to(self, is_added, result)

  Change { step, gains, supplies } = change
  item = problem.items[step.item]
  copies = i128(@added) + if is_added { step.copies } else { 0 }

  // The item's smaller binary digits add up to one less than this one.
  added = try settle(copies, step.copies - 1, 0, item.stock - item.required)
  var counts = List<Int>()
  for index, quota in problem.quotas {
    count = i128(@counts[index]) + if is_added { gains[index] } else { 0 }
    counts.push(try settle(count, supplies[index], quota.at_least, quota.at_most))
  }

  Tally { added, counts }
}

// What to remember of a count that may still grow by up to `supply`. It's none if the count can't
// end within its limits. All counts that are sure to are remembered as `least`, so that a limit
// stops multiplying the tallies as soon as it's out of danger.
fn settle(count: i128, supply: i128, least: Whole, most: Whole?) -> Int? {
  if count + supply < least { return none }
  if most is some(limit) {
    if count > limit { return none }
    if count + supply > limit { return Int(count) }
  }

  Int(min(count, least))
}
