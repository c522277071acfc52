// A decision diagram of the choices that keep to the stock limits and the quotas.
//
// There's a layer for each step. Partial baskets that have the same tally can be finished in the
// same ways, so they share a fork. After the last layer, every path that's left meets at
// position 0.

part proofs/diagram

import ./category_totals { Totals }
import ./meter { Meter }
import ./plan { Step }
import ./problem { Item, Problem, Quota, Refusal, Whole, copies_in, required_of }
import ./proofs/paths
import ./quota_index { QuotaIndex, are_quotas_of }
import ./room { are_required_counts, required_copies, required_counts }

// Where each answer leads in the next layer, or none if it breaks a limit.
pub data Fork { skip: Size?, add: Size? }

pub data Layer { step: Step, forks: List<Fork> }

// `start` is a position in the first layer, or none if some quota plainly can't be met.
pub data Diagram { start: Size?, layers: List<Layer> }

// One answer at the fork that's at `from`, and what it costs.
pub data Branch { depth: Size, from: Size, to: Size?, is_added: Bool, cost: i128 } where cost >= 0

pub spec fn Diagram.fork_count(self) -> Int { @layers.sum(layer => layer.forks.size) }

pub spec fn Layer.next(self, position: Size?, is_added: Bool) -> Size? {
  fork = try @forks.get(try position)
  if is_added { fork.add } else { fork.skip }
}

// Whether a path's answers from `depth` on lead from this position to the end.
pub spec fn Diagram.allows_from(self, depth: Int, position: Size?, path: [Bool]) -> Bool {
  claim if result { position is not none }
  decreases @layers.size - depth

  if position is none { return false }
  layer = @layers.get(depth) else return true
  @allows_from(depth + 1, layer.next(position, path.get(depth) == true), path)
}

pub spec fn Diagram.cost_from(self, depth: Int, path: [Bool]) -> Int {
  claim result >= 0
  decreases @layers.size - depth

  layer = @layers.get(depth) else return 0
  @cost_from(depth + 1, path) + if path.get(depth) == true { layer.step.cost } else { 0 }
}

// What the limits need to know of a partial basket: the copies that were added of the item that's
// being decided, and a count for each of the last step's counters.
data Tally { added: Int, counts: List<Int> }

// A quota has a counter from the first step that adds to it until the last. At any other step it's
// the same for every partial basket, so it takes no room in a tally.
data Counter {
  quota: Size,
  earlier: Earlier,
  // What a yes to this step adds, and what the later steps could still add.
  gain: Whole,
  supply: i128,
}

// A count so far is at a position in the tally, or is just the required copies.
type Earlier = in_tally(Size) | required(i128)

pub spec fn keeps_limits(problem: Problem, steps: [Step], path: [Bool]) -> Bool {
  quantities = paths.held(problem.items, steps, path, steps.size)
  problem.has_stock_for(quantities) and problem.has_quotas_met_by(quantities)
}

// It has these steps, and a path reaches its end exactly when the basket keeps to the limits.
pub spec fn Diagram.is_for(self, problem: Problem, steps: [Step]) -> Bool {
  @layers.size == steps.size
    and (every depth, layer in @layers { layer.step == steps[depth] })
    and every path: List<Bool> {
      if path.size == steps.size {
        @allows_from(0, @start, path) == keeps_limits(problem, steps, path)
      }
    }
}

// The same, but just for the paths that cost no more than the budget.
pub spec fn Diagram.is_for_budget(self, problem: Problem, steps: [Step], budget: Int) -> Bool {
  @layers.size == steps.size
    and (every depth, layer in @layers { layer.step == steps[depth] })
    and every path: List<Bool> {
      if path.size == steps.size and @cost_from(0, path) <= budget {
        @allows_from(0, @start, path) == keeps_limits(problem, steps, path)
      }
    }
}

// Given a budget, it leaves out the forks that no path can afford to reach.
pub fn Diagram.new(
  problem: Problem,
  steps: [Step],
  edit meter: Meter,
  budget: Int? = none,
) -> Diagram fails Refusal {
  spec outset = Stage { problem, steps, depth: 0 }
  proved require outset.is_sound()
  claim succeeds or fails :too_large(_)
  claim if succeeds {
    if budget is some(most) {
      result.is_for_budget(problem, steps, most)
    } else {
      result.is_for(problem, steps)
    }
  }

  claim if succeeds { meter.has_counted(old meter, result.fork_count()) }

  // Each step has a fork at least, so a hopeless problem is refused before any are made.
  meter.check_forks(steps.size)
  quota_index = QuotaIndex(problem.quotas)
  required = required_counts(problem)

  // For each quota, the copies that the steps still to come could add to it.
  var supplies = all_supplies(problem, steps)
  var tallies = Set<Tally>(), counters = List<Counter>(), layers = List<Layer>()
  start = place(edit tallies, first_tally(problem, required, supplies, proof_only(steps)))

  // For each tally, the least that's spent on the way to it.
  var spent = List.filled(tallies.size, 0)
  spec first = Level { counters, tallies: tallies.keys(), spent }
  spec var levels: List<Level> = [first]
  for depth, step in steps {
    spec stage = Stage { problem, steps, depth }

    // Each fork so far leads to the tallies that follow from its own.
    invariant layers.size == depth and are_linked(problem, steps, budget, layers, levels)
    invariant levels[0] == first
      and levels[depth] == Level { counters, tallies: tallies.keys(), spent }
      and (tallies.is_empty() or stage.has_supplies(supplies))
    invariant meter.has_counted(old meter, layers.sum(layer => layer.forks.size))

    // Only forks are metered, so once every path has broken a limit, a step has to be cheap.
    if not tallies.is_empty() {
      touched = quota_index.quotas_of(problem.items[step.item], proof_only(problem.quotas))
      counters = next_counters(counters, step, touched, required, supplies, proof_only(stage))
      use_up(edit supplies, touched, step.copies)
    }

    var next = Set<Tally>(), next_spent = List<Int>(), forks = List<Fork>()
    for at in 0..tallies.size {
      invariant forks.size == at and (at > 0 or next.is_empty())
      invariant meter.has_counted(old meter, layers.sum(layer => layer.forks.size) + at)
      invariant every done, fork in forks {
        stage.is_fork_for(budget, levels[depth], done, fork, Level {
          counters,
          tallies: next.keys(),
          spent: next_spent,
        })
      }

      meter.add_fork(counters.size)
      tally = tallies.key_at(at)
      skip = place(edit next, tally.after(problem, step, counters, false, proof_only(stage)))
      keep_least(edit next_spent, skip, spent[at])

      var add: Size? = none
      if spent_after(spent[at], step, budget) is some(amount) {
        add = place(edit next, tally.after(problem, step, counters, true, proof_only(stage)))
        keep_least(edit next_spent, add, amount)
      }

      forks.push(Fork { skip, add })
    }

    if not forks.is_empty() { meter.end_layer() }
    layers.push(Layer { step, forks })
    spec levels = levels + [Level { counters, tallies: next.keys(), spent: next_spent }]
    (tallies, spent) = (next, next_spent)
  }

  diagram = Diagram { start, layers }
  prove every path: List<Bool> {
    if path.size == steps.size and not is_over(budget, diagram.cost_from(0, path)) {
      diagram.allows_from(0, start, path) == keeps_limits(problem, steps, path)
    }
  } by {
    the_first_tally_describes_any_path(outset, path, tally_at(first.tallies, start))
    a_path_ends_if_it_keeps_the_limits(outset, budget, diagram, levels, start, 0, path)
  }

  diagram
}

pub fn Diagram.branch(self, depth: Size, from: Size, is_added: Bool) -> Branch {
  layer = @layers[depth]
  fork = layer.forks[from]
  (to, cost) = if is_added { (fork.add, layer.step.cost) } else { (fork.skip, i128(0)) }
  Branch { depth, from, to, is_added, cost }
}

// How many positions there are after this many steps.
pub fn Diagram.width_at(self, depth: Size) -> Size { @layers.get(depth)?.forks.size else 1 }

// Takes some copies from the supplies at these positions.
fn use_up(edit supplies: [i128], positions: Set<Size>, copies: Whole) {
  claim every at in 0..supplies.size {
    supplies[at] == (old supplies)[at] - if positions.has(at) { copies } else { 0 }
  }

  for position in positions {
    invariant every at in 0..supplies.size {
      supplies[at]
        == (old supplies)[at] - if positions.has(at) and not _rest.has(at) { copies } else { 0 }
    }

    supplies[position] -= copies
  }
}

fn all_supplies(problem: Problem, steps: [Step]) -> List<i128> {
  claim Stage { problem, steps, depth: 0 }.has_supplies(result)

  var totals = Totals {}
  for depth, step in reverse steps {
    invariant every quota in problem.quotas {
      totals.get(quota.category) == supply_from(quota, problem.items, steps, depth)
    }

    totals.add(problem.items[step.item], step.copies)
  }

  problem.quotas.map(quota => totals.get(quota.category))
}

// The counters for a step that adds to the `touched` quotas, given those for the step before it.
fn next_counters(
  last: [Counter],
  step: Step,
  touched: Set<Size>,
  required: [i128],
  supplies: [i128],
  stage: ProofOnly<Stage>,
) -> List<Counter> {
  spec problem = stage.problem
  proved require stage.is_sound(), stage.steps.get(stage.depth) == step
  proved require are_quotas_of(problem.items[step.item], problem.quotas, touched)
  proved require are_required_counts(problem, required), stage.has_supplies(supplies)
  claim stage.follows(last, result)

  var counters = List<Counter>(), fresh = copy touched
  for at, Counter { quota, .. } in last {
    invariant every counter in counters { stage.is_counter(last, counter) }
    invariant every done in last[..at] {
      supplies[done.quota] == 0 or has_counter(counters, done.quota)
    }

    invariant every index: Size {
      fresh.has(index) == (touched.has(index) and not has_counter(last[..at], index))
    }

    fresh.swap_remove(quota)
    if supplies[quota] == 0 { continue }
    gain = if touched.has(quota) { step.copies } else { 0 }
    counters.push(Counter { quota, earlier: :in_tally(at), gain, supply: supplies[quota] - gain })
  }

  spec carried = counters
  for quota in fresh {
    invariant every counter in counters { stage.is_counter(last, counter) }
    invariant every index: Size {
      if has_counter(carried, index) or (fresh.has(index) and not _rest.has(index)) {
        has_counter(counters, index)
      }
    }

    (earlier, gain) = (Earlier.required(required[quota]), step.copies)
    counters.push(Counter { quota, earlier, gain, supply: supplies[quota] - gain })
  }

  counters
}

// Returns a tally's position, and adds it if it's new.
fn place(edit tallies: Set<Tally>, tally: Tally?) -> Size? {
  claim (old tallies).keys().is_prefix_of(tallies.keys())
  claim is_inside(tallies.keys(), result) and tally_at(tallies.keys(), result) == tally

  live = try tally
  if tallies.position(live) is some(known) { return known }
  tallies.add(live)
  tallies.size - 1
}

// What's been spent after a yes to the step, or none if that's over the budget. With no budget,
// nothing is counted as spent.
fn spent_after(spent: Int, step: Step, budget: Int?) -> Int? {
  most = budget else return spent
  if step.cost > most - spent { none } else { spent + Int(step.cost) }
}

// Records an amount that's spent on the way to a position, which may be the next new one.
fn keep_least(edit spent: List<Int>, position: Size?, amount: Int) {
  claim is_noted(spent, position, amount)
  claim every at, earlier in old spent { at < spent.size and spent[at] <= earlier }

  at = position else return
  if at == spent.size { spent.push(amount) } else { spent[at] = min(spent[at], amount) }
}

// The tally of the required copies alone.
fn first_tally(
  problem: Problem,
  required: [i128],
  supplies: [i128],
  steps: ProofOnly<List<Step>>,
) -> Tally? {
  spec stage = Stage { problem, steps, depth: 0 }
  proved require are_required_counts(problem, required), stage.has_supplies(supplies)
  claim stage.starts_at(result)

  for index, quota in problem.quotas {
    _ = try settle(required[index], supplies[index], quota.at_least, quota.at_most)
  }

  Tally { added: 0, counts: [] }
}

// The tally after one answer to a step.
fn Tally.after(
  self,
  problem: Problem,
  step: Step,
  counters: [Counter],
  is_added: Bool,
  stage: ProofOnly<Stage>,
) -> Tally? {
  proved require stage.problem == problem, stage.steps.get(stage.depth) == step
  claim stage.leads_to(self, counters, is_added, result)

  item = problem.items[step.item]
  copies = i128(@added) + if is_added { step.copies } else { 0 }

  // The item's smaller binary digits add up to one less than this one.
  added = try settle(copies, step.copies - 1, 0, item.spare())
  var counts = List<Int>()
  for counter in counters {
    so_far = match counter.earlier {
      :in_tally(at) => i128(@counts[at])
      :required(count) => count
    }

    quota = problem.quotas[counter.quota]
    count = so_far + if is_added { counter.gain } else { 0 }
    counts.push(try settle(count, counter.supply, quota.at_least, quota.at_most))
  }

  Tally { added, counts }
}

// What to remember of a count that may still grow by up to `supply`. It's none if the count can't
// end within its limits. All counts that are sure to are remembered as `least`, so that a limit
// stops multiplying the tallies as soon as it's out of danger.
fn settle(count: i128, supply: i128, least: Whole, most: Whole?) -> Int? {
  if count + supply < least { return none }
  if most is some(limit) {
    if count > limit { return none }
    if count + supply > limit { return Int(count) }
  }

  Int(min(count, least))
}
