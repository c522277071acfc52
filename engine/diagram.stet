// A decision diagram of the choices that keep to the stock limits and the quotas, whatever they
// cost.
//
// There's a layer for each step. Partial baskets that have the same tally can be finished in the
// same ways, so they share a fork. After the last layer, every path that's left meets at
// position 0.

import ./meter { Meter }
import ./plan { Step }
import ./problem { Item, Problem, Quota, Refusal, Whole }

// Where each answer leads in the next layer, or none if it breaks a limit.
pub data Fork { skip: Size?, add: Size? }

pub data Layer { step: Step, forks: List<Fork> }

// `start` is a position in the first layer, or none if some quota plainly can't be met.
pub data Diagram { start: Size?, layers: List<Layer> }

pub spec fn Layer.next(self, position: Size?, is_added: Bool) -> Size? {
  fork = try @forks.get(try position)
  if is_added { fork.add } else { fork.skip }
}

// Whether a path's answers from `depth` on lead from this position to the end.
pub spec fn Diagram.allows_from(self, depth: Int, position: Size?, path: [Bool]) -> Bool {
  claim if result { position is not none }
  decreases @layers.size - depth

  if position is none { return false }
  layer = @layers.get(depth) else return true
  @allows_from(depth + 1, layer.next(position, path.get(depth) == true), path)
}

pub spec fn Diagram.cost_from(self, depth: Int, path: [Bool]) -> Int {
  claim result >= 0
  decreases @layers.size - depth

  layer = @layers.get(depth) else return 0
  @cost_from(depth + 1, path) + if path.get(depth) == true { layer.step.cost } else { 0 }
}

// What the limits need to know of a partial basket: the copies that were added of the item that's
// being decided, and a count for each quota.
data Tally { added: Int, counts: List<Int> }

pub fn Diagram.new(problem: Problem, steps: [Step], edit meter: Meter) -> Diagram fails Refusal {
  // The supplies take time for each step and quota, so a hopeless problem is refused before them.
  meter.check_room(steps.size)

  // For each quota, the copies that the steps still to come could add to it.
  var supplies = problem.quotas.map(quota => supply(quota, problem.items, steps))
  var tallies = Set<Tally>(), layers = List<Layer>()
  start = place(edit tallies, first_tally(problem, supplies))
  for step in steps {
    item = problem.items[step.item]
    gains = problem.quotas.map(quota => share(quota, item, step.copies))
    for index, gain in gains { supplies[index] -= gain }

    var next = Set<Tally>(), forks = List<Fork>()
    for tally in tallies {
      meter.add_fork()
      skip = place(edit next, tally.after(problem, step, gains, supplies, false))
      add = place(edit next, tally.after(problem, step, gains, supplies, true))
      forks.push(Fork { skip, add })
    }

    layers.push(Layer { step, forks })
    tallies = next
  }

  Diagram { start, layers }
}

// How many positions there are after this many steps.
pub fn Diagram.width_at(self, depth: Size) -> Size { @layers.get(depth)?.forks.size else 1 }

// How many of these copies of an item count toward the quota.
fn share(quota: Quota, item: Item, copies: Whole) -> Whole {
  if item.categories.has(quota.category) { copies } else { 0 }
}

fn supply(quota: Quota, items: [Item], steps: [Step]) -> i128 {
  var total: i128 = 0
  for step in steps { total += share(quota, items[step.item], step.copies) }
  total
}

// Returns a tally's position, and adds it if it's new.
fn place(edit tallies: Set<Tally>, tally: Tally?) -> Size? {
  live = try tally
  if tallies.position(live) is some(known) { return known }
  tallies.add(live)
  tallies.size - 1
}

// The tally of the required copies alone.
fn first_tally(problem: Problem, supplies: [i128]) -> Tally? {
  var counts = List<Int>()
  for index, quota in problem.quotas {
    var count: i128 = 0
    for item in problem.items { count += share(quota, item, item.required) }
    counts.push(try settle(count, supplies[index], quota.at_least, quota.at_most))
  }

  Tally { added: 0, counts }
}

// The tally after one answer to a step. `gains` has what a yes adds to each quota.
fn Tally.after(
  self,
  problem: Problem,
  step: Step,
  gains: [Whole],
  supplies: [i128],
  is_added: Bool,
) -> Tally? {
  item = problem.items[step.item]
  copies = i128(@added) + if is_added { step.copies } else { 0 }

  // The item's smaller binary digits add up to one less than this one.
  added = try settle(copies, step.copies - 1, 0, item.stock - item.required)
  var counts = List<Int>()
  for index, quota in problem.quotas {
    count = i128(@counts[index]) + if is_added { gains[index] } else { 0 }
    counts.push(try settle(count, supplies[index], quota.at_least, quota.at_most))
  }

  Tally { added, counts }
}

// What to remember of a count that may still grow by up to `supply`. It's none if the count can't
// end within its limits. All counts that are sure to are remembered as `least`, so that a limit
// stops multiplying the tallies as soon as it's out of danger.
fn settle(count: i128, supply: i128, least: Whole, most: Whole?) -> Int? {
  if count + supply < least { return none }
  if most is some(limit) {
    if count > limit { return none }
    if count + supply > limit { return Int(count) }
  }

  Int(min(count, least))
}
