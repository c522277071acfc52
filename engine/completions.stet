// The table: how many ways there are to finish a basket from each fork, with each amount of the
// budget left. It hands out *tickets* to the valid baskets, from 0 up, with those that skip a step
// before those that take it.
//
// Each way counts as many times as the product of its multipliers. So a basket has a run of
// tickets, whose length is in proportion to its weight. With an even weighting it has just one,
// which is the basket's number.

part proofs/completions

import big { Nat }
import ./diagram { Branch, Diagram }
import ./meter { Meter }
import ./plan { Plan }
import ./problem { Refusal }
import ./row { Row }
import ./weighting { Weighting }

// A row for each fork of each layer, and then one for the end.
pub type Completions { pub readonly weighting: Weighting, rows: List<List<Row>> }

// A path has an answer for each step. It's accepted if it reaches the end and spends a valid
// amount.
pub spec fn accepts(plan: Plan, diagram: Diagram, weighting: Weighting, path: [Bool]) -> Bool {
  path.size == diagram.layers.size and finishes(outset(plan, diagram, weighting), path)
}

pub spec fn path_count(plan: Plan, diagram: Diagram, weighting: Weighting) -> Int {
  ways_from(outset(plan, diagram, weighting))
}

pub spec fn Completions.is_for(self, plan: Plan, diagram: Diagram) -> Bool {
  every depth, level in @rows { is_level_right(plan, diagram, @weighting, depth, level) }
}

// The memory that its numbers take.
pub spec fn Completions.bytes(self) -> Int { @rows.sum(level => bytes_of(level)) }

pub spec fn bytes_of(rows: [Row]) -> Int { rows.sum(row => row.bytes()) }

pub fn Completions.new(
  plan: Plan,
  diagram: Diagram,
  take weighting: Weighting,
  edit meter: Meter,
) -> Completions fails Refusal {
  claim if succeeds {
    result.is_for(plan, diagram) and result.weighting == old weighting
  } else {
    fails :too_large(_)
  }

  // It counts every plane but the first of each row, which the meter already has.
  spec first_plane = 8 * plan.columns()
  claim if succeeds and (old meter).covers(plan.columns()) {
    result.bytes() + meter.room() <= (old meter).room() + first_plane * (diagram.fork_count() + 1)
  }

  columns = plan.columns()
  var rows = List.filled(diagram.layers.size, List<Row>())
  rows.push([Row.ones(max(min(plan.leeway, plan.budget) + 1, 0))])
  for depth, layer in reverse diagram.layers {
    invariant every done in depth..rows.size {
      is_level_right(plan, diagram, weighting, done, rows[done])
    }

    invariant if meter.covers(columns) {
      rows[depth..].sum(level => bytes_of(level)) + meter.room()
        <= (old meter).room()
          + first_plane * (diagram.layers[depth..].sum(each => each.forks.size) + 1)
    }

    below = rows[depth + 1]
    nowhere = Row.zero()
    var level = List<Row>()
    spec room = meter.room()
    for at, fork in layer.forks {
      invariant level.size == at and is_level_right(plan, diagram, weighting, depth, level)
      invariant if meter.covers(columns) {
        bytes_of(level) + meter.room() <= room + first_plane * at
      }

      skipped = if fork.skip is some(next) { below[next] } else { nowhere }
      added = if fork.add is some(next) { below[next] } else { nowhere }
      row = if weighting.is_even() {
        skipped.plus_shifted(added, layer.step.cost, columns)
      } else {
        by_skip = weighting.scaled(skipped, diagram.branch(depth, at, false), :left_after, plan)
        by_add = weighting.scaled(added, diagram.branch(depth, at, true), :left_after, plan)
        by_skip.plus_shifted(by_add, layer.step.cost, columns)
      }

      prove is_row_right(plan, diagram, weighting, depth + 1, fork.skip, skipped)
      prove is_row_right(plan, diagram, weighting, depth + 1, fork.add, added)
      prove is_row_right(plan, diagram, weighting, depth, at, row)

      // Its first plane was counted with the fork.
      if row.plane_count() > 1 { meter.add_planes(row.plane_count() - 1) }
      level.push(row)
    }

    rows[depth] = level
  }

  Completions { weighting, rows }
}

// The number of valid paths through the whole diagram, each counted once for each of its tickets.
pub fn Completions.count(self, plan: Plan, diagram: Diagram) -> Nat {
  claim if @is_for(plan, diagram) { result.value() == path_count(plan, diagram, @weighting) }

  @ways(0, diagram.start, plan.budget)
}

// The answer to each step, for the path that has this ticket. It has to be less than `count`.
pub fn Completions.path_at(self, plan: Plan, diagram: Diagram, ticket: Nat) -> List<Bool> {
  proved require @is_for(plan, diagram), ticket.value() < path_count(plan, diagram, @weighting)
  claim accepts(plan, diagram, @weighting, result)
  claim has_ticket(outset(plan, diagram, @weighting), result, ticket.value())
  claim result == path_from(outset(plan, diagram, @weighting), ticket.value())

  is_weighted = not @weighting.is_even()
  var path = List<Bool>(), position = diagram.start, left = plan.budget, rest = copy ticket
  for depth, layer in diagram.layers {
    spec walk = Walk { diagram, weighting: @weighting, leeway: plan.leeway, depth, position, left }

    invariant path.size == depth and left <= plan.budget and rest.value() < ways_from(walk)
    invariant path + path_from(walk, rest.value())
      == path_from(outset(plan, diagram, @weighting), ticket.value())

    proof the_rest_is_in_range(walk, rest.value())
    spec whole = rest.value()
    at = position else panic("a path with completions has a next fork")
    fork = layer.forks[at]
    var skips = @ways(depth + 1, fork.skip, left)
    if is_weighted {
      skips = @weighting.multiply(skips, diagram.branch(depth, at, false), left)
    }

    past_skips = rest.checked_sub(skips)
    is_added = past_skips is not none
    prove is_added == walk.answer(rest.value())
    path.push(is_added)
    if take past_skips is some(smaller) { rest = smaller }
    if is_weighted {
      rest = @weighting.divide(rest, diagram.branch(depth, at, is_added), left)
    }

    prove rest.value() == walk.rest(whole)
    (position, left) = if is_added {
      (fork.add, Int(left - layer.step.cost))
    } else {
      (fork.skip, left)
    }
  }

  proof a_ticket_has_a_path(outset(plan, diagram, @weighting), ticket.value(), path)
  path
}

pub fn Completions.row(self, depth: Size, at: Size) -> read Row { @rows[depth][at] }

fn Completions.ways(self, depth: Size, position: Size?, left: Int) -> Nat {
  if position is some(at) { @rows[depth][at].cell(left) } else { Nat.zero() }
}
