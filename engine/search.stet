// Tries the ways to count a problem, until one fits the table limit. These are the tries, in order:
//
// 1. With the items in their usual order, there's a try for each case of `Kept`, below. If nothing
//    is out of reach, there's just one instead, of the problem as it was given.
// 2. If those are all too large and some categories cross, they're made again, with the category
//    that crosses the most others left open. If none cross, that would be the same order.
//
// Each try may number the baskets differently, so changing their order changes what a seed gives.
//
// Each may also use the whole limit, so it has to reuse the memory of the one before. The allocator
// can only be relied on for that if their rows are as wide. An item that's out of reach can widen
// the rows, so every try sells those out.

import ./diagram { Diagram }
import ./meter { Meter }
import ./nearest
import ./order { Ordering }
import ./plan { Plan }
import ./problem { Problem, Refusal, Whole }
import ./reach { OutOfReach }
import ./tabulation { Extent, Tabulation, bytes_of }

// What a try keeps of the items and limits that are out of reach, and how much of it is counted.
table Kept         | extent: Extent {
  // This costs what the problem would if they'd never been listed, so it's usually the smallest. A
  // limit that's gone may have kept crossing categories small, so now the budget has to.
  nothing          | :within_budget

  // Their categories still put the items in order, and that order may happen to be cheaper. It's
  // what a caller would get by taking away the stock and the limits themselves.
  order            | :all_totals

  // This is the problem as it was given, but with no more steps or columns. So it fits wherever
  // that does.
  order_and_limits | :all_totals
}

// `counted` is the problem that the table was built for.
pub data Found { counted: ProofOnly<Problem>, table: Tabulation }

pub spec fn Found.is_for(self, problem: Problem, table_limit: Int) -> Bool {
  @counted.has_baskets_of(problem)
    and @table.is_for(@counted)
    and @table.completions.bytes() + bytes_of(@table.weighted) <= table_limit
}

// The problem's ranges have to have been checked.
pub fn tabulate(problem: Problem, table_limit: Whole) -> Found fails Refusal {
  proved require every item in problem.items { item.required <= item.stock }
  claim if succeeds {
    result.is_for(problem, table_limit) and result.table.count.value() > 0
  }

  claim if fails refusal { refusal.is_true_of(problem) }
  claim every quantities: List<Int> {
    if problem.allows(quantities) { succeeds or fails :too_large(_) }
  }

  in_order(problem, table_limit, :smallest_first) catch refusal {
    if refusal is not :too_large(_) or not order.has_crossing(problem) { fail refusal }
    in_order(problem, table_limit, :crossing_last)
  }
}

// Makes the tries for one order of the items.
fn in_order(problem: Problem, table_limit: Whole, ordering: Ordering) -> Found fails Refusal {
  proved require every item in problem.items { item.required <= item.stock }
  claim if succeeds {
    result.is_for(problem, table_limit) and result.table.count.value() > 0
  }

  claim if fails refusal { refusal.is_true_of(problem) }
  claim every quantities: List<Int> {
    if problem.allows(quantities) { succeeds or fails :too_large(_) }
  }

  out_of_reach = reach.find(problem)
  found = if out_of_reach is some(out) {
    first_that_fits(problem, out, table_limit, ordering)
  } else {
    table = Tabulation(problem, table_limit, :all_totals, ordering)
    Found { counted: proof_only(problem), table }
  }

  if not found.table.count.is_zero() { return found }

  // The nearest totals may use what's out of reach, so they need the whole problem's diagram.
  (plan, diagram) = if out_of_reach is none {
    (take found.table.plan, take found.table.diagram)
  } else {
    // A new diagram may take the whole limit too, so the table has to be freed first.
    _ = take found
    diagram_of(problem, table_limit, ordering)
  }

  fail :no_basket(nearest.totals(plan, diagram, proof_only(problem)))
}

// Every try has the same baskets, so the first that fits is the last, even if it counts none.
fn first_that_fits(
  problem: Problem,
  out: OutOfReach,
  table_limit: Whole,
  ordering: Ordering,
) -> Found fails Refusal {
  proved require out.is_for(problem), every item in problem.items { item.required <= item.stock }
  claim if succeeds { result.is_for(problem, table_limit) } else { fails :too_large(_) }
  claim every quantities: List<Int> {
    if succeeds and problem.allows(quantities) { result.table.count.value() > 0 }
  }

  var refused: Problem? = none
  for kept in Kept.all {
    simpler = simplified(problem, out, kept)

    // If there was nothing more to keep, it would only be refused again, since no extent is smaller
    // than the one before.
    if refused == simpler { continue }

    // Size is the only reason left to refuse it. The ranges have been checked, and nothing is found
    // to be out of reach if the required copies cost more than an Int holds.
    table = Tabulation(simpler, table_limit, kept.extent, ordering) catch _ {
      refused = simpler
      continue
    }

    return Found { counted: proof_only(simpler), table }
  }

  fail :too_large(table_limit)
}

fn simplified(problem: Problem, out: OutOfReach, kept: Kept) -> Problem {
  proved require out.is_for(problem), every item in problem.items { item.required <= item.stock }
  claim result.has_baskets_of(problem)

  match kept {
    :nothing => out.unlisted(out.trimmed(problem))
    :order => out.trimmed(problem)
    :order_and_limits => out.sold_out(problem)
  }
}

// A plan and a diagram that cover every total, with no table.
fn diagram_of(problem: Problem, table_limit: Whole, ordering: Ordering) -> (Plan, Diagram)
    fails Refusal {
  claim if succeeds {
    result.0.is_for(problem) and result.1.is_for(problem, result.0.steps)
  }

  claim if fails refusal { refusal.is_true_of(problem) }

  plan = Plan(problem, table_limit, ordering)
  var meter = Meter(table_limit, plan.budget)
  diagram = Diagram(problem, plan.steps, edit meter)
  (plan, diagram)
}
