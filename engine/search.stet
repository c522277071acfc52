// Tries the ways to count a problem, until one fits the table limit.
//
// Each try may use the whole limit, so it has to reuse the memory of the one before. The allocator
// can only be relied on for that if their rows are as wide. An item that's out of reach can widen
// the rows, so no table is ever built with one.

import ./diagram { Diagram }
import ./meter { Meter }
import ./nearest
import ./order { Ordering }
import ./plan { Plan }
import ./problem { Nearest, Problem, Refusal, Whole }
import ./reach { Cut, Shortcut }
import ./tabulation { Tabulation, bytes_of }

// `counted` is the problem that the table was built for.
pub data Found { counted: ProofOnly<Problem>, table: Tabulation }

pub spec fn Found.is_for(self, problem: Problem, table_limit: Int) -> Bool {
  @counted.has_baskets_of(problem)
    and @table.is_for(@counted)
    and @table.count.value() > 0
    and @table.completions.bytes() + bytes_of(@table.weighted) <= table_limit
}

// The second ordering numbers the baskets differently, so it's only used where it has to be.
pub fn tabulate(problem: Problem, table_limit: Whole) -> Found fails Refusal {
  proved require every item in problem.items { item.required <= item.stock }
  claim if succeeds { result.is_for(problem, table_limit) }
  claim if fails refusal { refusal.is_true_of(problem) }
  claim every quantities: List<Int> {
    if problem.allows(quantities) { succeeds or fails :too_large(_) }
  }

  in_order(problem, table_limit, :smallest_first) catch refusal {
    if refusal is not :too_large(_) or not order.has_crossing(problem) { fail refusal }
    in_order(problem, table_limit, :crossing_last)
  }
}

fn in_order(problem: Problem, table_limit: Whole, ordering: Ordering) -> Found fails Refusal {
  proved require every item in problem.items { item.required <= item.stock }
  claim if succeeds { result.is_for(problem, table_limit) }
  claim if fails refusal { refusal.is_true_of(problem) }
  claim every quantities: List<Int> {
    if problem.allows(quantities) { succeeds or fails :too_large(_) }
  }

  out = reach.find(problem) else {
    table = Tabulation(problem, table_limit, :all_totals, ordering)
    if table.count.is_zero() {
      fail :no_basket(nearest.totals(table.plan, table.diagram, proof_only(problem)))
    }

    return Found { counted: proof_only(problem), table }
  }

  var refused: Problem? = none
  for cut in Cut.all {
    Shortcut { problem: simpler, extent } = take out.shortcut(problem, cut)
    if refused == simpler { continue }
    table = Tabulation(simpler, table_limit, extent, ordering) catch _ {
      refused = simpler
      continue
    }

    if not table.count.is_zero() { return Found { counted: proof_only(simpler), table } }

    // A shortcut's nearest totals may differ, so they come from the problem as it was given.
    _ = take table
    fail :no_basket(nearest_totals(problem, table_limit, ordering))
  }

  fail :too_large(table_limit)
}

// These need a diagram, but no table.
fn nearest_totals(problem: Problem, table_limit: Whole, ordering: Ordering) -> Nearest
    fails Refusal {
  proved require every quantities: List<Int> { not problem.allows(quantities) }
  claim if succeeds {
    problem.has_nearest_below(result.below) and problem.has_nearest_above(result.above)
  }

  claim if fails refusal { refusal.is_true_of(problem) }

  plan = Plan(problem, table_limit, ordering)
  var meter = Meter(table_limit, plan.budget)
  nearest.totals(plan, Diagram(problem, plan.steps, edit meter), proof_only(problem))
}
