// Counts one problem's baskets under a table limit, and keeps what's needed to number them.

import big { Nat }
import ./appearances
import ./completions { Completions, path_count }
import ./diagram { Diagram }
import ./factors { Factors }
import ./forecast { Forecast }
import ./meter { Meter }
import ./order { Ordering }
import ./plan { Plan }
import ./problem { Problem, Refusal, Weights, Whole, weights_of }
import ./proofs/numbering
import ./weighting { Weighting }

// The totals that the diagram covers. The nearest total above the range needs them all.
pub type Extent = within_budget | all_totals

pub data Tabulation {
  count: Nat,
  plan: Plan,
  diagram: Diagram,
  completions: Completions,
  // A second table, for the draws and the chances. It's none if the weights are even.
  weighted: Completions?,
}

pub spec fn Tabulation.is_for(self, problem: Problem) -> Bool {
  @plan.is_for(problem)
    and @diagram.is_for_budget(problem, @plan.steps, @plan.budget)
    and @completions.is_for(@plan, @diagram)
    and @completions.weighting == weighting.even
    and @count.value() == path_count(@plan, @diagram, weighting.even)
    and (@count.value() == 0 or is_weighed(@weighted, weights_of(problem), @plan, @diagram))
}

// There's a table for these weights, or they're even. There's none if they all equal the divisor.
pub spec fn is_weighed(
  weighted: Completions?,
  weights: Weights,
  plan: Plan,
  diagram: Diagram,
) -> Bool {
  table = weighted else return weighting.even.is_for(weights, plan, diagram)
  table.is_for(plan, diagram)
    and table.weighting.is_for(weights, plan, diagram)
    and not weights.are_all_even()
}

// The memory that a weighted table's numbers and exponents take.
pub spec fn bytes_of(weighted: Completions?) -> Int {
  table = weighted else return 0
  table.bytes() + table.weighting.bytes()
}

pub fn Tabulation.new(
  problem: Problem,
  table_limit: Whole,
  extent: Extent,
  ordering: Ordering = :smallest_first,
) -> Tabulation fails Refusal {
  claim if succeeds {
    result.is_for(problem) and result.completions.bytes() + bytes_of(result.weighted) <= table_limit
  }

  claim if succeeds and extent is :all_totals { result.diagram.is_for(problem, result.plan.steps) }
  claim if fails refusal { refusal.is_true_of(problem) }
  claim every quantities: List<Int> {
    if problem.allows(quantities) {
      if succeeds { result.count.value() > 0 } else { fails :too_large(_) }
    }
  }

  plan = Plan(problem, table_limit, ordering)
  var meter = Meter(table_limit, plan.budget)
  budget: Int? = if extent is :within_budget { plan.budget } else { none }
  diagram = Diagram(problem, plan.steps, edit meter, budget)
  meter.add_planes(appearances.working_planes(diagram))
  completions = Completions(plan, diagram, weighting.even, edit meter)
  count = completions.count(plan, diagram)
  prove every quantities: List<Int> {
    if problem.allows(quantities) { count.value() > 0 }
  } by {
    numbering.a_basket_has_a_run(problem, plan, diagram, weighting.even, quantities)
  }

  // A problem that has no basket isn't weighed, so that weights can't change its refusal.
  weighted = if count.is_zero() { none } else { weigh(problem, plan, diagram, edit meter) }
  Tabulation { count, plan, diagram, completions, weighted }
}

fn weigh(problem: Problem, plan: Plan, diagram: Diagram, edit meter: Meter) -> Completions?
    fails Refusal {
  claim if succeeds {
    is_weighed(result, weights_of(problem), plan, diagram)
  } else {
    fails :too_large(_)
  }

  claim if succeeds and (old meter).covers(max(plan.budget + 1, 0)) {
    bytes_of(result) + meter.room() <= (old meter).room()
  }

  if factors.are_even(problem, diagram, plan.budget) { return none }
  scales = Weighting(Factors(problem, diagram, plan.budget), plan, diagram, edit meter)
  Forecast { planes, limbs } = Forecast(scales, plan, diagram, meter)
  meter.add_rows(appearances.weighted_working_rows(diagram), limbs)

  // An item that has steps ends with a step of one copy, and its chance has two long numbers.
  meter.add_numbers(2 * plan.steps.count(step => step.copies == 1), limbs)
  meter.check_planes(planes)
  Completions(plan, diagram, scales, edit meter)
}
