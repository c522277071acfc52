// Measures what a problem costs, by the table limits that it's refused under.

import baskets { Problem, Sampler }
import ../engine/order { Ordering }
import ../engine/tabulation { Tabulation }

pub fn least_limit(problem: Problem) -> Int { least_where(limit => fits(problem, limit)) }

pub fn least_limit_with_everything_counted(problem: Problem) -> Int {
  least_where(limit => fits_with_everything_counted(problem, limit))
}

fn least_where(is_enough: fn(Int) -> Bool) -> Int {
  var refused = 0, allowed = 1 << 24
  while allowed - refused > 1 {
    middle = (refused + allowed) / 2
    if is_enough(middle) { allowed = middle } else { refused = middle }
  }

  allowed
}

pub fn fits(problem: Problem, table_limit: Int) -> Bool {
  _ = Sampler(problem, table_limit) catch refusal { return refusal is not :too_large(_) }
  true
}

// This pays even for what's out of reach.
pub fn fits_with_everything_counted(problem: Problem, table_limit: Int) -> Bool {
  Ordering.all.any(ordering => {
    _ = Tabulation(problem, table_limit, :all_totals, ordering) catch refusal {
      return refusal is not :too_large(_)
    }

    true
  })
}
