// Measures what a problem costs, by the table limits that it's refused under.

import baskets { Problem, Sampler }

pub fn least_limit(problem: Problem) -> Int {
  var refused = 0, allowed = 1 << 24
  while allowed - refused > 1 {
    middle = (refused + allowed) / 2
    if fits(problem, middle) { allowed = middle } else { refused = middle }
  }

  allowed
}

pub fn fits(problem: Problem, table_limit: Int) -> Bool {
  _ = Sampler(problem, table_limit) catch refusal { return refusal is not :too_large(_) }
  true
}
