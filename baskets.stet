// Draws uniformly among all the baskets of items whose costs land in a range, with stock limits,
// required items and counts for each category.

pub module

import ./engine/problem as problems

// An Int that's 0 or more. `Whole.of(n)` checks a number from outside.
pub type Whole = problems.Whole
pub type Item = problems.Item
pub type Quota = problems.Quota
pub type Problem = problems.Problem
pub type Refusal = problems.Refusal
