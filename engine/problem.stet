// What a caller asks for, what makes a basket valid, and why a problem may be refused.

import big

pub type Whole = Int where it >= 0

// A basket holds from `required` to `stock` copies of an item.
pub data Item {
  name: Text,
  cost: Whole,
  stock: Whole = 1,
  required: Whole = 0,
  categories: List<Text> = [],
  // Each copy beyond the required ones multiplies a basket's odds by this, over the problem's
  // `weight_divisor`. With 0, there are no such copies.
  weight: Whole = 1,
}

// The copies that a basket may add to the required ones.
internal fn Item.spare(self) -> Int {
  if @weight == 0 { 0 } else { @stock - @required }
}

// How many copies a basket holds of all the items in one category.
pub data Quota { category: Text, at_least: Whole = 0, at_most: Whole? = none }

// Both ends of the range of totals are allowed.
pub data Problem {
  items: List<Item>,
  min_total: Whole,
  max_total: Whole,
  quotas: List<Quota> = [],
  weight_divisor: Whole = 1,
}

// What makes a basket valid, given its quantity of each item. Only claims use this.
pub spec fn Problem.allows(self, quantities: [Int]) -> Bool {
  @has_stock_for(quantities)
    and @has_quotas_met_by(quantities)
    and @min_total <= cost_of(@items, quantities) <= @max_total
}

// What a problem says of weights.
pub spec data Weights { by_item: List<Int>, divisor: Int }

pub spec fn weights_of(problem: Problem) -> Weights {
  Weights { by_item: problem.items.map(item => Int(item.weight)), divisor: problem.weight_divisor }
}

// This is so of a problem that has no weights.
pub spec fn Weights.are_all_even(self) -> Bool {
  every weight in @by_item { weight == @divisor }
}

// The amount is `scale` times the basket's weight, which is a fraction: each copy beyond the
// required ones multiplies it by its item's weight over the divisor.
pub spec fn Problem.is_weight_of(self, quantities: [Int], amount: Int, scale: Int) -> Bool {
  amount * big.power(@weight_divisor, further_copies(@items, quantities))
    == scale * product_of_weights(@items, quantities)
}

pub spec fn further_copies(items: [Item], quantities: [Int]) -> Int {
  item = items.last() else return 0
  further_copies(items[..items.size - 1], quantities)
    + (quantities.get(items.size - 1) else 0)
    - item.required
}

pub spec fn product_of_weights(items: [Item], quantities: [Int]) -> Int {
  item = items.last() else return 1
  further = (quantities.get(items.size - 1) else 0) - item.required
  product_of_weights(items[..items.size - 1], quantities) * big.power(item.weight, further)
}

// The two have the same valid baskets and weights, and start from the same required copies.
pub spec fn Problem.has_baskets_of(self, other: Problem) -> Bool {
  required_of(@items) == required_of(other.items)
    and weights_of(self) == weights_of(other)
    and every quantities: List<Int> { @allows(quantities) == other.allows(quantities) }
}

// A *selection* meets every limit but the range of totals.
pub spec fn Problem.is_selection(self, quantities: [Int]) -> Bool {
  @has_stock_for(quantities) and @has_quotas_met_by(quantities)
}

pub spec fn Problem.has_stock_for(self, quantities: [Int]) -> Bool {
  quantities.size == @items.size and every index, item in @items { item.allows(quantities[index]) }
}

pub spec fn Item.allows(self, quantity: Int) -> Bool {
  @required <= quantity <= @stock and (@weight > 0 or quantity == @required)
}

pub spec fn Problem.has_quotas_met_by(self, quantities: [Int]) -> Bool {
  every quota in @quotas { quota.allows(copies_in(quota.category, @items, quantities)) }
}

pub spec fn Quota.allows(self, copies: Int) -> Bool {
  copies >= @at_least and not (@at_most is some(most) and copies > most)
}

pub spec fn cost_of(items: [Item], quantities: [Int]) -> Int {
  item = items.last() else return 0
  cost_of(items[..items.size - 1], quantities) + item.cost * (quantities.get(items.size - 1) else 0)
}

pub spec fn required_of(items: [Item]) -> List<Int> { items.map(item => Int(item.required)) }

pub spec fn copies_in(category: Text, items: [Item], quantities: [Int]) -> Int {
  item = items.last() else return 0
  copies = if item.categories.has(category) { quantities.get(items.size - 1) else 0 } else { 0 }
  copies_in(category, items[..items.size - 1], quantities) + copies
}

// The closest totals on each side of the range, among the baskets that meet every other limit.
pub data Nearest { below: Int?, above: Int? }

pub spec fn Problem.reaches(self, total: Int) -> Bool {
  any quantities: List<Int> {
    @is_selection(quantities) and cost_of(@items, quantities) == total
  }
}

// It's the greatest total of a selection that's under the range, or none if none is.
pub spec fn Problem.has_nearest_below(self, nearest: Int?) -> Bool {
  (if nearest is some(total) { total < @min_total and @reaches(total) } else { true })
    and every quantities: List<Int> {
      if @is_selection(quantities) and cost_of(@items, quantities) < @min_total {
        nearest is some(total) and cost_of(@items, quantities) <= total
      }
    }
}

// It's the least total of a selection that's over the range, or none if none is.
pub spec fn Problem.has_nearest_above(self, nearest: Int?) -> Bool {
  (if nearest is some(total) { total > @max_total and @reaches(total) } else { true })
    and every quantities: List<Int> {
      if @is_selection(quantities) and cost_of(@items, quantities) > @max_total {
        nearest is some(total) and total <= cost_of(@items, quantities)
      }
    }
}

// Some selections are over the range, and they all cost more than an Int holds.
pub spec fn Problem.overflows_above(self) -> Bool {
  not @has_nearest_above(none) and every quantities: List<Int> {
    if @is_selection(quantities) and cost_of(@items, quantities) > @max_total {
      cost_of(@items, quantities) > Int.max_value()
    }
  }
}

pub Nearest is Shown {
  fn text(self) -> Text {
    match (@below, @above) {
      (some(below), some(above)) => "the nearest totals are {below} and {above}"
      (some(only), none) | (none, some(only)) => "the nearest total is {only}"
      (none, none) => "the quotas can't be met at any total"
    }
  }
}

pub type Refusal =
  | no_basket(Nearest)
  // The table would take more than this limit, in bytes.
  | too_large(Int)
  | backward_total
  | backward_quota(Text)
  | required_over_stock(Text)
  // There's no basket, and the total to report is more than an Int holds.
  | total_overflows
  | zero_divisor

// The table's size is an estimate, so this says nothing of `:too_large`.
pub spec fn Refusal.is_true_of(self, problem: Problem) -> Bool {
  items = problem.items
  match self {
    :no_basket(nearest) =>
      problem.has_nearest_below(nearest.below) and problem.has_nearest_above(nearest.above)
    :too_large(_) => true
    :backward_total => problem.min_total > problem.max_total
    :backward_quota(category) => any quota in problem.quotas {
      quota.category == category and not quota.allows(quota.at_least)
    }
    :required_over_stock(name) => any item in items {
      item.name == name and item.required > item.stock
    }
    :total_overflows =>
      cost_of(items, required_of(items)) > Int.max_value() or problem.overflows_above()
    :zero_divisor => problem.weight_divisor == 0
  }
}

pub Refusal is Shown {
  fn text(self) -> Text {
    match self {
      :no_basket(nearest) => "no basket fits: {nearest}"
      :too_large(limit) => "the problem is too large for a table_limit of {limit} bytes"
      :backward_total => "min_total is more than max_total"
      :backward_quota(category) => "at_least is more than at_most for the category {category}"
      :required_over_stock(name) => "more of {name} is required than is in stock"
      :total_overflows => "no basket fits, and any larger total is more than an Int holds"
      :zero_divisor => "weight_divisor is 0, and has to be at least 1"
    }
  }
}

// Fails if one of the problem's ranges is empty. Naming it helps more than "no basket" would.
pub fn Problem.check_ranges(self) fails Refusal {
  claim if succeeds {
    every item in @items { item.required <= item.stock }
  }

  if @min_total > @max_total { fail :backward_total }
  for item in @items {
    if item.required > item.stock { fail :required_over_stock(item.name) }
  }

  for quota in @quotas {
    if quota.at_most is some(most) and quota.at_least > most {
      fail :backward_quota(quota.category)
    }
  }
}
