part of reach

// The quantities are in stock, and cost no more than max_total.
spec fn is_within_means(problem: Problem, quantities: [Int]) -> Bool {
  problem.has_stock_for(quantities) and cost_of(problem.items, quantities) <= problem.max_total
}

spec fn OutOfReach.is_avoided_by(self, problem: Problem, quantities: [Int]) -> Bool {
  every at, item in problem.items {
    @items.get(at) != true or quantities.get(at) == item.required
  }
}

spec fn OutOfReach.has_limits_kept_by(self, problem: Problem, quantities: [Int]) -> Bool {
  every at, quota in problem.quotas {
    @limits.get(at) != true
      or (quota.at_most is some(most)
        and copies_in(quota.category, problem.items, quantities) <= most)
  }
}

// No valid basket adds one of its items, and no basket without them can pass one of its limits.
pub spec fn OutOfReach.is_for(self, problem: Problem) -> Bool {
  @items.size == problem.items.size
    and @limits.size == problem.quotas.size
    and (every quantities: List<Int> {
      if problem.allows(quantities) { @is_avoided_by(problem, quantities) }
    })
    and every quantities: List<Int> {
      if is_within_means(problem, quantities) and @is_avoided_by(problem, quantities) {
        @has_limits_kept_by(problem, quantities)
      }
    }
}

// One more copy would pass max_total or a quota.
spec fn is_out_of_reach(problem: Problem, item: Item) -> Bool {
  cost_of(problem.items, required_of(problem.items)) + item.cost > problem.max_total
    or any category in item.categories { room.leaves_none(problem, category, 0) }
}

proof fn no_basket_adds_an_item_out_of_reach(problem: Problem, quantities: [Int], at: Int) {
  require problem.allows(quantities), 0 <= at < problem.items.size
  require is_out_of_reach(problem, problem.items[at])
  claim quantities[at] == problem.items[at].required
}

proof fn no_basket_adds_any(problem: Problem, out: OutOfReach) {
  require every at, item in problem.items {
    out.items.get(at) != true or is_out_of_reach(problem, item)
  }

  claim every quantities: List<Int> {
    if problem.allows(quantities) { out.is_avoided_by(problem, quantities) }
  } by {
    prove every at, item in problem.items {
      if out.items.get(at) == true { quantities[at] == item.required }
    } by {
      no_basket_adds_an_item_out_of_reach(problem, quantities, at)
    }
  }
}

spec fn has_same_range(a: Problem, b: Problem) -> Bool {
  a.min_total == b.min_total and a.max_total == b.max_total
}

spec fn OutOfReach.is_sold_out_from(self, less: Problem, problem: Problem) -> Bool {
  has_same_range(less, problem)
    and less.items.size == problem.items.size
    and every at, item in problem.items {
      less.items[at]
        == if @items.get(at) == true { Item { ..item, stock: item.required } } else { item }
    }
}

spec fn OutOfReach.is_trimmed_from(self, trimmed: Problem, problem: Problem) -> Bool {
  @is_sold_out_from(trimmed, problem)
    and trimmed.quotas.size == problem.quotas.size
    and every at, quota in problem.quotas {
      trimmed.quotas[at]
        == if @limits.get(at) == true { Quota { ..quota, at_most: none } } else { quota }
    }
}

// The items are the same, but for the categories of some that are sold out. Just the quotas that
// limit nothing may be missing.
spec fn is_unlisted_from(unlisted: Problem, trimmed: Problem) -> Bool {
  has_same_range(unlisted, trimmed)
    and unlisted.items.size == trimmed.items.size
    and (every at, item in trimmed.items {
      unlisted.items[at] == item
        or (item.stock == 0 and unlisted.items[at] == Item { ..item, categories: [] })
    })
    and (every quota in unlisted.quotas { trimmed.quotas.has(quota) })
    and every quota in trimmed.quotas {
      unlisted.quotas.has(quota) or (quota.at_least == 0 and quota.at_most is none)
    }
}

proof fn selling_out_keeps_a_basket(
  out: OutOfReach,
  less: Problem,
  problem: Problem,
  quantities: [Int],
) {
  require out.is_sold_out_from(less, problem), less.quotas == problem.quotas
  require every item in problem.items { item.required <= item.stock }
  require if problem.allows(quantities) { out.is_avoided_by(problem, quantities) }
  claim less.allows(quantities) == problem.allows(quantities)
}

proof fn trimming_keeps_a_basket(
  out: OutOfReach,
  trimmed: Problem,
  problem: Problem,
  quantities: [Int],
) {
  require out.is_trimmed_from(trimmed, problem)
  require every item in problem.items { item.required <= item.stock }
  require if problem.allows(quantities) { out.is_avoided_by(problem, quantities) }
  require if is_within_means(problem, quantities) and out.is_avoided_by(problem, quantities) {
    out.has_limits_kept_by(problem, quantities)
  }

  claim trimmed.allows(quantities) == problem.allows(quantities)

  prove trimmed.has_stock_for(quantities)
    == (problem.has_stock_for(quantities) and out.is_avoided_by(problem, quantities))
}

proof fn unlisting_keeps_a_basket(unlisted: Problem, trimmed: Problem, quantities: [Int]) {
  require is_unlisted_from(unlisted, trimmed)
  claim unlisted.allows(quantities) == trimmed.allows(quantities)
}
