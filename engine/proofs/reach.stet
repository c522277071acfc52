part of reach

// The quantities are in stock, and cost no more than max_total.
spec fn is_within_means(problem: Problem, quantities: [Int]) -> Bool {
  problem.has_stock_for(quantities) and cost_of(problem.items, quantities) <= problem.max_total
}

spec fn OutOfReach.is_avoided_by(self, problem: Problem, quantities: [Int]) -> Bool {
  every at, item in problem.items {
    @items.get(at) != true or quantities.get(at) == item.required
  }
}

spec fn OutOfReach.has_limits_kept_by(self, problem: Problem, quantities: [Int]) -> Bool {
  every at, quota in problem.quotas {
    @limits.get(at) != true
      or (quota.at_most is some(most)
        and copies_in(quota.category, problem.items, quantities) <= most)
  }
}

// No valid basket adds one of its items, and no basket without them can pass one of its limits.
spec fn OutOfReach.is_for(self, problem: Problem) -> Bool {
  @items.size == problem.items.size
    and @limits.size == problem.quotas.size
    and (every quantities: List<Int> {
      if problem.allows(quantities) { @is_avoided_by(problem, quantities) }
    })
    and every quantities: List<Int> {
      if is_within_means(problem, quantities) and @is_avoided_by(problem, quantities) {
        @has_limits_kept_by(problem, quantities)
      }
    }
}

spec fn is_full(problem: Problem, category: Text) -> Bool {
  any quota in problem.quotas {
    quota.category == category
      and quota.at_most is some(most)
      and copies_in(category, problem.items, required_of(problem.items)) >= most
  }
}

// One more copy would pass max_total or a quota.
spec fn is_out_of_reach(problem: Problem, item: Item) -> Bool {
  cost_of(problem.items, required_of(problem.items)) + item.cost > problem.max_total
    or any category in item.categories { is_full(problem, category) }
}

proof fn a_further_copy_costs_more(items: [Item], fewer: [Int], more: [Int], at: Int) {
  require fewer.size == more.size, items.size <= more.size, 0 <= at < more.size
  require every index in 0..more.size { fewer[index] <= more[index] }
  require fewer[at] < more[at]
  claim cost_of(items, more) >= cost_of(items, fewer) + (items.get(at)?.cost else 0)
  decreases items.size

  if items.size > 0 {
    a_further_copy_costs_more(items[..items.size - 1], fewer, more, at)
  }
}

proof fn a_further_copy_counts(category: Text, items: [Item], fewer: [Int], more: [Int], at: Int) {
  require fewer.size == more.size, items.size <= more.size, 0 <= at < more.size
  require every index in 0..more.size { fewer[index] <= more[index] }
  require fewer[at] < more[at]
  claim copies_in(category, items, more)
    >= copies_in(category, items, fewer)
      + if at < items.size and items[at].categories.has(category) { 1 } else { 0 }
  decreases items.size

  if items.size > 0 {
    a_further_copy_counts(category, items[..items.size - 1], fewer, more, at)
  }
}

proof fn no_basket_adds_an_item_out_of_reach(problem: Problem, quantities: [Int], at: Int) {
  require problem.allows(quantities), 0 <= at < problem.items.size
  require is_out_of_reach(problem, problem.items[at])
  claim quantities[at] == problem.items[at].required

  required = required_of(problem.items)
  if quantities[at] == required[at] { return }
  a_further_copy_costs_more(problem.items, required, quantities, at)
  prove every category in problem.items[at].categories { not is_full(problem, category) } by {
    a_further_copy_counts(category, problem.items, required, quantities, at)
  }
}

proof fn no_basket_adds_any(problem: Problem, out: OutOfReach) {
  require every at, item in problem.items {
    out.items.get(at) != true or is_out_of_reach(problem, item)
  }

  claim every quantities: List<Int> {
    if problem.allows(quantities) { out.is_avoided_by(problem, quantities) }
  } by {
    prove every at, item in problem.items {
      if out.items.get(at) == true { quantities[at] == item.required }
    } by {
      no_basket_adds_an_item_out_of_reach(problem, quantities, at)
    }
  }
}

spec fn has_same_range(a: Problem, b: Problem) -> Bool {
  a.min_total == b.min_total and a.max_total == b.max_total
}

spec fn OutOfReach.is_trimmed_from(self, trimmed: Problem, problem: Problem) -> Bool {
  has_same_range(trimmed, problem)
    and trimmed.items.size == problem.items.size
    and (every at, item in problem.items {
      trimmed.items[at]
        == if @items.get(at) == true { Item { ..item, stock: item.required } } else { item }
    })
    and trimmed.quotas.size == problem.quotas.size
    and every at, quota in problem.quotas {
      trimmed.quotas[at]
        == if @limits.get(at) == true { Quota { ..quota, at_most: none } } else { quota }
    }
}

// The items are the same, but for the categories of some that are sold out. Just the quotas that
// limit nothing may be missing.
spec fn is_unlisted_from(unlisted: Problem, trimmed: Problem) -> Bool {
  has_same_range(unlisted, trimmed)
    and unlisted.items.size == trimmed.items.size
    and (every at, item in trimmed.items {
      unlisted.items[at] == item
        or (item.stock == 0 and unlisted.items[at] == Item { ..item, categories: [] })
    })
    and (every quota in unlisted.quotas { trimmed.quotas.has(quota) })
    and every quota in trimmed.quotas {
      unlisted.quotas.has(quota) or (quota.at_least == 0 and quota.at_most is none)
    }
}

// The items have the same costs, and the same categories wherever the basket holds any.
spec fn look_alike(a: [Item], b: [Item], quantities: [Int]) -> Bool {
  a.size == b.size and a.size <= quantities.size and every at in 0..a.size {
    a[at].cost == b[at].cost
      and quantities[at] >= 0
      and (quantities[at] == 0 or a[at].categories == b[at].categories)
  }
}

proof fn like_items_add_up_alike(a: [Item], b: [Item], quantities: [Int]) {
  require look_alike(a, b, quantities)
  claim cost_of(a, quantities) == cost_of(b, quantities)
  claim every category: Text {
    0 <= copies_in(category, a, quantities)
      and copies_in(category, a, quantities) == copies_in(category, b, quantities)
  }

  decreases a.size

  if a.size > 0 {
    like_items_add_up_alike(a[..a.size - 1], b[..b.size - 1], quantities)
  }
}

proof fn trimming_keeps_a_basket(
  out: OutOfReach,
  trimmed: Problem,
  problem: Problem,
  quantities: [Int],
) {
  require out.is_trimmed_from(trimmed, problem)
  require every item in problem.items { item.required <= item.stock }
  require if problem.allows(quantities) { out.is_avoided_by(problem, quantities) }
  require if is_within_means(problem, quantities) and out.is_avoided_by(problem, quantities) {
    out.has_limits_kept_by(problem, quantities)
  }

  claim trimmed.allows(quantities) == problem.allows(quantities)

  prove trimmed.has_stock_for(quantities)
    == (problem.has_stock_for(quantities) and out.is_avoided_by(problem, quantities))

  if problem.has_stock_for(quantities) {
    like_items_add_up_alike(trimmed.items, problem.items, quantities)
  }
}

proof fn unlisting_keeps_a_basket(unlisted: Problem, trimmed: Problem, quantities: [Int]) {
  require is_unlisted_from(unlisted, trimmed)
  claim unlisted.allows(quantities) == trimmed.allows(quantities)

  prove unlisted.has_stock_for(quantities) == trimmed.has_stock_for(quantities)

  if trimmed.has_stock_for(quantities) {
    like_items_add_up_alike(unlisted.items, trimmed.items, quantities)
  }
}
