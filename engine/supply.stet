// Works out the most copies that a basket can afford to add to a category.

part proofs/supply

import ./problem { Item, Problem, Whole, copies_in, cost_of, required_of }

// The copies of an item that could be added to its required ones, and what each costs.
data Offer { cost: Whole, copies: Whole }

// The quantities are in stock, and add none of the marked items and no more than `slack` to the
// required copies.
pub spec fn is_affordable(items: [Item], is_out: [Bool], slack: Int, quantities: [Int]) -> Bool {
  quantities.size == items.size
    and (every at, item in items {
      item.allows(quantities[at]) and (is_out.get(at) != true or quantities[at] == item.required)
    })
    and cost_of(items, quantities) - cost_of(items, required_of(items)) <= slack
}

// No such basket adds more than `most` copies to the category.
pub spec fn is_ceiling(
  category: Text,
  items: [Item],
  is_out: [Bool],
  slack: Int,
  most: Int,
) -> Bool {
  every quantities: List<Int> {
    if is_affordable(items, is_out, slack, quantities) {
      copies_in(category, items, quantities) - copies_in(category, items, required_of(items))
        <= most
    }
  }
}

// For each category that has a quota, the most further copies that `slack` can pay for. The items
// that `is_out` marks are no supply.
pub fn most_by_category(problem: Problem, is_out: [Bool], slack: Whole) -> Map<Text, i128> {
  claim every category, copies in result {
    is_ceiling(category, problem.items, is_out, slack, copies)
  }

  var most = Map<Text, i128>()
  for category, offers in offers_by_category(problem, is_out) {
    price = cutoff(offers, slack)
    copies = most_copies(offers, slack, price)
    proof one_more_copy_costs_too_much(category, problem.items, is_out, slack, price, copies)
    most[category] = copies
  }

  most
}

fn offers_by_category(problem: Problem, is_out: [Bool]) -> Map<Text, List<Offer>> {
  claim every category, listed in result { listed == offers_in(category, problem.items, is_out) }

  var offers = Map.of(problem.quotas, quota => (quota.category, List<Offer>()))
  for at, item in problem.items {
    invariant every category, listed in offers {
      listed == offers_in(category, problem.items[..at], is_out)
    }

    if is_out[at] { continue }
    offer = Offer { cost: item.cost, copies: item.spare() }
    names = Set.of(item.categories)
    for name in names {
      invariant every category, listed in offers {
        listed
          == offers_in(category, problem.items[..at], is_out)
            + if item.categories.has(category) and not _rest.has(category) { [offer] } else { [] }
      }

      if edit offers.get(name) is some(listed) { listed.push(offer) }
    }
  }

  offers
}

// Buys every copy that's cheaper than the price, and spends what's left at that price. No basket
// can do better, whatever the price is, and at the cutoff some basket does as well.
fn most_copies(offers: [Offer], slack: Whole, price: i128) -> i128 {
  require price >= 1
  claim price * (result + 1) > slack + savings(offers, price)

  var copies: i128 = 0, left = i128(slack)
  for at, offer in offers {
    invariant price * copies + left == slack + savings(offers[..at], price)

    if offer.cost >= price { continue }
    copies += offer.copies
    left -= i128(offer.cost) * offer.copies
  }

  copies + left.floor_div(price)
}

// The price at which the money runs out, if the cheapest copies are bought first. If it never does,
// this is a price that it can't pay.
fn cutoff(offers: [Offer], slack: Whole) -> i128 {
  var left = i128(slack)
  for offer in offers.sorted_by(offer => offer.cost) {
    left -= i128(offer.cost) * offer.copies
    if left < 0 { return offer.cost }
  }

  i128(slack) + 1
}
