// Works out the most copies that a basket can afford to add to a category.

import ./problem { Item, Problem, Whole }

// The copies of an item that could be added to its required ones, and what each costs.
data Offer { cost: Whole, copies: Whole }

// For each category that has a quota, the most further copies that `slack` can pay for. The items
// that `is_out` marks are no supply.
pub fn most_by_category(problem: Problem, is_out: [Bool], slack: Whole) -> Map<Text, i128> {
  var most = Map<Text, i128>()
  for category, offers in offers_by_category(problem, is_out) {
    most[category] = most_copies(offers, slack)
  }

  most
}

fn offers_by_category(problem: Problem, is_out: [Bool]) -> Map<Text, List<Offer>> {
  var offers = Map.of(problem.quotas, quota => (quota.category, List<Offer>()))
  for at, item in problem.items {
    if is_out[at] { continue }
    offer = Offer { cost: item.cost, copies: item.stock - item.required }
    for name in Set.of(item.categories) {
      if edit offers.get(name) is some(listed) { listed.push(offer) }
    }
  }

  offers
}

// Buys every copy that's cheaper than the cutoff, and spends what's left at that price.
fn most_copies(offers: [Offer], slack: Whole) -> i128 {
  price = cutoff(offers, slack)
  cheaper = offers.filter(offer => offer.cost < price)
  left = slack - cheaper.sum(offer => i128(offer.cost) * offer.copies)
  cheaper.sum(offer => i128(offer.copies)) + left.floor_div(price)
}

// The price at which the money runs out, if the cheapest copies are bought first. If it never does,
// this is a price that it can't pay.
fn cutoff(offers: [Offer], slack: Whole) -> i128 {
  var left = i128(slack)
  for offer in offers.sorted_by(offer => offer.cost) {
    left -= i128(offer.cost) * offer.copies
    if left < 0 { return offer.cost }
  }

  i128(slack) + 1
}
