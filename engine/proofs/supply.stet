part of supply

spec fn offers_in(category: Text, items: [Item], is_out: [Bool]) -> [Offer] {
  item = items.last() else return []
  earlier = offers_in(category, items[..items.size - 1], is_out)
  if is_out.get(items.size - 1) == true or not item.categories.has(category) { return earlier }
  earlier + [Offer { cost: item.cost, copies: max(item.spare(), 0) }]
}

// How much less the copies that are cheaper than this price cost than they would at it.
spec fn savings(offers: [Offer], price: Int) -> Int {
  offer = offers.last() else return 0
  savings(offers[..offers.size - 1], price) + max(price - offer.cost, 0) * offer.copies
}

// Whatever the price, paying it for each further copy in a category costs no more than the further
// copies really do, plus all the savings that there are.
proof fn no_basket_saves_more(
  category: Text,
  items: [Item],
  is_out: [Bool],
  required: [Int],
  quantities: [Int],
  price: Int,
) {
  require price >= 1, items.size <= required.size, items.size <= quantities.size
  require every at, item in items {
    required[at] == item.required
      and item.allows(quantities[at])
      and (is_out.get(at) != true or quantities[at] == item.required)
  }

  claim price * (copies_in(category, items, quantities) - copies_in(category, items, required))
    <= cost_of(items, quantities)
      - cost_of(items, required)
      + savings(offers_in(category, items, is_out), price)

  decreases items.size

  item = items.last() else return
  no_basket_saves_more(category, items[..items.size - 1], is_out, required, quantities, price)
  further = quantities[items.size - 1] - item.required
  prove price * further <= item.cost * further + max(price - item.cost, 0) * item.spare()
}

proof fn one_more_copy_costs_too_much(
  category: Text,
  items: [Item],
  is_out: [Bool],
  slack: Int,
  price: Int,
  most: Int,
) {
  require price >= 1,
    price * (most + 1) > slack + savings(offers_in(category, items, is_out), price)
  claim is_ceiling(category, items, is_out, slack, most)

  required = required_of(items)
  prove every quantities: List<Int> {
    if is_affordable(items, is_out, slack, quantities) {
      copies_in(category, items, quantities) - copies_in(category, items, required) <= most
    }
  } by {
    no_basket_saves_more(category, items, is_out, required, quantities, price)
  }
}
