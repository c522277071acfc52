// Problems that several tests use. This isn't a .tests file, since bench/ uses it too.

import baskets { Item, Problem, Quota, Whole }

const endless = Int.max_value()

// README.md's example, which has four baskets.
pub const gift_box = Problem {
  items: [
    Item { name: "box", cost: 5, required: 1 },
    Item { name: "tea", cost: 9, stock: 2, categories: ["drink"] },
    Item { name: "coffee", cost: 14, categories: ["drink"] },
    Item { name: "fudge", cost: 6, stock: 3 },
    Item { name: "mug", cost: 12 },
  ],
  min_total: 45,
  max_total: 50,
  quotas: [Quota { category: "drink", at_least: 1, at_most: 2 }],
}

pub fn weighted_gift_box() -> Problem {
  var problem = Problem { ..gift_box, weight_divisor: 2 }
  for at, weight in [7, 3, 1, 1, 5] { problem.items[at].weight = weight }
  problem
}

// Forty points of monsters. The first is the dragon.
pub fn encounter() -> Problem {
  monsters = [(30, 1), (18, 2), (14, 2), (10, 4)] + [6, 4, 3, 2, 1, 1].map(cost => (cost, endless))
  items = monsters.map(((cost, stock)) => Item { name: "monster", cost, stock })
  Problem { items, min_total: 40, max_total: 40 }
}

// An hour from a thousand songs, which are all in the category "song".
pub fn hour(quotas: [Quota]) -> Problem {
  items =
    List.filled_by(1000, k => Item { name: "song", cost: 120 + 37 * k % 241, categories: ["song"] })
  Problem { items, min_total: 3570, max_total: 3630, quotas }
}

pub const hour_count = "46889550315872525594826588557893581015"

// $500 in cents, from 300 gifts that cost whole dollars. The extras are listed after them.
pub fn hamper(extras: [Item], quotas: [Quota]) -> Problem {
  gifts = List.filled_by(300, k => Item { name: "gift", cost: 100 * (5 + k % 40), stock: 10 })
  Problem { items: gifts + extras, min_total: 49_000, max_total: 50_000, quotas }
}

pub const hamper_count = "137931017263626114217957697823997245563273173"

// The budget would buy thousands of stickers, but the console leaves room for only a few.
pub fn consoles(sticker_cost: Whole) -> Problem {
  console = Item { name: "console", cost: 49_899, weight: 100, categories: ["console"] }
  sticker = Item { name: "sticker", cost: sticker_cost, stock: endless, weight: 99 }
  Problem {
    items: [console, Item { ..console, cost: 49_949 }, sticker],
    min_total: 49_900,
    max_total: 50_000,
    quotas: [Quota { category: "console", at_least: 1 }],
    weight_divisor: 100,
  }
}
