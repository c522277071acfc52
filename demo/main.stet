// Three uses of the package. Give it a number as a seed, or it picks one.

import baskets { Item, Problem, Quota, Sampler }
import random

// Costs are in cents.
const gift_box = Problem {
  items: [
    Item { name: "box", cost: 450, required: 1 },
    Item { name: "green tea", cost: 875, stock: 2, categories: ["drink"] },
    Item { name: "coffee", cost: 1400, categories: ["drink"] },
    Item { name: "cocoa", cost: 950, categories: ["drink", "sweet"] },
    Item { name: "fudge", cost: 525, stock: 3, categories: ["sweet"] },
    Item { name: "honey", cost: 1100, categories: ["sweet"] },
    Item { name: "mug", cost: 1250, stock: 2 },
    Item { name: "candle", cost: 1600 },
  ],
  min_total: 4800,
  max_total: 5000,
  quotas: [
    Quota { category: "drink", at_least: 1, at_most: 2 },
    Quota { category: "sweet", at_least: 1 },
  ],
}

const encounter = Problem {
  items: [
    Item { name: "ogre", cost: 18, categories: ["leader"] },
    Item { name: "witch", cost: 14, categories: ["leader", "ranged"] },
    Item { name: "archer", cost: 6, stock: 4, categories: ["ranged"] },
    Item { name: "wolf", cost: 4, stock: 5 },
    Item { name: "goblin", cost: 2, stock: 8 },
  ],
  min_total: 40,
  max_total: 40,
  quotas: [
    Quota { category: "leader", at_least: 1, at_most: 1 },
    Quota { category: "ranged", at_most: 2 },
  ],
}

// Exactly an hour from 300 made-up songs, with three to six of each genre. Costs are in seconds.
fn hour_of_music() -> Problem {
  genres = ["jazz", "folk", "soul"]
  var lengths = random.new(1)
  items = List.filled_by(300, index => {
    genre = genres[index % 3]
    Item { name: "{genre} #{index / 3 + 1}", cost: lengths.between(150, 420), categories: [genre] }
  })

  quotas = genres.map(category => Quota { category, at_least: 3, at_most: 6 })
  Problem { items, min_total: 3600, max_total: 3600, quotas }
}

fn show(title: Str, problem: Problem, edit rng: random.Rng) {
  sampler = Sampler(problem) catch refusal {
    Console.print("{title}: {refusal}")
    return
  }

  Console.print("{title}: {sampler.count} to choose from")
  for _ in 0..2 {
    basket = sampler.draw(edit rng)
    names = basket.picks.map(pick => {
      if pick.quantity == 1 { pick.name } else { "{pick.name} x{pick.quantity}" }
    })

    Console.print("  {basket.total}: {names.join(", ")}")
  }

  for index, chance in sampler.chances().first_items(3) {
    percent = (100.0 * chance.to_float()).to_fixed(1)
    Console.print("  {problem.items[index].name} is in {percent}% of them ({chance})")
  }
}

fn main() -> u8 {
  seed = match Env.args() {
    [] => some(Random.below(Int.max_value()))
    [word] => word.to_int()
    else => none
  }

  if seed is none { Log.line("usage: demo [SEED]") }
  var rng = random.new(seed else return 2)
  show("A fifty-dollar gift box", gift_box, edit rng)
  show("A forty-point encounter", encounter, edit rng)
  show("A 41-point encounter", Problem { ..encounter, min_total: 41, max_total: 41 }, edit rng)
  show("An hour of music", hour_of_music(), edit rng)
  0
}
