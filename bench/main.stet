// Times counting, drawing and the chances on large problems. Give a name to run just one.

import baskets { Item, Problem, Quota, Sampler }
import random

// An hour of music, to within half a minute, from eight genres. Each artist has ten songs.
fn playlist(song_count: Size, take quotas: List<Quota>) -> Problem {
  var rng = random.new(1)
  items = List.filled_by(song_count, index => {
    artist = index % (song_count / 10)
    categories: List<Text> = ["artist {artist}", "genre {artist % 8}"]
    Item { name: "song {index}", cost: rng.between(120, 420), categories }
  })

  Problem { items, min_total: 3570, max_total: 3630, quotas }
}

// Favors some songs, and leans toward long ones.
fn weighted(take problem: Problem) -> Problem {
  for at, edit item in problem.items { item.weight = 1 + at % 5 }
  problem.weight_divisor = 200
  problem
}

// A $500 order in cents, from a shop that has ten of everything.
fn order() -> Problem {
  var rng = random.new(1)
  items = List.filled_by(100, _ => Item { name: "gift", cost: rng.between(200, 4000), stock: 10 })
  Problem { items, min_total: 49_000, max_total: 50_000 }
}

// Rooks that don't attack each other. Every row crosses every column, so the diagram is wide.
fn rooks(side: Size) -> Problem {
  items = List.filled_by(side * side, at => {
    Item { name: "rook", cost: 0, categories: ["row {at / side}", "column {at % side}"] }
  })

  quotas = limits("row", side, 0, 1) + limits("column", side, 0, 1)
  Problem { items, min_total: 0, max_total: 0, quotas }
}

// Every selection is valid, so the counts are as long as they can be.
fn free_samples(count: Size) -> Problem {
  Problem {
    items: List.filled(count, Item { name: "sample", cost: 0 }),
    min_total: 0,
    max_total: 0,
  }
}

fn limits(kind: Str, count: Size, at_least: Size, at_most: Size) -> List<Quota> {
  List.filled_by(count, n => Quota { category: "{kind} {n}", at_least, at_most })
}

fn measure(problem: Problem) -> Text {
  start = Clock.monotonic()
  sampler = Sampler(problem) catch e { return "{e}, after {(Clock.monotonic() - start).ms()} ms" }
  counted = Clock.monotonic()
  var rng = random.new(2), picks = 0
  for _ in 0..10 { picks += sampler.draw(edit rng).picks.size }
  drawn = Clock.monotonic()
  first_chance = sampler.chances()[0].to_float()
  done = Clock.monotonic()
  var rolls = 0
  for _ in 0..10 {
    _ = sampler.draw_with_die(6, () => {
      rolls += 1
      rng.between(1, 6)
    })
  }

  rolled = Clock.monotonic()
  [
    "a count of {sampler.count.bit_length()} bits in {(counted - start).ms()} ms",
    "a draw of {picks / 10} items in {(drawn - counted).micros() / 10} us",
    "chances such as {first_chance.to_fixed(3)} in {(done - drawn).ms()} ms",
    "a draw of {rolls / 10} rolls in {(rolled - done).micros() / 10} us",
  ].join(", ")
}

fn main() {
  cases = [
    ("songs", playlist(5000, [])),
    ("weighted", weighted(playlist(1000, []))),
    ("genres", playlist(2000, limits("genre", 8, 1, 3))),
    ("artists", playlist(1000, limits("genre", 8, 1, 3) + limits("artist", 100, 0, 1))),
    ("no-basket", playlist(2000, limits("genre", 8, 4, 4))),
    ("too-many-songs", playlist(20_000, [])),
    ("too-many-artists", playlist(100_000, limits("artist", 10_000, 0, 1))),
    ("order", order()),
    ("rooks", rooks(12)),
    ("too-many-rooks", rooks(30)),
    ("samples", free_samples(30_000)),
  ]

  wanted = Env.args()
  for (name, problem) in cases {
    if wanted.is_empty() or wanted.any(arg => arg == name) {
      Console.print("{name}: {measure(problem)}")
    }
  }
}
