// Compares the table limit with the memory that the built library really takes. With no arguments,
// it lists those of each check. test/memory.sh runs them all.

import baskets { Item, Problem, Quota, Sampler, Whole }
import random
import unix
import ../tests/samples { consoles }

// Room for the runtime's own growth, and for the copy of the problem that a Sampler keeps.
const slack = 4 << 20

// The estimate may be up to this many times the real memory.
const most_caution = 4

type Check = estimate | refusal | chances | each_limit

// In MiB.
const limits = [4, 8, 12, 16, 20, 23, 24, 28, 32, 40, 48, 64, 270, 768, 1024]

// Problems that are drawn from a seed are checked under each limit up to this one.
const drawn_problems = 60
const most_drawn_limit = 64

table Case        | check: Check {
  playlist        | :estimate
  long_counts     | :estimate
  awkward_rows    | :estimate
  rounded_rows    | :estimate
  narrow_rows     | :estimate
  few_wide_rows   | :estimate
  no_basket       | :estimate
  many_quotas     | :estimate
  separate_quotas | :estimate
  nested_quotas   | :estimate
  out_of_reach    | :estimate
  weighted_songs  | :estimate
  weighted_wide   | :estimate
  weighted_narrow | :estimate
  weighted_stock  | :estimate
  weighted_tokens | :estimate
  long_chances    | :estimate
  three_attempts  | :refusal
  too_heavy       | :refusal
  too_many_tokens | :refusal
  too_many_steps  | :refusal
  too_many_forks  | :refusal
  too_long_counts | :refusal
  many_required   | :chances
  sticker_at_7    | :each_limit
  sticker_at_10   | :each_limit
  sticker_at_25   | :each_limit
  odd_total       | :each_limit
}

fn Case.problem(self) -> Problem {
  match self {
    :playlist => up_to(3600, priced(1000, 120, 300))
    :long_counts => up_to(400, priced(300, 1, 2) + endless(16))
    // The allocator rounds planes of this size up by a third.
    :awkward_rows => up_to(192, priced(1000, 60, 2) + endless(16))
    :rounded_rows => deep_rows(171)
    :narrow_rows => up_to(0, endless(200))
    :few_wide_rows => up_to(2_000_001, priced(2, 1_000_000, 2))
    :no_basket => Problem { ..up_to(2_000_000, priced(2, 1_000_000, 2)), min_total: 2_000_000 }
    :many_quotas => {
      quotas = List.filled(2000, Quota { category: "all", at_least: 2000, at_most: 2000 })
      item = Item { name: "item", cost: 0, stock: 2000, categories: ["all"] }
      Problem { ..up_to(0, [item, item]), quotas }
    }
    :separate_quotas => in_groups([5], up_to(40, priced(30_000, 2, 8)))
    :nested_quotas => in_groups([5, 100], up_to(40, priced(20_000, 2, 8)))
    :out_of_reach => with_idle_extras(up_to(3600, priced(1000, 120, 300)))
    :weighted_songs => weighted(200, up_to(3600, priced(1000, 120, 300)))
    :weighted_wide => weighted(1 << 62, up_to(1_000_001, priced(3, 300_000, 3)))
    :weighted_narrow => weighted(7, in_groups([5], up_to(3, priced(60_000, 1, 3))))
    :weighted_stock => weighted(7, up_to(3000, stocked(Int.max_value(), priced(3, 1, 3))))
    :weighted_tokens => weighted(7, up_to(0, stocked(200_000, priced(3, 0, 1))))
    :long_chances => weighted(7, up_to(0, stocked(100_000, priced(1, 0, 1)) + priced(1000, 0, 1)))
    :too_heavy => weighted(1 << 62, up_to(3600, priced(100, 120, 300)))
    :too_many_tokens => weighted(7, up_to(0, stocked(1 << 30, priced(1, 0, 1))))
    :three_attempts => with_idle_extras(up_to(400, priced(300, 1, 2) + endless(40)))
    :too_many_steps => up_to(0, endless(30_000))
    :too_many_forks => {
      quotas = [Quota { category: "all", at_least: 1 << 40, at_most: 1 << 40 }]
      Problem { ..up_to(0, endless(2).map(item => Item { ..item, categories: ["all"] })), quotas }
    }
    :too_long_counts => up_to(400, priced(300, 1, 2) + endless(40))
    :many_required => {
      up_to(0, List.filled(100_000, Item { name: "fee", cost: 0, required: 1 }) + endless(60))
    }
    :sticker_at_7 => consoles(7)
    :sticker_at_10 => consoles(10)
    :sticker_at_25 => consoles(25)
    :odd_total => {
      items = List.filled_by(5000, n => Item { name: "item", cost: 62 + 2 * (37 * n % 63) })
      Problem { items: items + priced(1, 501, 1), min_total: 499, max_total: 499 }
    }
  }
}

// About 224 MiB of long counts, in rows that have this many columns.
fn deep_rows(columns: Size) -> Problem {
  count = ((224 << 20) / (32 * (8 * columns + 64))).isqrt()
  up_to(columns - 1, priced(3, columns / 2, 2) + endless(count))
}

// A problem that's tried in more than one way, with rows of different widths: its costs share a
// unit, but for one that's too dear. It may have no basket, long counts, weights or quotas.
fn drawn(seed: Int) -> Problem {
  var rng = random.new(seed)
  (unit, columns) = (rng.between(2, 3), rng.between(150, 270))
  items = priced(rng.between(2000, 5000), columns / rng.between(2, 12), 20)
  var problem = up_to(unit * columns + 1, items + endless(rng.below(3)))
  for edit item in problem.items { item.cost *= unit }
  if rng.chance(0.5) { problem.min_total = problem.max_total }
  if rng.chance(0.2) { problem = in_groups([5], problem) }
  if rng.chance(0.3) { problem = weighted(7, problem) }
  problem.items.push(Item { name: "moon", cost: problem.max_total + unit })
  problem
}

fn up_to(max_total: Whole, take items: List<Item>) -> Problem {
  Problem { items, min_total: 0, max_total }
}

// Splits the items into groups of each of these sizes, and allows one item from each group.
fn in_groups(sizes: [Int], take problem: Problem) -> Problem {
  for size in sizes {
    for at, edit item in problem.items {
      category = "group {at / size} of {size}"
      if at % size == 0 { problem.quotas.push(Quota { category, at_most: 1 }) }
      item.categories.push(category)
    }
  }

  problem
}

// Adds an item and a limit that are out of reach.
fn with_idle_extras(take problem: Problem) -> Problem {
  problem.items.push(Item { name: "moon", cost: problem.max_total + 1 })
  for edit item in problem.items {
    if item.cost > 0 { item.categories.push("priced") }
  }

  problem.quotas.push(Quota { category: "priced", at_most: problem.max_total })
  problem
}

fn weighted(weight_divisor: Whole, take problem: Problem) -> Problem {
  for at, edit item in problem.items { item.weight = 1 + at % 5 }
  Problem { ..problem, weight_divisor }
}

fn stocked(stock: Whole, items: [Item]) -> List<Item> { items.map(item => Item { ..item, stock }) }

fn priced(count: Size, least: Whole, spread: Int) -> List<Item> {
  List.filled_by(count, at => Item { name: "item", cost: least + at % spread })
}

// Each of these takes 63 steps, and makes the counts 63 bits longer.
fn endless(count: Size) -> List<Item> {
  List.filled(count, Item { name: "air", cost: 0, stock: Int.max_value() })
}

fn peak_memory() -> Int {
  :ok(_, _, bytes) = Process.resource_usage() else panic("can't read the peak memory")
  bytes
}

// Does all that a caller could with the problem, unless it's too large.
fn fits(problem: Problem, table_limit: Whole) -> Bool {
  sampler = Sampler(problem, table_limit) catch refusal { return refusal is not :too_large(_) }
  _ = sampler.chances()
  _ = sampler.draw_with(() => 0)
  true
}

// A limit has to refuse any problem that really takes more, and allow one that takes far less.
fn check_the_estimate(problem: Problem) {
  before = peak_memory()
  if not fits(problem, baskets.default_table_limit) { panic("it's refused at the default limit") }
  taken = peak_memory() - before
  Console.print("it took {taken >> 20} MiB")
  if taken < 10 * slack { panic("that's too little to judge by") }
  if fits(problem, taken - slack) { panic("a lower limit allows it") }
  if not fits(problem, taken * most_caution) { panic("a far higher limit refuses it") }
}

// A problem has to be refused before it has taken more than the limit.
fn check_the_refusal(problem: Problem) {
  table_limit = 16 << 20
  before = peak_memory()
  if fits(problem, table_limit) { panic("it isn't refused") }
  taken = peak_memory() - before
  Console.print("it took {taken >> 20} MiB to refuse")
  if taken > table_limit + slack { panic("that's more than the limit") }
}

// All that `chances` may take beyond the limit is the room for its answer.
fn check_the_chances(problem: Problem) {
  table_limit = 16 << 20
  sampler = Sampler(problem, table_limit)
  before = peak_memory()

  // This is as large as the answer can be. It's kept, so that its memory isn't used again.
  pairs = List.filled(problem.items.size, (sampler.count, sampler.count))
  answer = peak_memory() - before
  chances = sampler.chances()
  taken = peak_memory() - before - answer
  Console.print("it took {taken >> 20} MiB, for an answer of {answer >> 20} MiB")
  if chances.size != pairs.size { panic("an item has no chance") }
  if taken > answer + table_limit + slack { panic("that's more than the limit") }
}

// Whether it's answered or refused, a problem has to stay within the limit.
fn check_the_peak(problem: Problem, table_limit: Whole) {
  before = peak_memory()
  outcome = if fits(problem, table_limit) { "answer" } else { "refuse" }
  taken = peak_memory() - before
  Console.print("it took {taken >> 20} MiB to {outcome}")
  if taken > table_limit + slack { panic("that's more than the limit") }
}

fn list_the_checks() {
  for case in Case.all {
    if case.check is :each_limit {
      for limit in limits { Console.print("{case.name} {limit}") }
    } else {
      Console.print(case.name)
    }
  }

  for seed in 0..drawn_problems {
    for limit in limits.filter(each => each <= most_drawn_limit) {
      Console.print("drawn {seed} {limit}")
    }
  }

  // Each width is about a seventh more than the last.
  var columns = 16
  while columns < 2000 {
    Console.print("columns {columns}")
    columns += columns / 7 + 1
  }
}

fn main() {
  args = Env.args()
  name = args.first() else return list_the_checks()
  numbers = args[1..].map(arg => arg.to_int() else panic("that's not a number"))
  if name == "drawn" { return check_the_peak(drawn(numbers[0]), numbers[1] << 20) }
  if name == "columns" { return check_the_estimate(deep_rows(numbers[0])) }
  case = Case.all.first_where(each => name == each.name) else panic("there's no such case")
  match case.check {
    :estimate => check_the_estimate(case.problem())
    :refusal => check_the_refusal(case.problem())
    :chances => check_the_chances(case.problem())
    :each_limit => check_the_peak(case.problem(), numbers[0] << 20)
  }
}
