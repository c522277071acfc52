// Checks that the built library's time grows in step with a catalog's size, whether the problem is
// counted or refused. test/scaling.sh runs it.

import baskets { Item, Problem, Quota, Sampler, Whole }
import random
import unix

const few_items = 4000
const growth = 16

// Comparing everything with everything would take 256 times as long. The rest is room for sorting,
// for longer counts and for memory that's further from the processor.
const most_slowdown = 64
const noise = 500ms

// The table limit grows with the catalog, so that the work which it allows does too.
const bytes_for_each_item = 8000

type Layout = separate | nested | grid | random_pairs | one_item_in_all | repeated_quotas

// An item's categories, as numbers below `count`.
fn Layout.categories(self, index: Size, count: Int, edit rng: random.Rng) -> List<Int> {
  half = count / 2
  match self {
    :separate => [index % count]
    :nested => [index % half, half + index % half / 10]
    :grid => [index % half, half + index / half]
    :random_pairs => [rng.below(count), rng.below(count)]
    :one_item_in_all => if index == 0 { List.filled_by(count, n => n) } else { [index % count] }
    :repeated_quotas => [index % 8]
  }
}

// A catalog that's `short` can't meet one of its quotas. With one of each, many limits are out of
// reach for want of stock.
type Supply =
  | one_of_each
  | three_of_each
  | endless
  | mostly_sold_out
  | mostly_too_dear
  | short
  | weighted

fn Supply.stock(self, index: Size) -> Whole {
  match self {
    :one_of_each | :short => 1
    :three_of_each | :mostly_too_dear | :weighted => 3
    :endless => Int.max_value()
    :mostly_sold_out => if index < 10 { 1 } else { 0 }
  }
}

fn catalog(layout: Layout, supply: Supply, item_count: Size) -> Problem {
  var rng = random.new(1)
  category_count = item_count / 2
  items = List.filled_by(item_count, index => {
    categories = layout.categories(index, category_count, edit rng).map(n => "tag {n}")
    markup = if supply is :mostly_too_dear and index >= 10 { index } else { 0 }
    Item { name: "item", cost: rng.between(1, 3) + markup, stock: supply.stock(index), categories }
  })

  var quotas = List.filled_by(category_count, n => {
    tag = if layout is :repeated_quotas { n % 8 } else { n }
    Quota { category: "tag {tag}", at_most: 2 }
  })

  if supply is :short { quotas.push(Quota { category: "missing", at_least: 1 }) }
  Problem {
    items,
    min_total: 0,
    max_total: 3,
    quotas,
    weight_divisor: if supply is :weighted { 7 } else { 1 },
  }
}

// Unlike the clock, this leaves out the time that other programs take.
fn processor_time() -> Duration {
  :ok(user, system, _) = Process.resource_usage() else panic("can't read the processor time")
  Duration.from_ms((user + system) / 1000)
}

// The time for all that a caller could do with the problem.
fn time_for(problem: Problem) -> Duration {
  start = processor_time()
  sampler = Sampler(problem, bytes_for_each_item * problem.items.size) catch _ {
    return processor_time() - start
  }

  _ = sampler.chances()
  _ = sampler.draw_with(() => 0)
  processor_time() - start
}

fn main() -> u8 {
  var status: u8 = 0
  for layout in Layout.all {
    for supply in Supply.all {
      small = time_for(catalog(layout, supply, few_items))
      large = time_for(catalog(layout, supply, few_items * growth))
      is_too_slow = large > small * most_slowdown + noise
      verdict = if is_too_slow { "too slow" } else { "ok" }
      Console.print("{layout.name}, {supply.name}: {small}, then {large}: {verdict}")
      if is_too_slow { status = 1 }
    }
  }

  status
}
