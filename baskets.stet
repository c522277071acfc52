// Draws among all the baskets of items whose costs land in a range, with stock limits, required
// items and counts for each category. The draw is uniform, unless weights steer it.
//
// The calls are here. The terms that their claims use are in guarantees.stet.

pub module

part guarantees, engine/proofs/patterns, engine/proofs/slices

import big { Nat }
import random
import ./engine/appearances
import ./engine/completions { Completions, path_count }
import ./engine/diagram { Diagram }
import ./engine/dice
import ./engine/plan { Plan }
import ./engine/problem as problems
import ./engine/proofs/numbering
import ./engine/proofs/omissions
import ./engine/proofs/paths
import ./engine/proofs/proportion
import ./engine/search { Found }
import ./engine/tabulation { Tabulation }
import ./engine/uniform
import ./engine/weighting { Weighting, even }

// An Int that's 0 or more. `Whole.of(n)` checks a number from outside.
pub type Whole = problems.Whole
pub type Item = problems.Item
pub type Quota = problems.Quota
pub type Problem = problems.Problem
pub type Nearest = problems.Nearest
pub type Refusal = problems.Refusal
pub type DieFailure = dice.DieFailure

// The table may take a gibibyte, unless you choose another limit.
pub const default_table_limit = 1 << 30

pub data Basket {
  // The items that the basket holds, in the problem's order.
  picks: List<Pick>,
  // The quantity of every item of the problem, including those that were left out.
  quantities: List<Int>,
  total: Int,
}

// `index` is the item's position in the problem, since names may repeat.
pub data Pick { index: Size, name: Text, quantity: Int }

// A draw holds an item `baskets` times in `out_of`. If the weights are even, both count valid
// baskets. It prints in lowest terms, as in "2/3".
pub type Chance { pub readonly baskets: Nat, pub readonly out_of: Nat }

pub Chance is Shown {
  fn text(self) -> Text {
    common = @baskets.gcd(@out_of)
    (some(top), some(bottom)) = (@baskets.div_rem(common), @out_of.div_rem(common)) else {
      panic("there's at least one basket")
    }

    "{top.quotient}/{bottom.quotient}"
  }
}

// The nearest float, from 0 to 1.
pub fn Chance.to_float(self) -> F64 {
  @baskets.to_integer().divide_to_float(@out_of.to_integer()) else panic("a chance is at most 1")
}

// A problem whose baskets have been counted. Counting is the slow part, so keep a Sampler for as
// many draws as you need.
pub type Sampler {
  pub readonly problem: Problem,
  // The number of valid baskets, which is at least 1.
  pub readonly count: Nat,
  // The problem that the table was built for, which may leave out what's out of reach.
  counted: ProofOnly<Problem>,
  plan: Plan,
  diagram: Diagram,
  completions: Completions,
  weighted: Completions?,
  // A draw picks one of this many *tickets*, of which each basket has a run in proportion to its
  // weight. With even weights, a basket's only ticket is its number.
  ticket_count: Nat,
}
  claim @counted.has_baskets_of(@problem)
  claim @plan.is_for(@counted) and @diagram.is_for_budget(@counted, @plan.steps, @plan.budget)
  claim @completions.is_for(@plan, @diagram) and @completions.weighting == even
  claim 0 < @count.value() and @count.value() == path_count(@plan, @diagram, even)
  claim tabulation.is_weighed(@weighted, problems.weights_of(@problem), @plan, @diagram)
  claim @ticket_count.value() == path_count(@plan, @diagram, @weighting())
  claim @weighted is not none or @ticket_count == @count

// Counts the problem's baskets, in a table of at most `table_limit` bytes. That includes the room
// that `chances` needs, so nothing is refused later.
pub fn Sampler.new(take problem: Problem, table_limit: Whole = default_table_limit) -> Sampler
    fails Refusal {
  claim if succeeds { result.problem == old problem }
  claim if succeeds {
    result.completions.bytes() + tabulation.bytes_of(result.weighted) <= table_limit
  }

  // A problem that has a basket is only ever refused for its size, or for a divisor of 0.
  claim every quantities: List<Int> {
    if (old problem).allows(quantities) and old problem.weight_divisor > 0 {
      succeeds or fails :too_large(_)
    }
  }

  // The totals that it reports are the nearest, and it never gives a false reason in their place.
  claim if fails refusal { refusal.is_true_of(old problem) }

  // Leaving something out mustn't hide a backward range.
  problem.check_ranges()
  if problem.weight_divisor == 0 { fail :zero_divisor }
  Found { counted, table } = take search.tabulate(problem, table_limit)
  Tabulation { count, plan, diagram, completions, weighted } = take table
  ticket_count = ticket_table(completions, weighted).count(plan, diagram)
  proof ticket_count.equals_by_value(count)
  Sampler { problem, count, counted, plan, diagram, completions, weighted, ticket_count }
}

// Each valid basket has one number from 0 to `count - 1`. Returns none for any other number.
pub fn Sampler.basket_at(self, number: Nat) -> Basket? {
  claim (result is not none) == (number.value() < @count.value())
  claim if result is some(basket) {
    basket.is_valid_for(@problem) and @number_of(basket.quantities) == number.value()
  }

  claim if result is some(basket) { basket.quantities == @quantities_at(number.value()) }

  if number.compare(@count) >= 0 { return none }
  @basket_in(@completions, number)
}

// Draws a basket. The same problem, table limit and seed give the same baskets. There are only 2^64
// seeds, so use `draw_with` if each of more baskets than that has to be possible.
pub fn Sampler.draw(self, edit rng: random.Rng) -> Basket {
  claim result.is_valid_for(@problem)
  claim @is_drawn_by(uniform.words_read(), result)

  // The words are the generator's, whole and in order.
  claim uniform.read_word.calls.map(call => call.result)
    == random.Rng.next.calls.map(call => call.result)

  @draw_with(() => rng.next())
}

// Draws a basket with your own source of 64 random bits. If they're fair, each valid basket comes
// in proportion to its weight. It keeps asking until it gets a ticket that it can use, so a source
// that only repeats one word may never finish.
pub fn Sampler.draw_with<E>(self, next_word: fn() -> u64 fails E) -> Basket fails E {
  claim if succeeds { result.is_valid_for(@problem) }
  claim if succeeds { @is_drawn_by(uniform.words_read(), result) }

  // It's the basket of one ticket, which was drawn from them all.
  claim uniform.below.calls.size == 1
  claim if succeeds {
    any uniform.below(bound, _) returned ticket {
      bound == @ticket_count
        and result.quantities == @quantities_on(ticket.value())
        and (not @has_no_weights()
          or (bound == @count and @number_of(result.quantities) == ticket.value()))
    }
  }

  @basket_in(@tickets(), uniform.below(@ticket_count, next_word))
}

// Draws a basket with a die, whose rolls go from 1 to `sides`. If they're fair, each valid basket
// comes in proportion to its weight. It keeps asking until it gets a round that it can use, so a
// source that only repeats one roll may never finish.
pub fn Sampler.draw_with_die<E>(self, sides: Int, next_roll: fn() -> Int fails E) -> Basket
    fails DieFailure | E {
  claim if succeeds { result.is_valid_for(@problem) }
  claim if succeeds { @is_rolled_by(sides, dice.rolls_read(), result) }
  claim if succeeds { dice.are_on_die(sides, dice.rolls_read()) }
  claim if succeeds and @has_no_weights() {
    dice.is_drawn_by(@count.value(), sides, dice.rolls_read(), @number_of(result.quantities))
  }

  claim if succeeds and @count.value() == 1 { dice.rolls_read().is_empty() }
  claim if sides < 2 { fails DieFailure(_) }
  claim if fails DieFailure(failure) { failure.is_true_of(sides, dice.rolls_read()) }

  slice = dice.below(@count, sides, next_roll)
  spec split = dice.rolls_read().size
  proof a_slices_ends_settle_it(self, slice.value())
  table = @weighted else {
    basket = @basket_in(@completions, slice)
    prove @is_rolled_in(sides, dice.rolls_read(), split, basket)
    return basket
  }

  // The tickets are cut into `count` equal slices, and one that's all one basket's needs no more
  // rolls. Rolling for a ticket directly would be as fair, but this way baskets that all weigh the
  // same come from the same rolls as they do without weights.
  last_place = @ticket_count.checked_sub(Nat.from_u64(1)) else panic("there's at least one ticket")
  first = @basket_in(table, @ticket_in(slice, Nat.zero()))
  last = @basket_in(table, @ticket_in(slice, last_place))
  basket = if first.quantities == last.quantities {
    first
  } else {
    @basket_in(table, @ticket_in(slice, dice.below(@ticket_count, sides, next_roll)))
  }

  prove @is_rolled_in(sides, dice.rolls_read(), split, basket)
  basket
}

// Each item's exact chance of being in a drawn basket, in the problem's order. Each call goes
// through the whole table, so keep the result.
pub fn Sampler.chances(self) -> List<Chance> {
  claim result.size == @problem.items.size
  claim every index, chance in result { @is_chance_of(index, chance) }

  prove every index in 0..@problem.items.size {
    @tickets_holding(index)
      == omissions.ways_with(@problem.items, @plan, @diagram, @weighting(), index)
  } by {
    omissions.each_way_with_has_a_ticket(@problem.items, @plan, @diagram, @weighting(), index)
  }

  var chances = List<Chance>()

  // Each number is moved, since the table limit has no room for a second copy of them all.
  for index, baskets in take appearances.count(@problem.items, @plan, @diagram, @tickets()) {
    invariant chances.size == index
      and every done, chance in chances { @is_chance_of(done, chance) }

    // Weighted numbers may be long, and the limit has no room for those of an item with no choice.
    is_required = @problem.items[index].required > 0
    is_settled = is_required or baskets.is_zero()
    out_of = if @weighted is not none and is_settled { Nat.from_u64(1) } else { @ticket_count }
    chances.push(Chance { baskets: if is_required { out_of } else { baskets }, out_of })
  }

  chances
}

fn Sampler.basket_in(self, table: Completions, ticket: Nat) -> Basket {
  proved require table.is_for(@plan, @diagram),
    ticket.value() < path_count(@plan, @diagram, table.weighting)

  claim result.is_valid_for(@problem)
  claim result.quantities
    == numbering.quantities_on(@problem.items, @plan, @diagram, table.weighting, ticket.value())
  claim if table.weighting == even { @number_of(result.quantities) == ticket.value() }

  path = table.path_at(@plan, @diagram, ticket)
  proof numbering.a_path_gives_its_basket(@counted, @plan, @diagram, table.weighting, path)
  proof paths.only_the_required_copies_matter(
    @counted.items, @problem.items, @plan.steps, path, path.size,
  )
  basket_of(@problem.items, @plan.quantities(@problem.items, path))
}

// Each slice has `ticket_count` places. Laid end to end, they make `count` places for each ticket.
fn Sampler.ticket_in(self, slice: Nat, place: Nat) -> Nat {
  proved require slice.value() < @count.value(), place.value() < @ticket_count.value()
  claim result.value() == (slice.value() * @ticket_count.value() + place.value()) / @count.value()
  claim result.value() < @ticket_count.value()

  (slice.mul(@ticket_count).add(place).div_rem(@count) else panic("the count isn't 0")).quotient
}

fn Sampler.tickets(self) -> read Completions { ticket_table(@completions, @weighted) }

// The table that draws and chances are made from.
fn ticket_table(completions: Completions, weighted: Completions?) -> read Completions {
  weighted else completions
}

fn basket_of(items: [Item], take quantities: List<Int>) -> Basket {
  claim result.quantities == old quantities
  claim result.total == problems.cost_of(items, result.quantities)
  claim are_picks_of(result.picks, items, result.quantities)

  var picks = List<Pick>(), total = 0
  for index, item in items {
    quantity = quantities[index]
    if quantity > 0 { picks.push(Pick { index, name: item.name, quantity }) }
    total += item.cost * quantity
  }

  Basket { picks, quantities, total }
}
