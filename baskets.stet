// Draws among all the baskets of items whose costs land in a range, with stock limits, required
// items and counts for each category. The draw is uniform, unless weights steer it.

pub module

part engine/proofs/patterns, engine/proofs/slices

import big { Nat }
import random
import ./engine/appearances
import ./engine/completions { Completions, path_count }
import ./engine/diagram { Diagram }
import ./engine/dice
import ./engine/plan { Plan }
import ./engine/problem as problems
import ./engine/proofs/numbering
import ./engine/proofs/omissions
import ./engine/proofs/paths
import ./engine/proofs/proportion
import ./engine/search { Found }
import ./engine/tabulation { Tabulation }
import ./engine/uniform
import ./engine/weighting { Weighting, even }

// An Int that's 0 or more. `Whole.of(n)` checks a number from outside.
pub type Whole = problems.Whole
pub type Item = problems.Item
pub type Quota = problems.Quota
pub type Problem = problems.Problem
pub type Nearest = problems.Nearest
pub type Refusal = problems.Refusal
pub type DieFailure = dice.DieFailure

// The table may take a gibibyte, unless you choose another limit.
pub const default_table_limit = 1 << 30

pub data Basket {
  // The items that the basket holds, in the problem's order.
  picks: List<Pick>,
  // The quantity of every item of the problem, including those that were left out.
  quantities: List<Int>,
  total: Int,
}

// `index` is the item's position in the problem, since names may repeat.
pub data Pick { index: Size, name: Text, quantity: Int }

// A draw holds an item `baskets` times in `out_of`. If the weights are even, both count valid
// baskets. It prints in lowest terms, as in "2/3".
pub type Chance { pub readonly baskets: Nat, pub readonly out_of: Nat }

pub Chance is Shown {
  fn text(self) -> Text {
    common = @baskets.gcd(@out_of)
    (some(top), some(bottom)) = (@baskets.div_rem(common), @out_of.div_rem(common)) else {
      panic("there's at least one basket")
    }

    "{top.quotient}/{bottom.quotient}"
  }
}

// The nearest float, from 0 to 1.
pub fn Chance.to_float(self) -> F64 {
  @baskets.to_integer().divide_to_float(@out_of.to_integer()) else panic("a chance is at most 1")
}

// A problem whose baskets have been counted. Counting is the slow part, so keep a Sampler for as
// many draws as you need.
pub type Sampler {
  pub readonly problem: Problem,
  // The number of valid baskets, which is at least 1.
  pub readonly count: Nat,
  // The problem that the table was built for, which may leave out what's out of reach.
  counted: ProofOnly<Problem>,
  plan: Plan,
  diagram: Diagram,
  completions: Completions,
  weighted: Completions?,
  // A draw picks one of this many tickets. With even weights, they're the baskets' numbers.
  ticket_count: Nat,
}
  claim @counted.has_baskets_of(@problem)
  claim @plan.is_for(@counted) and @diagram.is_for_budget(@counted, @plan.steps, @plan.budget)
  claim @completions.is_for(@plan, @diagram) and @completions.weighting == even
  claim 0 < @count.value() and @count.value() == path_count(@plan, @diagram, even)
  claim tabulation.is_weighed(@weighted, problems.weights_of(@problem), @plan, @diagram)
  claim @ticket_count.value()
    == path_count(@plan, @diagram, (@weighted else @completions).weighting)
  claim @weighted is not none or @ticket_count == @count

// The basket meets every limit, and its total and its picks agree with its quantities.
pub spec fn Basket.is_valid_for(self, problem: Problem) -> Bool {
  problem.allows(@quantities)
    and @total == problems.cost_of(problem.items, @quantities)
    and are_picks_of(@picks, problem.items, @quantities)
}

spec fn are_picks_of(picks: [Pick], items: [Item], quantities: [Int]) -> Bool {
  picks.map(pick => Int(pick.index))
      == range_list(0, items.size).filter(index => (quantities.get(index) else 0) > 0)
    and every pick in picks {
      items.get(pick.index)?.name == pick.name and quantities.get(pick.index) == pick.quantity
    }
}

pub spec fn Sampler.number_of(self, quantities: [Int]) -> Int {
  numbering.number_of(@counted, @plan, @diagram, even, quantities)
}

// What `basket_at` gives for this number.
pub spec fn Sampler.quantities_at(self, number: Int) -> List<Int> {
  numbering.quantities_at(@problem.items, @plan, @diagram, even, number)
}

// Every valid basket has a number below the count, and no two have the same one. `basket_at` claims
// that every such number has a valid basket, so the count is exact.
pub proof fn every_basket_has_its_own_number(sampler: Sampler, a: [Int], b: [Int]) {
  require sampler.problem.allows(a), sampler.problem.allows(b)
  claim 0 <= sampler.number_of(a) < sampler.count.value()
  claim if sampler.number_of(a) == sampler.number_of(b) { a == b }

  (counted, plan, diagram) = (sampler.counted, sampler.plan, sampler.diagram)
  numbering.a_basket_has_a_run(counted, plan, diagram, even, a)
  numbering.a_run_gives_its_basket(counted, plan, diagram, even, a, sampler.number_of(a))
  numbering.a_run_gives_its_basket(counted, plan, diagram, even, b, sampler.number_of(a))
}

// Every item's weight is the divisor, as it is by default.
pub spec fn Sampler.has_no_weights(self) -> Bool { problems.weights_of(@problem).are_all_even() }

spec fn Sampler.weighting(self) -> Weighting { (@weighted else @completions).weighting }

// The basket that a draw gives for this ticket.
pub spec fn Sampler.quantities_on(self, ticket: Int) -> List<Int> {
  numbering.quantities_at(@problem.items, @plan, @diagram, @weighting(), ticket)
}

// A draw makes tries, each with fresh words, and stops at the first that gives a ticket. Without
// weights, that's the basket's number.
pub spec fn Sampler.is_drawn_by(self, words: [u64], basket: Basket) -> Bool {
  ticket = uniform.last_candidate(@ticket_count, words)
  uniform.is_drawn_by(@ticket_count, words, ticket)
    and basket.quantities == @quantities_on(ticket)
    and (not @has_no_weights() or uniform.is_drawn_by(@count, words, @number_of(basket.quantities)))
}

spec fn Sampler.gives(self, pattern: Int, quantities: [Int]) -> Bool {
  ticket = uniform.candidate_for(@ticket_count, pattern)
  ticket < @ticket_count.value() and @quantities_on(ticket) == quantities
}

// Of all the patterns of bits that a try can read, how many give this basket.
pub spec fn Sampler.patterns_giving(self, quantities: [Int]) -> Int {
  range_list(0, uniform.pattern_count(@ticket_count)).count(pattern => @gives(pattern, quantities))
}

// The patterns that a basket of weight 1 would have.
pub spec fn Sampler.scale(self) -> Int {
  proportion.scale_of(@plan, @diagram, @weighting()) * uniform.patterns_giving(@ticket_count, 0)
}

// Each valid basket has some patterns, and they're exactly its weight on a scale that all share.
pub proof fn every_basket_is_as_likely_as_its_weight(sampler: Sampler, quantities: [Int]) {
  require sampler.problem.allows(quantities)

  spec patterns = sampler.patterns_giving(quantities)
  claim patterns > 0 and sampler.problem.is_weight_of(quantities, patterns, sampler.scale())

  (counted, plan, diagram) = (sampler.counted, sampler.plan, sampler.diagram)
  (weighting, bound) = (sampler.weighting(), sampler.ticket_count)
  first = numbering.number_of(counted, plan, diagram, weighting, quantities)
  share = numbering.share_of(counted, plan, diagram, weighting, quantities)
  numbering.a_basket_has_a_run(counted, plan, diagram, weighting, quantities)
  proportion.a_share_is_its_baskets_weight(
    sampler.problem, counted, plan, diagram, weighting, quantities,
  )
  uniform.a_run_has_a_share_for_each_number(bound, first, first + share)
  a_run_has_its_baskets_patterns(sampler, quantities, uniform.pattern_count(bound))
}

// Without weights, each valid basket has as many patterns as any other.
pub proof fn every_basket_is_equally_likely(sampler: Sampler, a: [Int], b: [Int]) {
  require sampler.problem.allows(a), sampler.problem.allows(b), sampler.has_no_weights()

  spec share = uniform.patterns_giving(sampler.count, sampler.number_of(a))
  claim share > 0 and share == uniform.patterns_giving(sampler.count, sampler.number_of(b))

  every_basket_has_its_own_number(sampler, a, b)
  every_basket_has_its_own_number(sampler, b, a)
  uniform.every_number_has_an_equal_share(sampler.count, sampler.number_of(a))

  // That share depends only on the count, so the other basket's is the same.
  uniform.every_number_has_an_equal_share(sampler.count, sampler.number_of(b))
}

// Counts the problem's baskets, in a table of at most `table_limit` bytes. That includes the room
// that `chances` needs, so nothing is refused later.
pub fn Sampler.new(take problem: Problem, table_limit: Whole = default_table_limit) -> Sampler
    fails Refusal {
  claim if succeeds { result.problem == old problem }
  claim if succeeds {
    result.completions.bytes() + tabulation.bytes_of(result.weighted) <= table_limit
  }

  // A problem that has a basket is only ever refused for its size, or for a divisor of 0.
  claim every quantities: List<Int> {
    if (old problem).allows(quantities) and old problem.weight_divisor > 0 {
      succeeds or fails :too_large(_)
    }
  }

  // The totals that it reports are the nearest, and it never gives a false reason in their place.
  claim if fails refusal { refusal.is_true_of(old problem) }

  // Leaving something out mustn't hide a backward range.
  problem.check_ranges()
  if problem.weight_divisor == 0 { fail :zero_divisor }
  Found { counted, table } = take search.tabulate(problem, table_limit)
  Tabulation { count, plan, diagram, completions, weighted } = take table
  ticket_count = if weighted is some(tickets) { tickets.count(plan, diagram) } else { count }
  Sampler { problem, count, counted, plan, diagram, completions, weighted, ticket_count }
}

// Each valid basket has one number from 0 to `count - 1`. Returns none for any other number.
pub fn Sampler.basket_at(self, number: Nat) -> Basket? {
  claim (result is not none) == (number.value() < @count.value())
  claim if result is some(basket) {
    basket.is_valid_for(@problem) and @number_of(basket.quantities) == number.value()
  }

  claim if result is some(basket) { basket.quantities == @quantities_at(number.value()) }

  if number.compare(@count) >= 0 { return none }
  @basket_in(@completions, number)
}

fn Sampler.basket_in(self, table: Completions, number: Nat) -> Basket {
  proved require table.is_for(@plan, @diagram),
    number.value() < path_count(@plan, @diagram, table.weighting)

  claim result.is_valid_for(@problem)
  claim result.quantities
    == numbering.quantities_at(@problem.items, @plan, @diagram, table.weighting, number.value())
  claim if table.weighting == even { @number_of(result.quantities) == number.value() }

  path = table.path_at(@plan, @diagram, number)
  proof numbering.a_path_gives_its_basket(@counted, @plan, @diagram, table.weighting, path)
  proof paths.only_the_required_copies_matter(
    @counted.items, @problem.items, @plan.steps, path, path.size,
  )
  basket_of(@problem.items, @plan.quantities(@problem.items, path))
}

// Draws a basket. The same problem, table limit and seed give the same baskets. There are only 2^64
// seeds, so use `draw_with` if each of more baskets than that has to be possible.
pub fn Sampler.draw(self, edit rng: random.Rng) -> Basket {
  claim result.is_valid_for(@problem)
  claim @is_drawn_by(uniform.words_read(), result)

  // The words are the generator's, whole and in order.
  claim uniform.read_word.calls.map(call => call.result)
    == random.Rng.next.calls.map(call => call.result)

  @draw_with(() => rng.next())
}

// Draws a basket with your own source of 64 random bits. If they're fair, each valid basket comes
// in proportion to its weight. It keeps asking until it gets a number that it can use, so a source
// that only repeats one word may never finish.
pub fn Sampler.draw_with<E>(self, next_word: fn() -> u64 fails E) -> Basket fails E {
  claim if succeeds { result.is_valid_for(@problem) }
  claim if succeeds { @is_drawn_by(uniform.words_read(), result) }

  // It's the basket of one ticket, which was drawn from them all.
  claim uniform.below.calls.size == 1
  claim if succeeds {
    any uniform.below(bound, _) returned number {
      bound == @ticket_count
        and result.quantities == @quantities_on(number.value())
        and (not @has_no_weights()
          or (bound == @count and @number_of(result.quantities) == number.value()))
    }
  }

  @basket_in(@tickets(), uniform.below(@ticket_count, next_word))
}

// A die picks one of `count` equal slices of the tickets, and then a place in that slice. With even
// weights, a slice is all one basket's, and has that basket's number.
pub spec fn Sampler.quantities_in(self, slice: Int, place: Int) -> List<Int> {
  @quantities_on((slice * @ticket_count.value() + place) / @count.value())
}

pub spec fn Sampler.has_one_basket_in(self, slice: Int) -> Bool {
  every place in 0..@ticket_count.value() {
    @quantities_in(slice, place) == @quantities_in(slice, 0)
  }
}

// The first rolls give a slice. The rest give a place in it, and there are none if any would do.
spec fn Sampler.is_rolled_in(self, sides: Int, rolls: [Int], split: Int, basket: Basket) -> Bool {
  slice = dice.last_number(@count.value(), sides, rolls[..split])
  place = dice.last_number(@ticket_count.value(), sides, rolls[split..])
  dice.is_drawn_by(@count.value(), sides, rolls[..split], slice)
    and if @has_one_basket_in(slice) {
      split == rolls.size and basket.quantities == @quantities_in(slice, 0)
    } else {
      dice.is_drawn_by(@ticket_count.value(), sides, rolls[split..], place)
        and basket.quantities == @quantities_in(slice, place)
    }
}

pub spec fn Sampler.is_rolled_by(self, sides: Int, rolls: [Int], basket: Basket) -> Bool {
  any split in 0..=rolls.size { @is_rolled_in(sides, rolls, split, basket) }
}

// Of all the places in all the slices, how many give this basket.
pub spec fn Sampler.places_giving(self, quantities: [Int]) -> Int {
  size = @ticket_count.value()
  range_list(0, @count.value() * size)
    .count(at => @quantities_in(at / size, at % size) == quantities)
}

// The places that a basket of weight 1 would have.
pub spec fn Sampler.die_scale(self) -> Int {
  proportion.scale_of(@plan, @diagram, @weighting()) * @count.value()
}

// Each valid basket has some places, and they're exactly its weight on a scale that all share.
pub proof fn every_basket_is_rolled_as_often_as_its_weight(sampler: Sampler, quantities: [Int]) {
  require sampler.problem.allows(quantities)

  spec places = sampler.places_giving(quantities)
  claim places > 0 and sampler.problem.is_weight_of(quantities, places, sampler.die_scale())

  (counted, plan, diagram) = (sampler.counted, sampler.plan, sampler.diagram)
  weighting = sampler.weighting()
  numbering.a_basket_has_a_run(counted, plan, diagram, weighting, quantities)
  proportion.a_share_is_its_baskets_weight(
    sampler.problem, counted, plan, diagram, weighting, quantities,
  )
  a_run_has_its_baskets_places(
    sampler,
    quantities,
    sampler.count.value() * sampler.ticket_count.value(),
  )
}

// Draws a basket with a die, whose rolls go from 1 to `sides`. If they're fair, each valid basket
// comes in proportion to its weight. It keeps asking until it gets a round that it can use, so a
// source that only repeats one roll may never finish.
pub fn Sampler.draw_with_die<E>(self, sides: Int, next_roll: fn() -> Int fails E) -> Basket
    fails DieFailure | E {
  claim if succeeds { result.is_valid_for(@problem) }
  claim if succeeds { @is_rolled_by(sides, dice.rolls_read(), result) }
  claim if succeeds { dice.are_on_die(sides, dice.rolls_read()) }
  claim if succeeds and @has_no_weights() {
    dice.is_drawn_by(@count.value(), sides, dice.rolls_read(), @number_of(result.quantities))
  }

  claim if succeeds and @count.value() == 1 { dice.rolls_read().is_empty() }
  claim if sides < 2 { fails DieFailure(_) }
  claim if fails DieFailure(failure) { failure.is_true_of(sides, dice.rolls_read()) }

  number = dice.below(@count, sides, next_roll)
  spec split = dice.rolls_read().size
  proof a_slices_ends_settle_it(self, number.value())
  table = @weighted else {
    basket = @basket_in(@completions, number)
    prove @is_rolled_in(sides, dice.rolls_read(), split, basket)
    return basket
  }

  // The number picks one of `count` equal slices of the tickets, and a slice that's all one
  // basket's needs no more rolls. Rolling for a ticket directly would be as fair, but this way
  // baskets that all weigh the same come from the same rolls as they do without weights.
  last_place = @ticket_count.checked_sub(Nat.from_u64(1)) else panic("there's at least one ticket")
  first = @basket_in(table, @ticket_in(number, Nat.zero()))
  last = @basket_in(table, @ticket_in(number, last_place))
  basket = if first.quantities == last.quantities {
    first
  } else {
    @basket_in(table, @ticket_in(number, dice.below(@ticket_count, sides, next_roll)))
  }

  prove @is_rolled_in(sides, dice.rolls_read(), split, basket)
  basket
}

// Each slice has `ticket_count` places. Laid end to end, they make `count` places for each ticket.
fn Sampler.ticket_in(self, slice: Nat, place: Nat) -> Nat {
  proved require slice.value() < @count.value(), place.value() < @ticket_count.value()
  claim result.value() == (slice.value() * @ticket_count.value() + place.value()) / @count.value()
  claim result.value() < @ticket_count.value()

  (slice.mul(@ticket_count).add(place).div_rem(@count) else panic("the count isn't 0")).quotient
}

// The table that draws are made from.
fn Sampler.tickets(self) -> read Completions { @weighted else @completions }

// How many valid baskets hold the item at this index. Each has one number, so it counts those.
pub spec fn Sampler.baskets_holding(self, index: Int) -> Int {
  range_list(0, @count.value()).count(number => (@quantities_at(number).get(index) else 0) > 0)
}

// How many of a draw's tickets give a basket that holds it.
pub spec fn Sampler.tickets_holding(self, index: Int) -> Int {
  range_list(0, @ticket_count.value())
    .count(ticket => (@quantities_on(ticket).get(index) else 0) > 0)
}

// It's the item's fraction of the tickets. Without weights, its two numbers count baskets.
pub spec fn Sampler.is_chance_of(self, index: Int, chance: Chance) -> Bool {
  (baskets, out_of) = (chance.baskets.value(), chance.out_of.value())
  out_of > 0
    and baskets * @ticket_count.value() == @tickets_holding(index) * out_of
    and (not @has_no_weights() or (baskets == @baskets_holding(index) and chance.out_of == @count))
}

// Each item's exact chance of being in a drawn basket, in the problem's order. Each call goes
// through the whole table, so keep the result.
pub fn Sampler.chances(self) -> List<Chance> {
  claim result.size == @problem.items.size
  claim every index, chance in result { @is_chance_of(index, chance) }

  prove every index in 0..@problem.items.size {
    @tickets_holding(index)
      == omissions.ways_with(@problem.items, @plan, @diagram, @weighting(), index)
  } by {
    omissions.each_way_with_has_a_number(@problem.items, @plan, @diagram, @weighting(), index)
  }

  var chances = List<Chance>()

  // Each number is moved, since the table limit has no room for a second copy of them all.
  for index, baskets in take appearances.count(@problem.items, @plan, @diagram, @tickets()) {
    invariant chances.size == index
      and every done, chance in chances { @is_chance_of(done, chance) }

    // Weighted numbers may be long, and the limit has no room for those of an item with no choice.
    is_required = @problem.items[index].required > 0
    is_settled = is_required or baskets.is_zero()
    out_of = if @weighted is not none and is_settled { Nat.from_u64(1) } else { @ticket_count }
    chances.push(Chance { baskets: if is_required { out_of } else { baskets }, out_of })
  }

  chances
}

fn basket_of(items: [Item], take quantities: List<Int>) -> Basket {
  claim result.quantities == old quantities
  claim result.total == problems.cost_of(items, result.quantities)
  claim are_picks_of(result.picks, items, result.quantities)

  var picks = List<Pick>(), total = 0
  for index, item in items {
    quantity = quantities[index]
    if quantity > 0 { picks.push(Pick { index, name: item.name, quantity }) }
    total += item.cost * quantity
  }

  Basket { picks, quantities, total }
}
