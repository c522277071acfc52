// The terms that the claims in baskets.stet use, and the laws about a sampler as a whole. None of
// this runs.

part of baskets

// The basket meets every limit, and its total and its picks agree with its quantities.
pub spec fn Basket.is_valid_for(self, problem: Problem) -> Bool {
  problem.allows(@quantities)
    and @total == problems.cost_of(problem.items, @quantities)
    and are_picks_of(@picks, problem.items, @quantities)
}

spec fn are_picks_of(picks: [Pick], items: [Item], quantities: [Int]) -> Bool {
  picks.map(pick => Int(pick.index))
      == range_list(0, items.size).filter(index => (quantities.get(index) else 0) > 0)
    and every pick in picks {
      items.get(pick.index)?.name == pick.name and quantities.get(pick.index) == pick.quantity
    }
}

pub spec fn Sampler.number_of(self, quantities: [Int]) -> Int {
  numbering.first_ticket_of(@counted, @plan, @diagram, even, quantities)
}

// What `basket_at` gives for this number.
pub spec fn Sampler.quantities_at(self, number: Int) -> List<Int> {
  numbering.quantities_on(@problem.items, @plan, @diagram, even, number)
}

// Every valid basket has a number below the count, and no two have the same one. `basket_at` claims
// that every such number has a valid basket, so the count is exact.
pub proof fn every_basket_has_its_own_number(sampler: Sampler, a: [Int], b: [Int]) {
  require sampler.problem.allows(a), sampler.problem.allows(b)
  claim 0 <= sampler.number_of(a) < sampler.count.value()
  claim if sampler.number_of(a) == sampler.number_of(b) { a == b }

  (counted, plan, diagram) = (sampler.counted, sampler.plan, sampler.diagram)
  numbering.a_basket_has_a_run(counted, plan, diagram, even, a)
  numbering.a_run_gives_its_basket(counted, plan, diagram, even, a, sampler.number_of(a))
  numbering.a_run_gives_its_basket(counted, plan, diagram, even, b, sampler.number_of(a))
}

// Every item's weight is the divisor, as it is by default.
pub spec fn Sampler.has_no_weights(self) -> Bool { problems.weights_of(@problem).are_all_even() }

spec fn Sampler.weighting(self) -> Weighting { @tickets().weighting }

// The basket that a draw gives for this ticket.
pub spec fn Sampler.quantities_on(self, ticket: Int) -> List<Int> {
  numbering.quantities_on(@problem.items, @plan, @diagram, @weighting(), ticket)
}

// A draw makes tries, each with fresh words, and stops at the first that gives a ticket. Without
// weights, that's the basket's number.
pub spec fn Sampler.is_drawn_by(self, words: [u64], basket: Basket) -> Bool {
  ticket = uniform.last_candidate(@ticket_count, words)
  uniform.is_drawn_by(@ticket_count, words, ticket)
    and basket.quantities == @quantities_on(ticket)
    and (not @has_no_weights() or uniform.is_drawn_by(@count, words, @number_of(basket.quantities)))
}

spec fn Sampler.gives(self, pattern: Int, quantities: [Int]) -> Bool {
  ticket = uniform.candidate_for(@ticket_count, pattern)
  ticket < @ticket_count.value() and @quantities_on(ticket) == quantities
}

// Of all the patterns of bits that a try can read, how many give this basket.
pub spec fn Sampler.patterns_giving(self, quantities: [Int]) -> Int {
  range_list(0, uniform.pattern_count(@ticket_count)).count(pattern => @gives(pattern, quantities))
}

// The patterns that a basket of weight 1 would have.
pub spec fn Sampler.scale(self) -> Int {
  proportion.scale_of(@plan, @diagram, @weighting()) * uniform.patterns_giving(@ticket_count, 0)
}

// Each valid basket has some patterns, and they're exactly its weight on a scale that all share.
pub proof fn every_basket_is_as_likely_as_its_weight(sampler: Sampler, quantities: [Int]) {
  require sampler.problem.allows(quantities)

  spec patterns = sampler.patterns_giving(quantities)
  claim patterns > 0 and sampler.problem.is_weight_of(quantities, patterns, sampler.scale())

  (counted, plan, diagram) = (sampler.counted, sampler.plan, sampler.diagram)
  (weighting, bound) = (sampler.weighting(), sampler.ticket_count)
  first = numbering.first_ticket_of(counted, plan, diagram, weighting, quantities)
  share = numbering.share_of(counted, plan, diagram, weighting, quantities)
  numbering.a_basket_has_a_run(counted, plan, diagram, weighting, quantities)
  proportion.a_share_is_its_baskets_weight(
    sampler.problem, counted, plan, diagram, weighting, quantities,
  )
  uniform.a_run_has_a_share_for_each_number(bound, first, first + share)
  a_run_has_its_baskets_patterns(sampler, quantities, uniform.pattern_count(bound))
}

// Without weights, each valid basket has as many patterns as any other.
pub proof fn every_basket_is_equally_likely(sampler: Sampler, a: [Int], b: [Int]) {
  require sampler.problem.allows(a), sampler.problem.allows(b), sampler.has_no_weights()

  spec share = uniform.patterns_giving(sampler.count, sampler.number_of(a))
  claim share > 0 and share == uniform.patterns_giving(sampler.count, sampler.number_of(b))

  every_basket_is_as_likely_as_its_weight(sampler, a)
  every_basket_is_as_likely_as_its_weight(sampler, b)
  without_weights_a_basket_weighs_one(sampler, a)
  without_weights_a_basket_weighs_one(sampler, b)
}

// A die picks one of `count` equal slices of the tickets, and then a place in that slice. With even
// weights, a slice is all one basket's, and has that basket's number.
pub spec fn Sampler.quantities_in(self, slice: Int, place: Int) -> List<Int> {
  @quantities_on((slice * @ticket_count.value() + place) / @count.value())
}

pub spec fn Sampler.has_one_basket_in(self, slice: Int) -> Bool {
  every place in 0..@ticket_count.value() {
    @quantities_in(slice, place) == @quantities_in(slice, 0)
  }
}

// The first rolls give a slice. The rest give a place in it, and there are none if any would do.
spec fn Sampler.is_rolled_in(self, sides: Int, rolls: [Int], split: Int, basket: Basket) -> Bool {
  slice = dice.last_number(@count.value(), sides, rolls[..split])
  place = dice.last_number(@ticket_count.value(), sides, rolls[split..])
  dice.is_drawn_by(@count.value(), sides, rolls[..split], slice)
    and if @has_one_basket_in(slice) {
      split == rolls.size and basket.quantities == @quantities_in(slice, 0)
    } else {
      dice.is_drawn_by(@ticket_count.value(), sides, rolls[split..], place)
        and basket.quantities == @quantities_in(slice, place)
    }
}

pub spec fn Sampler.is_rolled_by(self, sides: Int, rolls: [Int], basket: Basket) -> Bool {
  any split in 0..=rolls.size { @is_rolled_in(sides, rolls, split, basket) }
}

// Of all the places in all the slices, how many give this basket.
pub spec fn Sampler.places_giving(self, quantities: [Int]) -> Int {
  size = @ticket_count.value()
  range_list(0, @count.value() * size)
    .count(at => @quantities_in(at / size, at % size) == quantities)
}

// The places that a basket of weight 1 would have.
pub spec fn Sampler.die_scale(self) -> Int {
  proportion.scale_of(@plan, @diagram, @weighting()) * @count.value()
}

// Each valid basket has some places, and they're exactly its weight on a scale that all share.
pub proof fn every_basket_is_rolled_as_often_as_its_weight(sampler: Sampler, quantities: [Int]) {
  require sampler.problem.allows(quantities)

  spec places = sampler.places_giving(quantities)
  claim places > 0 and sampler.problem.is_weight_of(quantities, places, sampler.die_scale())

  (counted, plan, diagram) = (sampler.counted, sampler.plan, sampler.diagram)
  weighting = sampler.weighting()
  numbering.a_basket_has_a_run(counted, plan, diagram, weighting, quantities)
  proportion.a_share_is_its_baskets_weight(
    sampler.problem, counted, plan, diagram, weighting, quantities,
  )
  a_run_has_its_baskets_places(
    sampler,
    quantities,
    sampler.count.value() * sampler.ticket_count.value(),
  )
}

// How many valid baskets hold the item at this index. Each has one number, so it counts those.
pub spec fn Sampler.baskets_holding(self, index: Int) -> Int {
  range_list(0, @count.value()).count(number => (@quantities_at(number).get(index) else 0) > 0)
}

// How many of a draw's tickets give a basket that holds it.
pub spec fn Sampler.tickets_holding(self, index: Int) -> Int {
  range_list(0, @ticket_count.value())
    .count(ticket => (@quantities_on(ticket).get(index) else 0) > 0)
}

// It's the item's fraction of the tickets. Without weights, its two numbers count baskets.
pub spec fn Sampler.is_chance_of(self, index: Int, chance: Chance) -> Bool {
  (baskets, out_of) = (chance.baskets.value(), chance.out_of.value())
  out_of > 0
    and baskets * @ticket_count.value() == @tickets_holding(index) * out_of
    and (not @has_no_weights() or (baskets == @baskets_holding(index) and chance.out_of == @count))
}
