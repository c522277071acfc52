part of baskets

// A basket's tickets are a run, so two that give it have no other basket's between them.
proof fn tickets_between_agree(sampler: Sampler, low: Int, ticket: Int, high: Int) {
  require 0 <= low <= ticket <= high < sampler.ticket_count.value()
  claim if sampler.quantities_on(low) == sampler.quantities_on(high) {
    sampler.quantities_on(ticket) == sampler.quantities_on(low)
  }

  quantities = sampler.quantities_on(low)
  a_ticket_has_a_valid_basket(sampler, low)
  a_ticket_is_in_its_baskets_run(sampler, quantities, low)

  // The high ticket is in the same run.
  a_ticket_is_in_its_baskets_run(sampler, quantities, high)

  // So the one between them is too.
  a_ticket_is_in_its_baskets_run(sampler, quantities, ticket)
}

spec fn Sampler.first_ticket_of(self, quantities: [Int]) -> Int {
  numbering.first_ticket_of(@counted, @plan, @diagram, @weighting(), quantities)
}

spec fn Sampler.share_of(self, quantities: [Int]) -> Int {
  numbering.share_of(@counted, @plan, @diagram, @weighting(), quantities)
}

proof fn a_ticket_has_a_valid_basket(sampler: Sampler, ticket: Int) {
  require 0 <= ticket < sampler.ticket_count.value()
  claim sampler.problem.allows(sampler.quantities_on(ticket))

  (counted, plan, diagram) = (sampler.counted, sampler.plan, sampler.diagram)
  walk = completions.outset(plan, diagram, sampler.weighting())
  path = completions.path_from(walk, ticket)
  completions.a_ticket_has_a_path(walk, ticket, path)
  numbering.a_path_gives_its_basket(counted, plan, diagram, sampler.weighting(), path)
  paths.only_the_required_copies_matter(
    counted.items, sampler.problem.items, plan.steps, path, plan.steps.size,
  )
}

proof fn a_ticket_is_in_its_baskets_run(sampler: Sampler, quantities: [Int], ticket: Int) {
  require sampler.problem.allows(quantities), 0 <= ticket < sampler.ticket_count.value()

  spec first = sampler.first_ticket_of(quantities)
  claim (sampler.quantities_on(ticket) == quantities)
    == (first <= ticket < first + sampler.share_of(quantities))

  (counted, plan, diagram) = (sampler.counted, sampler.plan, sampler.diagram)
  numbering.a_run_gives_its_basket(counted, plan, diagram, sampler.weighting(), quantities, ticket)
  path = completions.path_from(completions.outset(plan, diagram, sampler.weighting()), ticket)
  paths.only_the_required_copies_matter(
    counted.items, sampler.problem.items, plan.steps, path, plan.steps.size,
  )
}

proof fn a_slices_ends_settle_it(sampler: Sampler, slice: Int) {
  require 0 <= slice < sampler.count.value()

  spec (count, size) = (sampler.count.value(), sampler.ticket_count.value())
  spec ends_agree = sampler.quantities_in(slice, 0) == sampler.quantities_in(slice, size - 1)
  claim size > 0 and sampler.has_one_basket_in(slice) == ends_agree
  claim if sampler.weighted is none {
    ends_agree and sampler.quantities_in(slice, 0) == sampler.quantities_on(slice)
  }

  claim if count == 1 { ends_agree }

  there_is_a_ticket(sampler)
  prove every place in 0..size {
    if ends_agree {
      sampler.quantities_in(slice, place) == sampler.quantities_in(slice, 0)
    }
  } by {
    tickets_between_agree(
      sampler,
      slice * size / count,
      (slice * size + place) / count,
      (slice * size + size - 1) / count,
    )
  }

  if count == 1 {
    a_ticket_has_a_valid_basket(sampler, 0)
    (a, b) = (sampler.quantities_on(0), sampler.quantities_on(size - 1))
    every_basket_has_its_own_number(sampler, a, b)
    every_basket_has_its_own_number(sampler, b, a)
  }
}

proof fn there_is_a_ticket(sampler: Sampler) {
  claim sampler.ticket_count.value() > 0

  (counted, plan, diagram) = (sampler.counted, sampler.plan, sampler.diagram)
  walk = completions.outset(plan, diagram, even)
  path = completions.path_from(walk, 0)
  completions.a_ticket_has_a_path(walk, 0, path)
  numbering.a_path_gives_its_basket(counted, plan, diagram, even, path)
  quantities = numbering.quantities_on(counted.items, plan, diagram, even, 0)
  numbering.a_basket_has_a_run(counted, plan, diagram, sampler.weighting(), quantities)
  proportion.a_share_is_its_baskets_weight(
    sampler.problem,
    counted,
    plan,
    diagram,
    sampler.weighting(),
    quantities,
  )
}

// A basket has `count` places for each of its tickets.
proof fn a_run_has_its_baskets_places(sampler: Sampler, quantities: [Int], end: Int) {
  require sampler.problem.allows(quantities)

  spec (count, size) = (sampler.count.value(), sampler.ticket_count.value())

  require 0 <= end <= count * size

  spec low = sampler.first_ticket_of(quantities) * count
  spec high = (sampler.first_ticket_of(quantities) + sampler.share_of(quantities)) * count

  require 0 <= low <= high

  claim range_list(0, end).count(at => sampler.quantities_in(at / size, at % size) == quantities)
    == min(end, high) - min(end, low)

  decreases end

  if end == 0 { return }
  a_run_has_its_baskets_places(sampler, quantities, end - 1)
  first = sampler.first_ticket_of(quantities)
  quotient_bound(end - 1, count, first)
  quotient_bound(end - 1, count, first + sampler.share_of(quantities))
  a_ticket_is_in_its_baskets_run(sampler, quantities, (end - 1) / count)
}
