part of baskets

proof fn a_run_has_its_baskets_patterns(sampler: Sampler, quantities: [Int], end: Int) {
  require sampler.problem.allows(quantities), end >= 0

  spec first = numbering.first_ticket_of(
    sampler.counted,
    sampler.plan,
    sampler.diagram,
    sampler.weighting(),
    quantities,
  )
  spec share = numbering.share_of(
    sampler.counted,
    sampler.plan,
    sampler.diagram,
    sampler.weighting(),
    quantities,
  )
  claim range_list(0, end).count(pattern => sampler.gives(pattern, quantities))
    == range_list(0, end).count(
      pattern => first <= uniform.candidate_for(sampler.ticket_count, pattern) < first + share
    )

  decreases end

  if end == 0 { return }
  a_run_has_its_baskets_patterns(sampler, quantities, end - 1)
  (counted, plan, diagram, weighting) =
    (sampler.counted, sampler.plan, sampler.diagram, sampler.weighting())
  numbering.a_basket_has_a_run(counted, plan, diagram, weighting, quantities)
  ticket = uniform.candidate_for(sampler.ticket_count, end - 1)
  if ticket >= sampler.ticket_count.value() { return }
  numbering.a_run_gives_its_basket(counted, plan, diagram, weighting, quantities, ticket)
  path = completions.path_from(completions.outset(plan, diagram, weighting), ticket)
  paths.only_the_required_copies_matter(
    counted.items, sampler.problem.items, plan.steps, path, plan.steps.size,
  )
}

// Its patterns are then just the scale. They're also those of its number, which is its only ticket.
proof fn without_weights_a_basket_weighs_one(sampler: Sampler, quantities: [Int]) {
  require sampler.problem.allows(quantities), sampler.has_no_weights()

  spec patterns = sampler.patterns_giving(quantities)
  claim if sampler.problem.is_weight_of(quantities, patterns, sampler.scale()) {
    patterns == sampler.scale()
  }

  claim patterns == uniform.patterns_giving(sampler.count, sampler.number_of(quantities))

  proportion.even_weights_cancel(sampler.problem.items, quantities, sampler.problem.weight_divisor)
  a_run_has_its_baskets_patterns(sampler, quantities, uniform.pattern_count(sampler.count))
}
