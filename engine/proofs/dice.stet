part of dice

proof fn a_shorter_round_has_too_few_outcomes(bound: Int, sides: Int, size: Int) {
  require sides >= 2, size >= 0
  claim if size < round_size(bound, sides) { big.power(sides, size) < bound }
}

// The rolls that have this outcome.
pub spec fn rolls_for(sides: Int, size: Int, outcome: Int) -> List<Int> {
  decreases size

  if size <= 0 or sides <= 0 { return [] }
  rolls_for(sides, size - 1, outcome / sides) + [outcome % sides + 1]
}

// With the next, this pairs rounds with outcomes, so fair rolls make each outcome equally likely.
pub proof fn every_round_has_its_own_outcome(sides: Int, rolls: [Int]) {
  require sides >= 2, are_on_die(sides, rolls)
  claim 0 <= outcome_of(sides, rolls) < big.power(sides, rolls.size)
  claim rolls_for(sides, rolls.size, outcome_of(sides, rolls)) == rolls
  decreases rolls.size

  roll = rolls.last() else return
  every_round_has_its_own_outcome(sides, rolls[..rolls.size - 1])
  index_splits(outcome_of(sides, rolls[..rolls.size - 1]), roll - 1, sides)
}

pub proof fn every_outcome_has_a_round(sides: Int, size: Int, outcome: Int) {
  require sides >= 2, size >= 0, 0 <= outcome < big.power(sides, size)

  spec rolls = rolls_for(sides, size, outcome)
  claim rolls.size == size and are_on_die(sides, rolls) and outcome_of(sides, rolls) == outcome

  decreases size

  if size == 0 { return }
  every_outcome_has_a_round(sides, size - 1, outcome / sides)
}

proof fn only_kept_outcomes_count(bound: Int, sides: Int, number: Int, end: Int) {
  require sides >= 2, 0 <= number < bound, end >= 0

  spec kept = outcome_count(bound, sides) / bound * bound
  claim range_list(0, end).count(outcome => number_for(bound, sides, outcome) == number)
    == range_list(0, min(end, kept)).count(outcome => outcome % bound == number)

  decreases end

  if end > 0 { only_kept_outcomes_count(bound, sides, number, end - 1) }
}

// No number is left out, and how many outcomes give one doesn't depend on which it is.
pub proof fn every_number_has_an_equal_share(bound: Int, sides: Int, number: Int) {
  require sides >= 2, 0 <= number < bound

  spec share = outcome_count(bound, sides) / bound
  claim share > 0 and outcomes_giving(bound, sides, number) == share

  only_kept_outcomes_count(bound, sides, number, outcome_count(bound, sides))
  uniform.remainders_take_turns(share * bound, bound, number)
}
