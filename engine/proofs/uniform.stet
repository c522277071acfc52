part of uniform

pub proof fn remainders_take_turns(end: Int, modulus: Int, remainder: Int) {
  require end >= 0, 0 <= remainder < modulus
  claim range_list(0, end).count(n => n % modulus == remainder)
    == end / modulus + if remainder < end % modulus { 1 } else { 0 }
  decreases end

  if end == 0 { return }
  remainders_take_turns(end - 1, modulus, remainder)
}

// No number is left out, and how many patterns give one doesn't depend on which it is.
pub proof fn every_number_has_an_equal_share(bound: Nat, number: Int) {
  require 0 <= number < bound.value()

  spec bits = big.bit_size(bound.value())
  spec spare_bits = 64 * bound.limbs.size - bits
  claim patterns_giving(bound, number) == big.power(2, spare_bits)

  big.value_upper_bound(bound.limbs)
  big.limb_place_value(bound.limbs.size)
  big.bit_size_at_most(bound.value(), 64 * bound.limbs.size)
  big.bit_size_upper_bound(bound.value())
  big.exponents_add(2, spare_bits, bits)
  big.division_is_unique(pattern_count(bound), big.power(2, bits), big.power(2, spare_bits), 0)
  remainders_take_turns(pattern_count(bound), big.power(2, bits), number)
}

proof fn one_more_candidate(bound: Nat, low: Int, high: Int, end: Int) {
  require low <= high, end >= 0
  claim range_list(0, end).count(pattern => low <= candidate_for(bound, pattern) < high + 1)
    == range_list(0, end).count(pattern => low <= candidate_for(bound, pattern) < high)
      + range_list(0, end).count(pattern => candidate_for(bound, pattern) == high)
  decreases end

  if end > 0 { one_more_candidate(bound, low, high, end - 1) }
}

pub proof fn a_run_has_a_share_for_each_number(bound: Nat, low: Int, high: Int) {
  require 0 <= low <= high <= bound.value(), bound.value() > 0
  claim patterns_giving(bound, 0) > 0
  claim patterns_between(bound, low, high) == (high - low) * patterns_giving(bound, 0)
  decreases high - low

  if low == high { return }
  a_run_has_a_share_for_each_number(bound, low, high - 1)
  every_number_has_an_equal_share(bound, high - 1)
  one_more_candidate(bound, low, high - 1, pattern_count(bound))
}
