// Turns random words into a random number below a bound.

part proofs/uniform

import big { Nat }

// One try reads a word for each limb of the bound. Taken as the digits of a number, they're one of
// this many patterns, and fair bits make each pattern equally likely.
pub spec fn pattern_count(bound: Nat) -> Int { big.power(2, 64 * bound.limbs.size) }

pub spec fn candidate_for(bound: Nat, pattern: Int) -> Int {
  pattern % big.power(2, big.bit_size(bound.value()))
}

pub spec fn patterns_giving(bound: Nat, number: Int) -> Int {
  range_list(0, pattern_count(bound)).count(pattern => candidate_for(bound, pattern) == number)
}

// How many patterns give a number from `low` up to `high`.
pub spec fn patterns_between(bound: Nat, low: Int, high: Int) -> Int {
  range_list(0, pattern_count(bound)).count(pattern => low <= candidate_for(bound, pattern) < high)
}

// What the last try of these words gives.
pub spec fn last_candidate(bound: Nat, words: [u64]) -> Int {
  candidate_for(bound, big.limbs_value(words[max(words.size - bound.limbs.size, 0)..]))
}

// The words are whole tries. The last gave this number, and each earlier one was too large.
pub spec fn is_drawn_by(bound: Nat, words: [u64], number: Int) -> Bool {
  last_try = words.size - bound.limbs.size
  last_try >= 0
    and number == candidate_for(bound, big.limbs_value(words[last_try..]))
    and number < bound.value()
    and are_misses(bound, words[..last_try])
}

spec fn are_misses(bound: Nat, words: [u64]) -> Bool {
  decreases words.size

  last_try = words.size - bound.limbs.size
  if not (0 <= last_try < words.size) { return words.is_empty() }
  candidate_for(bound, big.limbs_value(words[last_try..])) >= bound.value()
    and are_misses(bound, words[..last_try])
}

// The words that the source has given so far in this call.
pub spec fn words_read() -> List<u64> { read_word.calls.map(call => call.result else 0) }

// Returns a number less than `bound`. If `next_word` gives fair bits, each is equally likely.
//
// A candidate that's too large is thrown away whole, since a remainder would favor small numbers.
// At least half of the candidates are kept.
pub fn below<E>(bound: Nat, next_word: fn() -> u64 fails E) -> Nat fails E {
  require not bound.is_zero()
  claim if succeeds { is_drawn_by(bound, words_read(), result.value()) }

  loop {
    invariant are_misses(bound, words_read())

    spec misses = words_read()
    var words = List<u64>()
    for at in 0..bound.limbs.size {
      invariant words.size == at and words_read() == misses + words

      words.push(read_word(next_word))
    }

    candidate = Nat.from_limbs(words).low_bits(bound.bit_length())
    if candidate.compare(bound) < 0 { return candidate }
  }
}

// A claim can't name a closure's calls, so they all go through here.
fn read_word<E>(next_word: fn() -> u64 fails E) -> u64 fails E { next_word() }
