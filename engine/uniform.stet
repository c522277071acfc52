import big { Nat }

// Returns a number less than `bound`. If `next_word` gives fair bits, each is equally likely.
//
// A candidate that's too large is thrown away whole, since a remainder would favor small numbers.
// At least half of the candidates are kept.
pub fn below<E>(bound: Nat, next_word: fn() -> u64 fails E) -> Nat fails E {
  require not bound.is_zero()

  loop {
    var words = List<u64>()
    for _ in bound.limbs { words.push(next_word()) }
    candidate = Nat.from_limbs(words).low_bits(bound.bit_length())
    if candidate.compare(bound) < 0 { return candidate }
  }
}
