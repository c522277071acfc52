data OutOfWords {}

// Returns none if these words aren't enough.
fn from_words(bound: Nat, words: [u64]) -> Nat? {
  var left = words.reversed()
  below(bound, () => left.pop() else fail OutOfWords {}) catch _ { return none }
}

test "every number comes from equally many bit patterns" {
  bound = each(1..=40)
  high_bits = each(u64(0), u64.max_value() - 255)
  var hits = List.filled(bound, 0)
  for byte in 0..256 {
    if from_words(Nat.from_u64(u64(bound)), [high_bits + u64(byte)])?.to_u64() is some(number) {
      hits[Int(number)] += 1
    }
  }

  expect hits.all(count => count == hits[0]) and hits.sum() >= 128
}

test "a candidate of several words is kept or thrown away whole" {
  bound = Nat.from_limbs([5, 2])
  expect from_words(bound, [4, 2]) == Nat.from_limbs([4, 2])
  expect from_words(bound, [u64.max_value(), 5]) == Nat.from_limbs([u64.max_value(), 1])
  expect from_words(bound, [5, 2, 7]) is none
  expect from_words(bound, [5, 2, 0, 3, 7, 0]) == Nat.from_u64(7)
}

test "each bit of a long number comes from a bit of its own in the source" {
  length = each(63, 64, 65, 127, 128, 129, 171, 192, 193, 600)
  bound = Nat.from_u64(1).shl(length).checked_sub(Nat.from_u64(1)) else panic("it's positive")
  word_count = length.ceil_div(64)
  for bit in 0..64 * word_count {
    var words = List.filled(word_count, u64(0))
    words[bit / 64] = u64(1) << (bit % 64)
    expected = if bit < length { Nat.from_u64(1).shl(bit) } else { Nat.zero() }
    expect from_words(bound, words) == expected
  }
}

test "any number below the bound can be drawn, however many tries it takes" (
  number: Nat,
  gap: Nat,
  misses: u8,
) {
  bound = number.add(gap).add(Nat.from_u64(1))
  rejected = List.filled(misses, bound.limbs).flat_map(words => words)
  expect from_words(bound, rejected + number.low_limbs(bound.limbs.size)) == number
}
