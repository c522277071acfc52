data OutOfWords {}

// Returns none if these words aren't enough.
fn from_words(bound: Nat, words: [u64]) -> Nat? {
  var left = words.reversed()
  below(bound, () => left.pop() else fail OutOfWords {}) catch _ { return none }
}

test "every number comes from equally many bit patterns" {
  bound = each(1..=40)
  high_bits = each(u64(0), u64.max_value() - 255)
  var hits = List.filled(bound, 0)
  for byte in 0..256 {
    if from_words(Nat.from_u64(u64(bound)), [high_bits + u64(byte)])?.to_u64() is some(number) {
      hits[Int(number)] += 1
    }
  }

  expect hits.all(count => count == hits[0]) and hits.sum() >= 128
}

test "a candidate of several words is kept or thrown away whole" {
  bound = Nat.from_limbs([5, 2])
  expect from_words(bound, [4, 2]) == Nat.from_limbs([4, 2])
  expect from_words(bound, [u64.max_value(), 5]) == Nat.from_limbs([u64.max_value(), 1])
  expect from_words(bound, [5, 2, 7]) is none
  expect from_words(bound, [5, 2, 0, 3, 7, 0]) == Nat.from_u64(7)
}
