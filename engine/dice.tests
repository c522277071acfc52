data OutOfRolls {}

// Fails if these rolls aren't enough, and expects a draw that ends to have used them all.
fn from_rolls(bound: Nat, sides: Int, rolls: [Int]) -> Nat {
  var left = rolls.reversed()
  number = below(bound, sides, () => left.pop() else fail OutOfRolls {})
  expect left.is_empty()
  number
}

// The rolls that spell this number, with its highest digit first.
fn spell(number: Nat, sides: Int, length: Size) -> List<Int> {
  var rolls = List<Int>(), rest = copy number
  for _ in 0..length {
    split = rest.div_rem(Nat.from_u64(u64(sides))) else panic("a die has sides")
    rolls.push(Int(split.remainder.to_u64() else panic("it's less than the sides")) + 1)
    rest = split.quotient
  }

  rolls.reversed()
}

test "a round gives its remainder, or is thrown away past the last multiple of the bound" {
  bound = each(1..=40)
  sides = each(2, 3, 6, 20)
  var length = 0
  while sides.pow(length) < bound { length += 1 }

  for outcome in 0..sides.pow(length) {
    rolls = spell(Nat.from_u64(u64(outcome)), sides, length)
    if outcome < sides.pow(length) / bound * bound {
      expect from_rolls(Nat.from_u64(u64(bound)), sides, rolls)
        == Nat.from_u64(u64(outcome % bound))
    } else {
      expect from_rolls(Nat.from_u64(u64(bound)), sides, rolls) fails OutOfRolls {}
    }
  }
}

type Sides = Int where it >= 2

test "any number below the bound can be rolled, however many rounds it takes" (
  number: Nat,
  gap: Nat,
  sides: Sides,
  misses: u8,
) {
  bound = number.add(gap).add(Nat.from_u64(1))
  base = Nat.from_u64(u64(sides))
  var length = 0
  while base.pow(length).compare(bound) < 0 { length += 1 }

  // The highest round is thrown away, unless the bound divides the outcomes.
  is_exact = base.pow(length).div_rem(bound)?.remainder == Nat.zero()
  rejected = List.filled(if is_exact { 0 } else { misses % 4 * length }, Int(sides))
  expect from_rolls(bound, sides, rejected + spell(number, sides, length)) == number
}

test "a die with fewer than two sides fails before any roll" {
  sides = each(1, 0, -6, Int.min_value())
  expect from_rolls(Nat.from_u64(each(u64(1), 7)), sides, []) fails DieFailure.too_few_sides(sides)
}

test "a roll that isn't on the die fails at once, in any round" {
  roll = each(7, 0, -1, Int.min_value(), Int.max_value())
  before = List.filled(each(0..6), 6)
  expect from_rolls(Nat.from_u64(7), 6, before + [roll]) fails DieFailure.not_on_die(roll)
}

expect "{DieFailure.too_few_sides(1)}" == "a die needs at least 2 sides, and this one has 1"
expect "{DieFailure.not_on_die(21)}" == "the roll 21 isn't on the die"
