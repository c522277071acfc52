// Turns the rolls of a die into a random number below a bound.

import big { Nat }

pub type DieFailure =
  // The die has this many sides, and needs at least two.
  | too_few_sides(Int)
  // The source gave this roll.
  | not_on_die(Int)

pub DieFailure is Shown {
  fn text(self) -> Text {
    match self {
      :too_few_sides(sides) => "a die needs at least 2 sides, and this one has {sides}"
      :not_on_die(roll) => "the roll {roll} isn't on the die"
    }
  }
}

// Returns a number less than `bound`. If `next_roll` gives fair rolls, each is equally likely.
//
// A round is the fewest rolls that have at least `bound` outcomes, so a bound of 1 takes none. One
// that's past the last whole multiple of the bound is thrown away, since it would favor small
// numbers. More than half of the rounds are kept.
pub fn below<E>(bound: Nat, sides: Int, next_roll: fn() -> Int fails E) -> Nat
    fails DieFailure | E {
  require not bound.is_zero()

  if sides < 2 { fail DieFailure.too_few_sides(sides) }
  base = Nat.from_u64(u64(sides))
  loop {
    var outcome = Nat.zero(), outcome_count = Nat.from_u64(1)
    while outcome_count.compare(bound) < 0 {
      roll = next_roll()
      if not (1 <= roll <= sides) { fail DieFailure.not_on_die(roll) }
      outcome = outcome.mul(base).add(Nat.from_u64(u64(roll - 1)))
      outcome_count = outcome_count.mul(base)
    }

    split = outcome.div_rem(bound) else panic("the bound isn't 0")
    multiples = outcome_count.div_rem(bound) else panic("the bound isn't 0")
    if split.quotient.compare(multiples.quotient) < 0 { return split.remainder }
  }
}
