// Turns the rolls of a die into a random number below a bound.

part proofs/dice

import big { Nat }
import ./uniform

pub type DieFailure =
  // The die has this many sides, and needs at least two.
  | too_few_sides(Int)
  // The source gave this roll.
  | not_on_die(Int)

pub DieFailure is Shown {
  fn text(self) -> Text {
    match self {
      :too_few_sides(sides) => "a die needs at least 2 sides, and this one has {sides}"
      :not_on_die(roll) => "the roll {roll} isn't on the die"
    }
  }
}

// A round is the fewest rolls that have at least `bound` outcomes.
pub spec fn round_size(bound: Int, sides: Int) -> Int {
  claim result >= 0
  claim if sides >= 2 {
    big.power(sides, result) >= bound and (result == 0 or big.power(sides, result - 1) < bound)
  }

  decreases bound

  if bound <= 1 or sides < 2 { 0 } else { round_size((bound - 1) / sides + 1, sides) + 1 }
}

pub spec fn outcome_count(bound: Int, sides: Int) -> Int {
  big.power(sides, round_size(bound, sides))
}

pub spec fn are_on_die(sides: Int, rolls: [Int]) -> Bool {
  every roll in rolls { 1 <= roll <= sides }
}

// Each roll, less one, is a digit, and the first is the highest.
pub spec fn outcome_of(sides: Int, rolls: [Int]) -> Int {
  roll = rolls.last() else return 0
  outcome_of(sides, rolls[..rolls.size - 1]) * sides + roll - 1
}

// The number that a round with this outcome gives, or none if it's thrown away.
pub spec fn number_for(bound: Int, sides: Int, outcome: Int) -> Int? {
  if bound > 0 and outcome < outcome_count(bound, sides) / bound * bound {
    outcome % bound
  } else {
    none
  }
}

pub spec fn outcomes_giving(bound: Int, sides: Int, number: Int) -> Int {
  range_list(0, outcome_count(bound, sides))
    .count(outcome => number_for(bound, sides, outcome) == number)
}

// What the last round of these rolls gives, if it's kept.
pub spec fn last_number(bound: Int, sides: Int, rolls: [Int]) -> Int {
  last_round = max(rolls.size - round_size(bound, sides), 0)
  number_for(bound, sides, outcome_of(sides, rolls[last_round..])) else 0
}

// The rolls are whole rounds. The last gave this number, and each earlier one was thrown away.
pub spec fn is_drawn_by(bound: Int, sides: Int, rolls: [Int], number: Int) -> Bool {
  last_round = rolls.size - round_size(bound, sides)
  last_round >= 0
    and are_on_die(sides, rolls)
    and 0 <= number < bound
    and number_for(bound, sides, outcome_of(sides, rolls[last_round..])) == number
    and are_misses(bound, sides, rolls[..last_round])
}

spec fn are_misses(bound: Int, sides: Int, rolls: [Int]) -> Bool {
  decreases rolls.size

  last_round = rolls.size - round_size(bound, sides)
  if not (0 <= last_round < rolls.size) { return rolls.is_empty() }
  number_for(bound, sides, outcome_of(sides, rolls[last_round..])) is none
    and are_misses(bound, sides, rolls[..last_round])
}

// A bad die is reported before any roll, and a bad roll is the first such and the last asked for.
pub spec fn DieFailure.is_true_of(self, sides: Int, rolls: [Int]) -> Bool {
  match self {
    :too_few_sides(given) => given == sides and sides < 2 and rolls.is_empty()
    :not_on_die(roll) => sides >= 2
      and not (1 <= roll <= sides)
      and rolls.last() == roll
      and are_on_die(sides, rolls[..rolls.size - 1])
  }
}

// The rolls that the source has given so far in this call.
pub spec fn rolls_read() -> List<Int> { read_roll.calls.map(call => call.result else 0) }

// Returns a number less than `bound`. If `next_roll` gives fair rolls, each is equally likely.
//
// A round is the fewest rolls that have at least `bound` outcomes, so a bound of 1 takes none. One
// that's past the last whole multiple of the bound is thrown away, since it would favor small
// numbers. More than half of the rounds are kept.
pub fn below<E>(bound: Nat, sides: Int, next_roll: fn() -> Int fails E) -> Nat
    fails DieFailure | E {
  require not bound.is_zero()
  claim if succeeds {
    sides >= 2 and is_drawn_by(bound.value(), sides, rolls_read(), result.value())
  }

  claim if sides < 2 { fails DieFailure(_) }
  claim if fails DieFailure(failure) { failure.is_true_of(sides, rolls_read()) }

  if sides < 2 { fail DieFailure.too_few_sides(sides) }
  base = Nat.from_u64(u64(sides))
  loop {
    invariant are_misses(bound.value(), sides, rolls_read()) and are_on_die(sides, rolls_read())

    spec misses = rolls_read()
    spec var round = List<Int>()
    var outcome = Nat.zero(), outcomes = Nat.from_u64(1)
    while outcomes.compare(bound) < 0 {
      invariant rolls_read() == misses + round and are_on_die(sides, round)
      invariant outcome.value() == outcome_of(sides, round)
        and outcomes.value() == big.power(sides, round.size)

      roll = read_roll(next_roll)
      spec round = round + [roll]
      if not (1 <= roll <= sides) { fail DieFailure.not_on_die(roll) }
      outcome = outcome.mul(base).add(Nat.from_u64(u64(roll - 1)))
      outcomes = outcomes.mul(base)
    }

    proof a_shorter_round_has_too_few_outcomes(bound.value(), sides, round.size)
    prove round.size == round_size(bound.value(), sides)
    split = outcome.div_rem(bound) else panic("the bound isn't 0")
    multiples = outcomes.div_rem(bound) else panic("the bound isn't 0")
    if split.quotient.compare(multiples.quotient) < 0 { return split.remainder }
  }
}

// A claim can't name a closure's calls, so they all go through here.
fn read_roll<E>(next_roll: fn() -> Int fails E) -> Int fails E { next_roll() }
