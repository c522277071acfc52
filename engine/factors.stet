// Works out what a yes to each step does to a basket's weight.

import big
import ./diagram { Diagram, Layer }
import ./problem { Problem, Weights, Whole, weights_of }

// A yes multiplies the weight by `base` for each copy, and divides it by the denominator
// `divisions` times.
pub data Factor { base: Whole, copies: Whole, divisions: Whole }

// A factor for each step. The denominator is the divisor, less what it shares with every weight.
pub data Factors { denominator: Whole, by_step: List<Factor> }

pub spec fn Factors.of_answer(self, depth: Int, is_added: Bool) -> Factor {
  if is_added and @by_step.get(depth) is some(factor) { return factor }
  Factor { base: 1, copies: 0, divisions: 0 }
}

// The factor is the weight over the divisor, once for each copy, unless no basket can take the
// step.
pub spec fn Factors.is_right_at(
  self,
  weights: Weights,
  layer: Layer,
  depth: Int,
  budget: Int,
) -> Bool {
  factor = @of_answer(depth, true)
  weight = weights.by_item.get(layer.step.item) else 0
  is_closed(layer, budget)
    or big.power(factor.base, factor.copies) * big.power(weights.divisor, layer.step.copies)
      == big.power(weight, layer.step.copies) * big.power(@denominator, factor.divisions)
}

pub spec fn Factors.are_for(self, weights: Weights, diagram: Diagram, budget: Int) -> Bool {
  @denominator > 0
    and every depth, layer in diagram.layers { @is_right_at(weights, layer, depth, budget) }
}

pub spec fn is_closed(layer: Layer, budget: Int) -> Bool {
  layer.step.cost > budget or every fork in layer.forks { fork.add is none }
}

pub spec fn leave_weights_alone(weights: Weights, diagram: Diagram, budget: Int) -> Bool {
  every layer in diagram.layers {
    is_closed(layer, budget) or weights.by_item.get(layer.step.item) == weights.divisor
  }
}

// Whether every copy that could be added leaves a basket's weight as it is.
pub fn are_even(problem: Problem, diagram: Diagram, budget: Int) -> Bool {
  claim result == leave_weights_alone(weights_of(problem), diagram, budget)

  diagram.layers.all(layer => weight_at(problem, layer, budget) == problem.weight_divisor)
}

pub fn Factors.new(problem: Problem, diagram: Diagram, budget: Int) -> Factors {
  require problem.weight_divisor > 0
  claim result.are_for(weights_of(problem), diagram, budget)

  divisor = problem.weight_divisor
  var common = divisor
  for depth, layer in diagram.layers {
    invariant common > 0 and divisor % common == 0
    invariant every earlier in diagram.layers[..depth] {
      weight_at(problem, earlier, budget) % common == 0
    }

    common = common.gcd(weight_at(problem, layer, budget))
  }

  var factors = Factors { denominator: divisor / common, by_step: [] }
  for layer in diagram.layers {
    factors.by_step.push(
      Factor(weight_at(problem, layer, budget), layer.step.copies, divisor, common)
    )
  }

  factors
}

// `common` divides both the weight and the divisor.
fn Factor.new(weight: Whole, copies: Whole, divisor: Whole, common: Whole) -> Factor {
  require divisor > 0, common > 0
  proved require weight % common == 0, divisor % common == 0
  claim big.power(result.base, result.copies) * big.power(divisor, copies)
    == big.power(weight, copies) * big.power(divisor / common, result.divisions)

  // Divisions are what make the numbers long, so a whole ratio has none.
  if weight % divisor == 0 {
    proof multiplying_two_powers(weight / divisor, divisor, copies)
    return Factor { base: weight / divisor, copies, divisions: 0 }
  }

  proof multiplying_two_powers(weight / common, divisor, copies)
  proof multiplying_two_powers(weight, divisor / common, copies)
  Factor { base: weight / common, copies, divisions: copies }
}

// The weight of a step's item. If no basket can take the step, it counts as the divisor, so that an
// item that's out of reach changes nothing.
fn weight_at(problem: Problem, layer: Layer, budget: Int) -> Whole {
  weight = problem.items[layer.step.item].weight
  if weight != problem.weight_divisor and can_add(layer, budget) {
    weight
  } else {
    problem.weight_divisor
  }
}

fn can_add(layer: Layer, budget: Int) -> Bool {
  layer.step.cost <= budget and layer.forks.any(fork => fork.add is not none)
}

proof fn multiplying_two_powers(a: Int, b: Int, n: Int) {
  claim big.power(a, n) * big.power(b, n) == big.power(a * b, n)
  decreases n

  if n > 0 { multiplying_two_powers(a, b, n - 1) }
}
