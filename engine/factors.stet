// Works out what a yes to each step does to a basket's weight.

import ./diagram { Diagram, Layer }
import ./problem { Problem, Whole }

// A yes multiplies the weight by `base` for each copy, and divides it by the denominator
// `divisions` times.
pub data Factor { base: Whole, copies: Whole, divisions: Whole }

// A factor for each step. The denominator is the divisor, less what it shares with every weight.
pub data Factors { denominator: Whole, by_step: List<Factor> }

// Whether every copy that could be added leaves a basket's weight as it is.
pub fn are_even(problem: Problem, diagram: Diagram, budget: Int) -> Bool {
  diagram.layers.all(layer => weight_at(problem, layer, budget) == problem.weight_divisor)
}

pub fn Factors.new(problem: Problem, diagram: Diagram, budget: Int) -> Factors {
  require problem.weight_divisor > 0

  divisor = problem.weight_divisor
  var common = divisor
  for layer in diagram.layers { common = common.gcd(weight_at(problem, layer, budget)) }

  var by_step = List<Factor>()
  for layer in diagram.layers {
    (weight, copies) = (weight_at(problem, layer, budget), layer.step.copies)

    // Divisions are what make the numbers long, so a whole ratio has none.
    by_step.push(
      if weight % divisor == 0 {
        Factor { base: weight / divisor, copies, divisions: 0 }
      } else {
        Factor { base: weight / common, copies, divisions: copies }
      }
    )
  }

  Factors { denominator: divisor / common, by_step }
}

// The weight of a step's item. If no basket can take the step, it counts as the divisor, so that an
// item that's out of reach changes nothing.
fn weight_at(problem: Problem, layer: Layer, budget: Int) -> Whole {
  weight = problem.items[layer.step.item].weight
  if weight != problem.weight_divisor and can_add(layer, budget) {
    weight
  } else {
    problem.weight_divisor
  }
}

fn can_add(layer: Layer, budget: Int) -> Bool {
  layer.step.cost <= budget and layer.forks.any(fork => fork.add is not none)
}
