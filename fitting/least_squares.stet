// Least squares for columns with no penalty, by Gram-Schmidt. If two of them are nearly the same,
// each can be within tolerance while their difference is far from fitted. This fits the difference
// as exactly as the rest, which a jump can't, since its matrix has only half the digits.

import math
import ./descent { moves_only }
import ./regression { Regression }
import ./vectors { length, subtract_multiple }

// A column that adds less than this to the ones before it adds too little to have a pull.
const least_novelty = 1e-9

// What a column adds to the ones before it, scaled to a length of 1. Its `recipe` is how much of
// each column goes into it.
data Direction { values: List<F64>, recipe: List<F64> }

// Directions that are at right angles to each other, and span the `chosen` columns.
pub type Basis {
  pub readonly chosen: List<Int>,
  pub readonly height: Size,
  directions: List<Direction>,
}
  claim every direction in @directions {
    direction.values.size == @height and direction.recipe.size == @chosen.size
  }

pub fn Basis.of(regression: Regression, chosen: [Int]) -> Basis {
  proved require regression.has_columns(chosen)

  claim result.chosen == chosen and result.height == regression.height()

  height = regression.height()
  var directions = List<Direction>()
  for at, column in chosen {
    invariant every earlier in directions {
      earlier.values.size == height and earlier.recipe.size == chosen.size
    }

    var values = regression.columns[column].values
    var recipe = List.filled_by(chosen.size, other => if other == at { 1.0 } else { 0.0 })

    // The second pass removes the first one's rounding.
    for _ in 0..2 {
      for earlier in directions {
        overlap = math.dot(earlier.values, values)
        subtract_multiple(edit values, overlap, earlier.values)
        subtract_multiple(edit recipe, overlap, earlier.recipe)
      }
    }

    novelty = length(values)
    if novelty < least_novelty { continue }
    directions.push(Direction {
      values: values.map(value => value / novelty),
      recipe: recipe.map(amount => amount / novelty),
    })
  }

  Basis { chosen, height, directions }
}

// How far the residuals reach in each direction.
pub fn Basis.amounts_in(self, residuals: [F64]) -> List<F64> {
  require residuals.size == @height

  @directions.map(direction => math.dot(direction.values, residuals))
}

// Fits the chosen columns to what the others leave, and returns how far that moved the residuals.
pub fn Basis.refit(self, regression: Regression, edit coefficients: [F64]) -> F64 {
  require coefficients.size == regression.width() and @height == regression.height()
  proved require regression.has_columns(@chosen)

  claim moves_only(@chosen, old coefficients, coefficients)

  amounts = @amounts_in(regression.linear_residuals(coefficients))
  for index, direction in @directions {
    for at, column in @chosen {
      coefficients[column] += amounts[index] * direction.recipe[at]
    }
  }

  length(amounts)
}
