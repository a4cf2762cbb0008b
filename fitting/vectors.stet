// Small operations on lists of floats.

import math

pub simd fn subtract_multiple(edit target: [F64], factor: F64, values: [F64]) {
  require values.size == target.size

  for at in 0..target.size { target[at] -= factor * values[at] }
}

pub fn length(numbers: [F64]) -> F64 { math.dot(numbers, numbers).sqrt() }

pub fn largest_magnitude(numbers: [F64]) -> F64 {
  var largest = 0.0
  for number in numbers { largest = max(largest, number.abs()) }
  largest
}

pub fn nonzero_positions(numbers: [F64]) -> List<Int> {
  claim every at in result { 0 <= at < numbers.size and numbers[at] != 0.0 }
  claim result == range_list(0, numbers.size).filter(at => numbers[at] != 0.0)

  var positions = List<Int>()
  for at, number in numbers {
    if number != 0.0 { positions.push(at) }
  }

  positions
}

// Each number is the mean, plus its deviation times 2 to the power of `exponent`.
pub data Centered { deviations: List<F64>, exponent: Int, mean: F64 }

pub fn centered(numbers: [F64]) -> Centered {
  claim result.deviations.size == numbers.size

  // Scaling by a power of two loses no digits, and keeps huge and tiny numbers' squares in range.
  (_, exponent) = largest_magnitude(numbers).frexp()
  var deviations = numbers.map(number => number.ldexp(-exponent))

  // The second pass removes the first one's rounding, which matters for numbers such as timestamps.
  rough_mean = center(edit deviations)
  mean = (rough_mean + center(edit deviations)).ldexp(exponent)
  Centered { deviations, exponent, mean }
}

// Subtracts the mean, and returns it.
fn center(edit values: [F64]) -> F64 {
  mean = math.sum(values) / F64(values.size)
  for edit value in values { value -= mean }
  mean
}
