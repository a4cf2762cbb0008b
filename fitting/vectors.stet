// Small operations on lists of floats.

pub simd fn subtract_multiple(edit target: [F64], factor: F64, values: [F64]) {
  require values.size == target.size

  for at in 0..target.size { target[at] -= factor * values[at] }
}

pub fn largest_magnitude(numbers: [F64]) -> F64 {
  var largest = 0.0
  for number in numbers { largest = max(largest, number.abs()) }
  largest
}

pub fn nonzero_positions(numbers: [F64]) -> List<Int> {
  claim every at in result { 0 <= at < numbers.size and numbers[at] != 0.0 }
  claim result == range_list(0, numbers.size).filter(at => numbers[at] != 0.0)

  var positions = List<Int>()
  for at, number in numbers {
    if number != 0.0 { positions.push(at) }
  }

  positions
}
