const gap = F64.nan()

test "a mean is of just the known values, and is 0 if there are none" {
  expect mean_of_known([gap, 1.0, -gap, 4.0]) == 2.5
  expect mean_of_known([gap, gap]).bits() == 0
}

test "the mean of equal values is exactly that value, so their column stays constant" {
  value = each(0.1, -1.0 / 3.0, 5e-324, F64.max_value(), -F64.max_value())
  expect mean_of_known(List.filled(each(1, 3, 7, 1001), value) + [gap]) == value
}

test "a mean doesn't overflow, though the sum would" {
  huge = F64.max_value()
  expect mean_of_known([huge, huge, gap, -huge, huge]).is_near(huge / 2.0, huge * 1e-15)
}

test "any finite values have a mean, which lies among them" (first: F64, rest: List<F64>) {
  known = ([first] + rest).filter(value => value.is_finite())
  mean = mean_of_known([gap] + known)
  expect known.is_empty()
    or (known.any(value => value <= mean) and known.any(value => value >= mean))
}
