test "a standard error comes from the sample variance" {
  expect estimate_mean([3.0]) == Estimate { mean: 3.0, standard_error: F64.infinity() }
  expect estimate_mean([0.0, 0.0]) == Estimate { mean: 0.0, standard_error: 0.0 }
  expect estimate_mean([1.0, 1.0, 1.0, 9.0]) == Estimate { mean: 3.0, standard_error: 2.0 }
}

test "huge and tiny values keep their standard error" {
  size = each(F64.max_value(), 1e-300)
  expect estimate_mean([size, size]) == Estimate { mean: size, standard_error: 0.0 }
  expect estimate_mean([size, -size]) == Estimate { mean: 0.0, standard_error: size }
}

test "the order of the values makes no difference" {
  expect estimate_mean([1e20, 3.0, -1e20]) == estimate_mean([1e20, -1e20, 3.0])
}
