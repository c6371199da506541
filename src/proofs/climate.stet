// Why the model's figures stay within their bounds.
part of climate

spec fn is_bounded(temperature: F64, moisture: F64) -> Bool {
  coldest <= temperature <= hottest and 0.0 <= moisture <= 3.0
}

spec fn series(y: F64, terms: Int) -> F64 {
  if terms <= 0 or terms > 8 {
    1.0 / 40320.0
  } else {
    coefficients[terms - 1] + y * series(y, terms - 1)
  }
}

spec fn squared(x: F64, times: Int) -> F64 {
  if times <= 0 { x } else { squared(x, times - 1) * squared(x, times - 1) }
}

// What one lane of `vector_exp` gives.
spec fn lane_exp(x: F64) -> F64 {
  opaque

  claim if -13.0 <= x <= 4.5 { 1e-8 <= result <= 150.0 }
  claim if -13.0 <= x <= 3.6 { result <= 80.0 }

  y = x * (1.0 / 64.0)
  unfold series(y, 8) 9
  root = series(y, 8)
  prove if -13.0 <= x <= 4.5 { 0.78 <= root <= 1.08 }
  prove if -13.0 <= x <= 3.6 { root <= 1.07 }
  unfold squared(root, 6) 7
  squared(root, 6)
}
