import ./helpers { usual }

expect usual.target(400) == 400
expect usual.target(401) == 500
expect usual.target(0) == 100
expect usual.target(1_000_000_000_000) == 10_000

test "limits that are off the step are rounded inward" {
  policy = Policy { ..usual, min_kbps: 150, max_kbps: 950 }
  expect policy.target(0) == 200
  expect policy.target(901) == 900
}

test "a difference of exactly the threshold isn't past it" {
  expect not usual.is_past_threshold(1000, 1100) and usual.is_past_threshold(1000, 1101)
  expect not usual.is_past_threshold(1000, 900) and usual.is_past_threshold(1000, 899)
}

expect usual.is_past_threshold(0, 1)
expect not Policy { ..usual, threshold_percent: 0 }.is_past_threshold(500, 500)
