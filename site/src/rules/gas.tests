test "six liters at the surface are three at 10 m, and two at 20 m" {
  expect liters(6000, 0.0) == 6.0
  expect liters(6000, 10.0) == 3.0
  expect liters(6000, 20.0) == 2.0
}

test "a lungful at 30 m takes four times the air" {
  expect amount_to_fill(6.0, 30.0) == 24_000
  expect amount_to_fill(-1.0, 30.0) == 0
}

test "air that just matches a weight doesn't lift it" {
  expect not outlifts(24_000, 20_000, 8000)
  expect outlifts(24_001, 20_000, 8000)
}

test "in liters and meters too, air swells with each millimeter" (units: u16, depth: Depth) {
  if depth == 0 { return }
  amount = Int(units) * 30 + 1
  expect liters(amount, F64(depth - 1) / 1000.0) > liters(amount, F64(depth) / 1000.0)
}
