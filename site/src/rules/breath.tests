fn trimmed_for(depth: F64) -> Air {
  var air = Air(100_000, [])
  trim(edit air, depth)
  air
}

fn breathe_fully(edit air: Air, is_inhaling: Bool, depth: F64) {
  for _ in 0..200 { breathe(edit air, is_inhaling, Point(0.0, depth), 0.1) }
}

test "she hovers where she was trimmed, is light above it and is heavy below it" {
  air = trimmed_for(10.0)
  expect lift(air, 10.0) == 0.0
  expect lift(air, 0.0) == 10.75
  expect lift(air, 30.0) == -5.375
}

test "the same rise upsets her more in the shallows" {
  expect lift(trimmed_for(5.0), 4.0).is_near(0.768, 0.001)
  expect lift(trimmed_for(30.0), 29.0).is_near(0.276, 0.001)
}

test "a breath in comes from the tank, and a breath out becomes bubbles" {
  var air = trimmed_for(10.0)
  breathe_fully(edit air, true, 10.0)
  expect (air.tank - 74_000).abs() < 20 and air.bubbles.is_empty()
  breathe_fully(edit air, false, 10.0)
  expect (air.bubbles.sum(bubble => bubble.amount) - 9000).abs() < 20
}

test "full lungs let out what swells in a rise" {
  var air = trimmed_for(10.0)
  breathe_fully(edit air, true, 10.0)
  breathe(edit air, true, Point(0.0, 5.0), 0.02)
  expect air.lungs == 9000
}

test "empty lungs take nothing from the tank as she sinks" {
  var air = trimmed_for(10.0)
  breathe_fully(edit air, false, 10.0)
  breathe_fully(edit air, false, 20.0)
  expect air.tank == 78_500
}

test "at the runaway depth, she hovers with empty lungs" {
  air = trimmed_for(10.0)
  expect runaway_depth(air).is_near(5.135, 0.001)
  expect hovering_volume(air, runaway_depth(air)).is_near(1.5, 0.001)
}
