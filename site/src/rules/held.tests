test "she breathes in until the last key or finger lets go" {
  var held = Held {}
  held.press(:key("Space"), :inhale)
  held.press(:key("Space"), :inhale)
  held.press(:pointer(1), :inhale)
  held.release(:key("Space"))
  expect held.controls().is_inhaling
  held.release(:pointer(1))
  expect held.controls() == Controls {}
}

test "the later of two sides wins, until it's let go" {
  var held = Held {}
  held.press(:key("KeyA"), :kick(:left))
  held.press(:key("KeyD"), :kick(:right))
  expect held.controls().kick == :right
  held.release(:key("KeyD"))
  expect held.controls().kick == :left
}

test control_for {
  "Space"      => :inhale
  "ArrowUp"    => :inhale
  "KeyW"       => :inhale
  "ArrowLeft"  => :kick(:left)
  "KeyA"       => :kick(:left)
  "ArrowRight" => :kick(:right)
  "KeyD"       => :kick(:right)
  "KeyR"       => none
}
