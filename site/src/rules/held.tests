test "she breathes in until the last key or finger lets go" {
  var held = Held {}
  held.press(:key("Space"), :inhale)
  held.press(:key("Space"), :inhale)
  held.press(:pointer(1), :inhale)
  held.end_frame()
  held.release(:key("Space"))
  expect controls_of(held.steering()).is_inhaling
  held.release(:pointer(1))
  expect controls_of(held.steering()) == Controls {}
}

test "the later of two sides wins, until it's let go" {
  var held = Held {}
  held.press(:key("KeyA"), :kick(:left))
  held.press(:key("KeyD"), :kick(:right))
  expect controls_of(held.steering()).kick == :right
  held.end_frame()
  held.release(:key("KeyD"))
  expect controls_of(held.steering()).kick == :left
}

test "the next frame hears of every press, whenever it's let go" (presses: List<(Control, Bool)>) {
  var held = Held {}, last_kick: Side? = none
  for finger, (control, is_let_go) in presses {
    held.press(:pointer(finger), control)
    if is_let_go { held.release(:pointer(finger)) }
    if control is :kick(side) { last_kick = side }
  }

  expect controls_of(held.steering()).is_inhaling
    == presses.any(((control, _)) => control == :inhale)
  expect controls_of(held.steering()).kick == last_kick

  // The frame after that hears only of what's still held.
  held.end_frame()
  expect controls_of(held.steering()).is_inhaling == presses.has((:inhale, false))
  expect (controls_of(held.steering()) == Controls {}) == presses.all(((_, is_let_go)) => is_let_go)
}

test "a key that was down already doesn't win over a later one, and isn't held twice" {
  var held = Held {}
  held.press(:key("KeyD"), :kick(:right))
  held.end_frame()
  held.note(:key("KeyA"), :kick(:left))
  held.note(:key("KeyD"), :kick(:right))
  expect held.steering() == [:kick(:right)]
  held.steer_with_all()
  expect held.steering() == [:kick(:left), :kick(:right)]
}

test "when steering stops, fingers are forgotten, and keys keep the order they went down in" {
  var held = Held {}
  held.note(:key("KeyA"), :kick(:left))
  held.press(:pointer(1), :inhale)
  held.press(:key("KeyD"), :kick(:right))
  held.press(:key("KeyA"), :kick(:left))
  expect held.steering()[..3] == [:inhale, :kick(:right), :kick(:left)]
  held.stop_steering()
  expect held.steering() == [] and not held.is_steering(:kick(:left))
  held.steer_with_all()
  expect held.steering() == [:kick(:left), :kick(:right)]
}
