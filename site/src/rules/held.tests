test "she breathes in until the last key or finger lets go" {
  var held = Held {}
  held.press(:key("Space"), :inhale)
  held.press(:key("Space"), :inhale)
  held.press(:pointer(1), :inhale)
  held.end_frame()
  held.release(:key("Space"))
  expect controls_of(held.all()).is_inhaling
  held.release(:pointer(1))
  expect controls_of(held.all()) == Controls {}
}

test "the later of two sides wins, until it's let go" {
  var held = Held {}
  held.press(:key("KeyA"), :kick(:left))
  held.press(:key("KeyD"), :kick(:right))
  expect controls_of(held.all()).kick == :right
  held.end_frame()
  held.release(:key("KeyD"))
  expect controls_of(held.all()).kick == :left
}

test control_for {
  "Space"      => :inhale
  "ArrowUp"    => :inhale
  "KeyW"       => :inhale
  "ArrowLeft"  => :kick(:left)
  "KeyA"       => :kick(:left)
  "ArrowRight" => :kick(:right)
  "KeyD"       => :kick(:right)
  "KeyR"       => none
}

test "the next frame hears of every press, whenever it's let go" (presses: List<(Control, Bool)>) {
  var held = Held {}, last_kick: Side? = none
  for finger, (control, is_let_go) in presses {
    held.press(:pointer(finger), control)
    if is_let_go { held.release(:pointer(finger)) }
    if control is :kick(side) { last_kick = side }
  }

  expect controls_of(held.all()).is_inhaling == presses.any(((control, _)) => control == :inhale)
  expect controls_of(held.all()).kick == last_kick

  // The frame after that hears only of what's still held.
  held.end_frame()
  expect controls_of(held.all()).is_inhaling == presses.has((:inhale, false))
  expect (controls_of(held.all()) == Controls {}) == presses.all(((_, is_let_go)) => is_let_go)
}

test "a key that was down already doesn't win over a later one, and isn't held twice" {
  var held = Held {}
  held.press(:key("KeyD"), :kick(:right))
  held.end_frame()
  held.add_earlier([Hold { holder: :key("KeyA"), control: :kick(:left) }, held.holds[0]].list())
  expect held.all() == [:kick(:left), :kick(:right)]
}
