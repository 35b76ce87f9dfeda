// What the player is holding down. Several keys or fingers may hold the same control at once.
import ./diver { Controls, Side }

pub type Control = inhale | kick(Side)
pub type Holder = key(code: Text) | pointer(id: Int)

// Keys go by their place on the keyboard, whatever its layout.
pub table control_for(code: Str) -> Control? {
  "Space" or "ArrowUp" or "KeyW" => :inhale
  "ArrowLeft" or "KeyA"          => :kick(:left)
  "ArrowRight" or "KeyD"         => :kick(:right)
  else                           => none
}

pub data Hold { holder: Holder, control: Control }

// `pressed` has all that has gone down since the last frame, even if it's been let go already.
pub data Held { holds: List<Hold> = [], pressed: List<Control> = [] }

pub fn Held.press(edit self, holder: Holder, control: Control) {
  if @holds.any(hold => hold.holder == holder) { return }
  @holds.push(Hold { holder, control })
  @pressed.push(control)
}

// Adds holds that began before any that it knows of.
pub fn Held.add_earlier(edit self, earlier: [Hold]) {
  @holds = earlier.filter(hold => not @holds.has(hold)) + @holds
}

pub fn Held.release(edit self, holder: Holder) { @holds.retain(hold => hold.holder != holder) }

pub fn Held.has(self, control: Control) -> Bool { @holds.any(hold => hold.control == control) }

// All that counts as held in the next frame.
pub fn Held.all(self) -> List<Control> { @holds.map(hold => hold.control) + @pressed }

// If both sides are held, the later one wins.
pub fn controls_of(held: [Control]) -> Controls {
  var controls = Controls {}
  for control in held {
    match control {
      :inhale => controls.is_inhaling = true
      :kick(side) => controls.kick = side
    }
  }

  controls
}

pub fn Held.end_frame(edit self) { @pressed.clear() }
