// All the keys and fingers that are down, and which of them steer her. Several may hold the same
// control at once.
import ./diver { Controls, Side }

pub type Control = inhale | kick(Side)
pub type Holder = key(code: Text) | pointer(id: Int)

// A hold steers her only while it has a `turn`, which is higher the later it began to.
data Hold { holder: Holder, control: Control, turn: Int? = none }

// `holds` are in the order in which they went down. `pressed` has all that began to steer since the
// last frame, even if it's been let go already.
pub type Held { holds: List<Hold> = [], pressed: List<Control> = [] }

pub fn Held.new() -> Held { Held {} }

// Records that something is down, without letting it steer.
pub fn Held.note(edit self, holder: Holder, control: Control) {
  if not @holds.any(hold => hold.holder == holder) { @holds.push(Hold { holder, control }) }
}

// Records that something is down, and has it steer from now on, unless it does already.
pub fn Held.press(edit self, holder: Holder, control: Control) {
  @note(holder, control)
  latest = @holds.filter_map(hold => hold.turn).max() else 0
  if edit @holds.first_where(hold => hold.holder == holder and hold.turn is none) is some(hold) {
    hold.turn = latest + 1
    @pressed.push(control)
  }
}

pub fn Held.release(edit self, holder: Holder) { @holds.retain(hold => hold.holder != holder) }

// The keys stay down, but fingers are forgotten, since a pad that's taken away never reports a
// release.
pub fn Held.stop_steering(edit self) {
  @holds.retain(hold => hold.holder is :key(_))
  for edit hold in @holds { hold.turn = none }
  @pressed.clear()
}

// Those that weren't steering yet count as the earliest.
pub fn Held.steer_with_all(edit self) {
  for edit hold in @holds { hold.turn = hold.turn else 0 }
}

pub fn Held.is_steering(self, control: Control) -> Bool {
  @holds.any(hold => hold.control == control and hold.turn is not none)
}

// All that steers her in the next frame, from the earliest to the latest.
pub fn Held.steering(self) -> List<Control> {
  turns = @holds.filter_map(hold => hold.turn.map(turn => (turn, hold.control)))
  turns.sorted_by(((turn, _)) => turn).map(((_, control)) => control) + @pressed
}

pub fn Held.end_frame(edit self) { @pressed.clear() }

// If both sides are held, the later one wins.
pub fn controls_of(held: [Control]) -> Controls {
  var controls = Controls {}
  for control in held {
    match control {
      :inhale => controls.is_inhaling = true
      :kick(side) => controls.kick = side
    }
  }

  controls
}
