import ./game
import ./rules/held { control_for }

pub fn key_down(event: KeyEvent) {
  if not game.is_in_control or event.ctrl or event.alt or event.meta { return }
  if control_for(event.code) is some(control) {
    event.prevent_default()
    game.press(:key(event.code), control)
  }
}

pub fn key_up(event: KeyEvent) {
  // Otherwise letting go of Space would press whichever button has the focus.
  if game.is_in_control and control_for(event.code) is not none { event.prevent_default() }
  game.release(:key(event.code))
}
