import widgets/shortcuts { Command }
import ./game
import ./rules/held { control_for }
import ./sound

type Shortcut = open_log | restart | mute

const commands: List<Command<Shortcut>> = [
  Command { id: :open_log, label: "Pause, and read the log", keys: "escape" },
  Command { id: :restart, label: "Start the dive again", keys: "r" },
  Command { id: :mute, label: "Mute or unmute", keys: "m" },
]

var listener = shortcuts.Listener()

pub fn key_down(event: KeyEvent) {
  if not game.is_in_control or event.ctrl or event.alt or event.meta { return }
  if control_for(event.code) is some(control) {
    event.prevent_default()
    game.press(:key(event.code), control)
  } else if not event.repeat and @listener.press(event, commands) is some(shortcut) {
    match shortcut {
      :open_log => game.open_log()
      :restart => game.start(game.dive.site)
      :mute => sound.toggle_mute()
    }
  }
}

pub fn key_up(event: KeyEvent) {
  // Otherwise letting go of Space would press whichever button has the focus.
  if game.is_in_control and control_for(event.code) is not none { event.prevent_default() }
  game.release(:key(event.code))
}
