import browser
import widgets/shortcuts { Command }
import ./game
import ./rules/held { control_for }
import ./sound

type Shortcut = restart | mute
type ReplayShortcut = play | back | forward | speed | take_over

const commands: List<Command<Shortcut>> = [
  Command { id: :restart, label: "Start the dive again", keys: "r" },
  Command { id: :mute, label: "Mute or unmute", keys: "m" },
]

// As a constant, these keys can't be proved to be well formed, so they're checked as the page runs.
live replay_commands: List<Command<ReplayShortcut>> = [
  Command { id: :play, label: "Play or pause", keys: "space" },
  Command { id: :back, label: "Go back 1 s", keys: "left" },
  Command { id: :forward, label: "Go forward 1 s", keys: "right" },
  Command { id: :speed, label: "Switch between full and half speed", keys: "s" },
  Command { id: :take_over, label: "Take over", keys: "t" },
]

var listener = shortcuts.Listener()

live takes_keys = game.is_in_control or game.phase == :replaying

// A tooltip keeps Esc from the page's handlers, and the log keeps every key, so these hear keys on
// their way in.
task listen {
  window.on_keydown(event => overhear(event), capture: true)
  window.on_keyup(event => key_up(event), capture: true)
}

fn overhear(event: KeyboardEvent) {
  if event.key == "Escape" { escape(event) }
  if event.ctrl_key or event.alt_key or event.meta_key { return }
  if control_for(event.code) is some(control) { game.note_key_down(event.code, control) }
}

fn escape(event: KeyboardEvent) {
  if event.repeat or not @takes_keys { return }

  // The log opens while this press is still on its way, and would take it for one of its own.
  event.prevent_default()
  event.stop_immediate_propagation()
  game.open_log()
}

pub fn key_down(event: KeyEvent) {
  if event.ctrl or event.alt or event.meta { return }
  if game.is_in_control { diving_key(event) } else if game.phase == :replaying { replay_key(event) }
}

fn diving_key(event: KeyEvent) {
  if control_for(event.code) is some(control) {
    event.prevent_default()
    game.press(:key(event.code), control)
  } else if not event.repeat and @listener.press(event, commands) is some(shortcut) {
    match shortcut {
      :restart => game.restart()
      :mute => sound.toggle_mute()
    }
  }
}

fn replay_key(event: KeyEvent) {
  shortcut = @listener.press(event, @replay_commands) else return
  if event.repeat and shortcut is not :back | :forward { return }
  match shortcut {
    :play => game.toggle_playing()
    :back => game.skip(-1s)
    :forward => game.skip(1s)
    :speed => game.toggle_speed()
    :take_over => game.take_over()
  }
}

fn key_up(event: KeyboardEvent) {
  // Otherwise letting go of Space would press whichever button has the focus.
  if @takes_keys and control_for(event.code) is not none { event.prevent_default() }
  game.release(:key(event.code))
}
