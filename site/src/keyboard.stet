// What every key does, on every screen.
//
//   Screen   Breath and kick keys              Esc             Shortcuts
//   Menu     are noted                         does nothing    none
//   Dive     steer her                         opens the log   R and M
//   Replay   are noted                         opens the log   Space, ←, →, S and T
//   Log      are noted, and muffled at first   closes it       none
//
// A dive's screen includes its wait and its count. A key that's noted steers her in the next count,
// if it's still down.
import browser
import widgets/shortcuts { Command }
import ./game
import ./rules/held { Control }
import ./sound

// These go by their place on the keyboard, whatever its layout. Shortcuts go by their letters.
table control_for(code: Str) -> Control? {
  "Space" or "ArrowUp" or "KeyW" => :inhale
  "ArrowLeft" or "KeyA"          => :kick(:left)
  "ArrowRight" or "KeyD"         => :kick(:right)
  else                           => none
}

type DiveShortcut = restart | mute
type ReplayShortcut = play | back | forward | speed | take_over

const dive_commands: List<Command<DiveShortcut>> = [
  Command { id: :restart, label: "Start the dive again", keys: "r" },
  Command { id: :mute, label: "Mute or unmute", keys: "m" },
]

// As a constant, these keys can't be proved to be well formed, so they're checked as the page runs.
live replay_commands: List<Command<ReplayShortcut>> = [
  Command { id: :play, label: "Play or pause", keys: "space" },
  Command { id: :back, label: "Go back 1 s", keys: "left" },
  Command { id: :forward, label: "Go forward 1 s", keys: "right" },
  Command { id: :speed, label: "Switch between full and half speed", keys: "s" },
  Command { id: :take_over, label: "Take over", keys: "t" },
]

var listener = shortcuts.Listener()

live is_dive_or_replay = game.is_in_control or game.phase is :replaying(_)

// A tooltip keeps Esc from the page's handlers, and the log keeps every key, so these hear keys on
// their way in.
task listen {
  window.on_keydown(event => key_down(event), capture: true)
  window.on_keyup(event => key_up(event), capture: true)
}

fn key_down(event: KeyboardEvent) {
  if event.key == "Escape" { escape(event) }
  control = control_for(event.code) else return
  if event.ctrl_key or event.alt_key or event.meta_key { return }
  if game.is_in_control and not is_on_a_notice(event) {
    event.prevent_default()
    game.press(:key(event.code), control)
  } else {
    game.note_down(:key(event.code), control)
  }
}

// Stet shows its notices, as of a save that failed, outside the page's own element.
fn is_on_a_notice(event: KeyboardEvent) -> Bool {
  event.target_element?.matches("body, main, main *") == false
}

fn key_up(event: KeyboardEvent) {
  // Otherwise letting go of Space would press whichever button has the focus.
  if @is_dive_or_replay and control_for(event.code) is not none { event.prevent_default() }
  game.release(:key(event.code))
}

fn escape(event: KeyboardEvent) {
  if event.repeat or not @is_dive_or_replay { return }

  // The log opens while this press is still on its way, and would take it for one of its own.
  event.prevent_default()
  event.stop_immediate_propagation()
  game.open_log()
}

// To the listener, a key with Ctrl, Alt or Meta is another shortcut, and none of these.
pub fn run_shortcut(event: KeyEvent) {
  match game.phase {
    :waiting | :counting(_) | :diving => run_dive_shortcut(event)
    :replaying(_) => run_replay_shortcut(event)
    :choosing(_) | :reading_log(_) => return
  }
}

fn run_dive_shortcut(event: KeyEvent) {
  // A key that steers does nothing else, whatever letter the layout gives it.
  if event.repeat or control_for(event.code) is not none { return }
  shortcut = @listener.press(event, dive_commands) else return
  match shortcut {
    :restart => game.restart()
    :mute => sound.toggle_mute()
  }
}

fn run_replay_shortcut(event: KeyEvent) {
  shortcut = @listener.press(event, @replay_commands) else return
  if event.repeat and shortcut is not :back | :forward { return }
  match shortcut {
    :play => game.change_replay(it => it.toggle_playing())
    :back => game.change_replay(it => it.skip(-1s))
    :forward => game.change_replay(it => it.skip(1s))
    :speed => game.change_replay(it => it.toggle_speed())
    :take_over => game.take_over()
  }
}

// Keeps a key that's left over from the dive from scrolling or closing the log. The log is muffled
// until a key goes down anew, once it's no longer fresh.
pub fn muffle_in_log(event: KeyEvent, is_fresh: Bool, edit is_muffled: Bool) {
  if not is_fresh and not event.repeat { is_muffled = false }
  is_for_diving = event.key == "Escape" or control_for(event.code) is not none
  if is_muffled and is_for_diving { event.prevent_default() }
}
