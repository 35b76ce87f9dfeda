// Which phase the game is in, and how it goes from one to the next.
import ./player
import ./rules/demo { Demo }
import ./rules/dive_site { Site }
import ./rules/held { Control, Held, Holder }
import ./rules/recording { Recording }
import ./rules/replay { Replay }
import ./sites/sites
import ./sound
import ./stars

// Practice is counted in for this many milliseconds.
const count_time = 2000

// The guide dives while the player is choosing a site. While waiting, time stands still until a
// control is pressed.
pub type Phase =
  | choosing(Demo)
  | waiting
  | counting(ms_left: Int)
  | diving
  | reading_log(has_just_ended: Bool)
  | replaying(Replay)

pub var phase = Phase.choosing(Demo(sites.all[0]))
pub var held = Held()

// The dive that's on the screen.
pub live dive = match @phase {
  :choosing(demo) => demo.dive
  :replaying(replay) => replay.still.dive
  :waiting | :counting(_) | :diving | :reading_log(_) => player.recording.dive
}

pub live is_in_control = @phase is :waiting | :counting(_) | :diving

// A count doesn't wait for a press, so all that's down steers her. Any other phase starts afresh.
fn enter(take next: Phase) {
  if next is :counting(_) { @held.steer_with_all() } else { @held.stop_steering() }
  @phase = next
}

pub fn preview(site: Site) { enter(:choosing(Demo(site))) }

pub fn start(site: Site) {
  sound.wake()
  begin(Recording(site))
}

pub fn restart() { begin(player.recording.restarted()) }

pub fn take_over() {
  if @phase is :replaying(replay) and replay.take_over() is some(practice) { begin(practice) }
}

fn begin(take recording: Recording) {
  enter(if recording.is_practice() { :counting(count_time) } else { :waiting })
  player.switch_to(recording)
}

fn finish() {
  stars.save(player.recording)
  player.begin_search()
  enter(:reading_log(true))
}

pub fn open_log() { enter(:reading_log(false)) }

pub fn close_log() {
  if @dive.ending is none { enter(:waiting) } else { preview(@dive.site) }
}

pub fn open_replay(before_ms: Int) { enter(:replaying(Replay(player.recording, before_ms))) }

// This does nothing unless a replay is open.
pub fn change_replay(change: fn(edit Replay)) {
  if edit @phase is :replaying(replay) { change(edit replay) }
}

pub fn leave_window() {
  if @phase is :counting(_) | :diving { enter(:waiting) }
  change_replay(it => it.pause())

  // A key that's let go in another window is never reported.
  @held = Held()
}

pub fn press(holder: Holder, control: Control) {
  if not @is_in_control { return }
  if @phase is :waiting { @phase = :diving }
  @held.press(holder, control)
}

pub fn note_down(holder: Holder, control: Control) { @held.note(holder, control) }
pub fn release(holder: Holder) { @held.release(holder) }

pub fn tick(ms: Int, show_time: F64) {
  player.go_on_searching()
  match @phase {
    :choosing(_) => if edit @phase is :choosing(demo) { demo.tick(ms) }
    :counting(ms_left) => count_down(ms_left - ms)
    :diving => dive_on(ms, show_time)
    :replaying(_) => change_replay(it => it.tick(ms))
    :waiting | :reading_log(_) => return
  }
}

// What's still held when the count ends counts from her first frame, and an earlier tap doesn't.
fn count_down(ms_left: Int) {
  @phase = if ms_left > 0 { :counting(ms_left) } else { :diving }
  @held.end_frame()
}

fn dive_on(ms: Int, show_time: F64) {
  // A coarse clock can give two frames the same time, and the second mustn't use up a tap.
  if ms <= 0 { return }
  player.advance(@held.steering(), ms, show_time)
  @held.end_frame()
  if player.recording.dive.ending is not none { finish() }
}
