// The dive that's on the screen, and who is steering it.
import storage
import ./rules/awards { Records }
import ./rules/cues { Snapshot }
import ./rules/demo { Demo }
import ./rules/dive_site { Site }
import ./rules/held { Control, Held, Holder }
import ./rules/last_chance { Search }
import ./rules/recording { Recording }
import ./rules/replay { Replay }
import ./sites/sites
import ./sound

// Practice is counted in for this many milliseconds.
const count_time = 2000

// The guide dives while the player is choosing a site. While waiting, time stands still until a
// control is pressed.
pub type Phase =
  | choosing(Demo)
  | waiting
  | counting(ms_left: Int)
  | diving
  | reading_log(has_just_ended: Bool)
  | replaying(Replay)

pub var phase = Phase.choosing(Demo(sites.all[0]))
pub var recording = Recording(sites.all[0])
pub var held = Held()
var search = Search(Recording(sites.all[0]))

live saved_records = storage.slot("records", Records {})

pub live dive = match @phase {
  :choosing(demo) => demo.dive
  :replaying(replay) => replay.still.dive
  :waiting | :counting(_) | :diving | :reading_log(_) => @recording.dive
}

pub live last_chance = if @recording.dive.ending == :surfaced { @search.found } else { none }
pub live records = @saved_records.value
pub live is_in_control = @phase is :waiting | :counting(_) | :diving

pub fn preview(site: Site) { enter(:choosing(Demo(site))) }

pub fn start(site: Site) {
  sound.wake()
  @recording = Recording(site)
  enter(:waiting)
}

pub fn restart() {
  @recording = @recording.restarted()
  if @recording.is_practice() { enter(:counting(count_time)) } else { enter(:waiting) }
}

pub fn take_over() {
  :replaying(replay) = @phase else return
  @recording = replay.take_over() else return
  enter(:counting(count_time))
}

// A key that's let go in another window is never reported.
pub fn leave_window() {
  @held = Held()
  if @phase is :counting(_) | :diving { enter(:waiting) }
  change_replay(replay => replay.pause())
}

pub fn open_log() { enter(:reading_log(false)) }

fn finish() {
  ended = @recording
  if not ended.is_practice() { @saved_records.change(it => it.note(ended)) }
  @search = Search(@recording)
  @search.take_turn(@recording)
  enter(:reading_log(true))
}

pub fn close_log() {
  if @dive.ending is none { enter(:waiting) } else { preview(@dive.site) }
}

pub fn open_replay(before_ms: Int) { enter(:replaying(Replay(@recording, before_ms))) }

// This does nothing unless a replay is open.
pub fn change_replay(change: fn(edit Replay)) {
  if edit @phase is :replaying(replay) { change(edit replay) }
}

// A count doesn't wait for a press, so all that's down steers her. Any other phase starts afresh.
fn enter(take next: Phase) {
  if next is :counting(_) { @held.steer_with_all() } else { @held.stop_steering() }
  @phase = next
}

pub fn press(holder: Holder, control: Control) {
  if @phase is :waiting { @phase = :diving }
  if @is_in_control { @held.press(holder, control) } else { @held.note(holder, control) }
}

pub fn release(holder: Holder) { @held.release(holder) }

pub fn tick(ms: Int, show_time: F64) {
  if @recording.dive.ending == :surfaced and not @search.is_over() { @search.take_turn(@recording) }
  match @phase {
    :choosing(_) => if edit @phase is :choosing(demo) { demo.tick(ms) }
    :counting(ms_left) => count_down(ms_left - ms)
    :diving => advance_player(ms, show_time)
    :replaying(_) => change_replay(replay => replay.tick(ms))
    :waiting | :reading_log(_) => return
  }
}

// What's still held when the count ends counts from her first frame, and an earlier tap doesn't.
fn count_down(ms_left: Int) {
  @phase = if ms_left > 0 { :counting(ms_left) } else { :diving }
  @held.end_frame()
}

fn advance_player(ms: Int, show_time: F64) {
  // A coarse clock can give two frames the same time, and the second mustn't use up a tap.
  if ms <= 0 { return }
  before = Snapshot(@dive)
  @recording.advance(@held.steering(), ms, show_time)
  @held.end_frame()
  sound.play_breath(before.breath_until(@dive), ms)
  for cue in before.cues_until(@dive) { sound.play(cue) }
  if @dive.ending is not none { finish() }
}
