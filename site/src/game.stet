// The dive that's on the screen, and who is steering it.
import storage
import ./rules/awards { Records }
import ./rules/cues { Snapshot }
import ./rules/dive { Dive }
import ./rules/dive_site { Site }
import ./rules/guide { Guide }
import ./rules/held { Control, Held, Holder }
import ./rules/last_chance { Search }
import ./rules/recording { Recording }
import ./rules/replay { Replay }
import ./sites/sites
import ./sound

// The guide's dive is joined this many milliseconds in, when she's among things worth seeing.
const head_start = 15_000

// Practice is counted in for this many milliseconds.
const count_time = 2000

// The guide dives while the player is choosing a site. While waiting, time stands still until a
// control is pressed.
pub type Phase =
  | choosing
  | waiting
  | counting(ms_left: Int)
  | diving
  | reading_log(has_just_ended: Bool)
  | replaying

pub var phase = Phase.choosing
pub var recording = Recording(sites.all[0])
pub var held = Held()
pub var replay: Replay? = none
var search = Search(Recording(sites.all[0]))
var guide = Guide()
var guided = Dive(sites.all[0])

live saved_records = storage.slot("records", Records {})

pub live dive = if @replay is some(replay) {
  replay.still.dive
} else if @phase == :choosing {
  @guided
} else {
  @recording.dive
}

pub live last_chance = if @recording.dive.ending == :surfaced { @search.found } else { none }
pub live records = @saved_records.value
pub live is_in_control = @phase is :waiting | :counting(_) | :diving

pub fn preview(site: Site) {
  @guided = Dive(site)
  @guide = Guide()
  enter(:choosing)
}

pub fn start(site: Site) {
  sound.wake()
  @recording = Recording(site)
  enter(:waiting)
}

pub fn restart() {
  @recording = @recording.restarted()
  if @recording.is_practice() { enter(:counting(count_time)) } else { enter(:waiting) }
}

pub fn take_over() {
  @recording = @replay?.take_over() else return
  enter(:counting(count_time))
}

// A key that's let go in another window is never reported.
pub fn leave_window() {
  @held = Held()
  pause()
}

pub fn pause() {
  if @phase is :counting(_) | :diving { enter(:waiting) }
  if edit @replay is some(replay) { replay.pause() }
}

pub fn open_log() { enter(:reading_log(false)) }

fn finish() {
  ended = @recording
  if not ended.is_practice() { @saved_records.change(it => it.note(ended)) }
  @search = Search(@recording)
  @search.take_turn(@recording)
  enter(:reading_log(true))
}

pub fn close_log() {
  if @dive.ending is none { enter(:waiting) } else { preview(@dive.site) }
}

pub fn open_replay(before_ms: Int) {
  enter(:replaying)
  @replay = Replay(@recording, before_ms)
}

pub fn toggle_playing() {
  if edit @replay is some(replay) { replay.toggle_playing() }
}

pub fn toggle_speed() {
  if edit @replay is some(replay) { replay.toggle_speed() }
}

pub fn skip(by: Duration) {
  if edit @replay is some(replay) { replay.go_to(replay.ms + by.ms()) }
}

pub fn go_to(ms: Int) {
  if edit @replay is some(replay) { replay.go_to(ms) }
}

// A count doesn't wait for a press, so all that's down steers her. Any other phase starts afresh.
fn enter(next: Phase) {
  @phase = next
  if next is :counting(_) { @held.steer_with_all() } else { @held.stop_steering() }
  @replay = none
}

pub fn press(holder: Holder, control: Control) {
  if @phase == :waiting { @phase = :diving }
  if @is_in_control { @held.press(holder, control) } else { @held.note(holder, control) }
}

pub fn release(holder: Holder) { @held.release(holder) }

pub fn tick(ms: Int, show_time: F64) {
  if @recording.dive.ending == :surfaced and not @search.is_over() { @search.take_turn(@recording) }
  match @phase {
    :choosing => advance_guide(ms)
    :counting(ms_left) => count_down(ms_left - ms)
    :diving => advance_player(ms, show_time)
    :replaying => if edit @replay is some(replay) { replay.tick(ms) }
    :waiting | :reading_log(_) => return
  }
}

fn advance_guide(ms: Int) {
  if @guided.ending is not none { preview(@guided.site) }
  @guide.lead(edit @guided, if @guided.elapsed_ms == 0 { head_start } else { ms })
}

// What's still held when the count ends counts from her first frame, and an earlier tap doesn't.
fn count_down(ms_left: Int) {
  @phase = if ms_left > 0 { :counting(ms_left) } else { :diving }
  @held.end_frame()
}

fn advance_player(ms: Int, show_time: F64) {
  // A coarse clock can give two frames the same time, and the second mustn't use up a tap.
  if ms <= 0 { return }
  before = Snapshot(@dive)
  @recording.advance(@held.steering(), ms, show_time)
  @held.end_frame()
  sound.play_breath(before.breath_until(@dive), ms)
  for cue in before.cues_until(@dive) { sound.play(cue) }
  if @dive.ending is not none { finish() }
}
