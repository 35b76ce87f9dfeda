// Watching a dive again. A replay has its own copy of the recording, and can't change even that.
import ./held { Control }
import ./recording { Frame, Recording, Still }
import ./recording_specs { is_last_frame_by, is_true }

// A mistake is made before it shows, so a replay opens this many milliseconds ahead of it.
const lead_in = 3000

// `ms` is the time on the timeline. `spare_half` is half a millisecond that has yet to be played.
pub type Replay {
  pub readonly recording: Recording,
  pub readonly still: Still,
  pub readonly ms: Size,
  pub readonly is_playing: Bool = false,
  pub readonly is_slow: Bool = false,
  spare_half: Size = 0,
}
  // However the player got to a time, it shows the dive's last frame at or before that time.
  claim is_true(@still, @recording.dive.site, @recording.frames)
  claim is_last_frame_by(@ms, @still, @recording.frames)
  claim @ms <= @recording.dive.elapsed_ms
  claim every method { identical(@recording, old @recording) }

// It opens paused, a little before a time.
pub fn Replay.new(recording: Recording, before_ms: Int) -> Replay {
  claim identical(result.recording, recording) and not result.is_playing
  claim if before_ms <= recording.dive.elapsed_ms { result.ms == max(before_ms - 3000, 0) }

  var replay = Replay { recording, still: recording.still_at(0), ms: 0 }
  replay.go_to(before_ms - lead_in)
  replay
}

pub fn Replay.is_at_end(self) -> Bool { @ms == @recording.dive.elapsed_ms }

// The frame that's shown. There's none at the very start.
fn Replay.frame(self) -> Frozen<Frame>? { @recording.frames.get(@still.count - 1) }

pub fn Replay.was_held(self, control: Control) -> Bool { @frame()?.held.has(control) else false }

pub fn Replay.show_time(self) -> F64 { (@frame() else @recording.frames[0]).show_time }

// It stops at either end.
pub fn Replay.go_to(edit self, ms: Int) {
  claim @ms == max(0, min(ms, @recording.dive.elapsed_ms))

  @ms = ms.clamp(0, @recording.dive.elapsed_ms)
  @recording.wind(edit @still, @ms)
  if @is_at_end() { @is_playing = false }
}

pub fn Replay.skip(edit self, by: Duration) { @go_to(@ms + by.ms()) }
pub fn Replay.pause(edit self) { @is_playing = false }
pub fn Replay.toggle_playing(edit self) { @is_playing = not @is_playing and not @is_at_end() }
pub fn Replay.toggle_speed(edit self) { @is_slow = not @is_slow }

pub fn Replay.tick(edit self, ms: Size) {
  if not @is_playing { return }
  halves = @spare_half + if @is_slow { ms } else { 2 * ms }
  @spare_half = halves % 2
  @go_to(@ms + halves / 2)
}

pub fn Replay.can_take_over(self) -> Bool { @still.dive.ending is none }

pub fn Replay.take_over(self) -> Recording? {
  claim (result is none) == (@still.dive.ending is not none)

  // Practice begins with the very dive that's shown, and so with all of its air just where it was.
  claim if result is some(practice) {
    practice.takeover is not none
      and identical(practice.dive, @still.dive)
      and identical(practice.frames[..], @recording.frames[..@still.count])
  }

  if @can_take_over() { @recording.practice_from(@still) } else { none }
}
