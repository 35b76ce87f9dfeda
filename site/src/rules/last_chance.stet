// Finds when a dive that surfaced went wrong, by trying what would have come of letting go.
import ./dive { Dive, longest_step }
import ./dive_log { Sample }
import ./diver { Controls }
import ./recording { FrameTime, Recording }

// Moments are tried this many milliseconds apart, and each is followed for `horizon`.
const spacing = 100
const horizon = 30_000

// A slow drift to the surface can take seconds to search, so it's done in turns, one to a frame.
// A turn has about this many of the dive's steps for each millisecond of a frame.
const steps_per_ms = 200

// The screen's pace is judged from this many of the dive's last frames.
const recent_frames = 100

// What has come so far of letting go at a moment.
data Trial { start: Sample, dive: Dive }

// The search for the latest moment from which, with nothing pressed, she wouldn't have surfaced.
// It goes back a moment at a time, since she may have been lost and then saved, as by a kick under
// a deck. Nothing was pressed after `let_go_ms`. Her lungs empty further in longer steps, so trials
// have frames of `frame_ms`, as practice on the same screen would.
pub type Search {
  pub readonly found: Sample? = none,
  moments_left: Size,
  let_go_ms: Int,
  frame_ms: FrameTime,
  trial: Trial? = none,
}

pub fn Search.new(recording: Recording) -> Search {
  dive = recording.dive
  Search {
    moments_left: if dive.ending == :surfaced { dive.elapsed_ms.ceil_div(spacing) } else { 0 },
    let_go_ms: recording.frames.last_where(frame => not frame.held.is_empty())?.end_ms else 0,
    frame_ms: usual_frame(recording) else longest_step,
  }
}

// This is the median, which a stall or two doesn't change.
fn usual_frame(recording: Recording) -> FrameTime? {
  recent = recording.frames[max(recording.frames.size - recent_frames, 0)..]
  recent.map(frame => frame.ms).sorted().get(recent.size / 2)
}

pub fn Search.is_over(self) -> Bool {
  @found is not none or (@moments_left == 0 and @trial is none)
}

pub fn Search.take_turn(edit self, recording: Recording) {
  var frames_left = steps_per_ms * @frame_ms / @frame_ms.ceil_div(longest_step)
  while not @is_over() and frames_left > 0 {
    frames_left -= if @trial.take() is some(trial) {
      @go_on_with(trial)
    } else {
      @go_back(recording)
    }
  }
}

// Starts on the next moment, and returns about how many frames it took to get there.
fn Search.go_back(edit self, recording: Recording) -> Int {
  @moments_left -= 1
  dive = recording.still_at(@moments_left * spacing).dive
  start = Sample { ms: dive.elapsed_ms, depth: dive.depth() }

  // Once the player had let go for good, the dive itself shows what came of that. If its frames
  // were uneven, a trial could say otherwise.
  if start.ms < @let_go_ms {
    @trial = Trial { start, dive }
  } else if recording.dive.elapsed_ms - start.ms > horizon {
    @found = start
  }

  recording.gap_between_stills() / 2 / @frame_ms
}

// Follows a trial a little further, and returns how many frames that took.
fn Search.go_on_with(edit self, take trial: Trial) -> Int {
  end_ms = trial.start.ms + horizon
  frames = min(spacing, end_ms - trial.dive.elapsed_ms).ceil_div(@frame_ms)
  trial.dive.hurry_free_bubbles()
  for _ in 0..frames { trial.dive.advance(Controls {}, @frame_ms) }
  if trial.dive.ending is none and trial.dive.elapsed_ms < end_ms {
    @trial = trial
  } else if trial.dive.ending != :surfaced {
    @found = trial.start
  }

  frames
}
