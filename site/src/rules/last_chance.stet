// Finds when a dive that surfaced went wrong, by trying what would have come of letting go.
import ./dive { Dive }
import ./dive_log { Sample }
import ./diver { Controls }
import ./recording { Recording, longest_frame }

// Moments are tried this many milliseconds apart, and each is followed for `horizon`.
const spacing = 100
const horizon = 30_000

// A slow drift to the surface can take a second or more to search, so it's done in turns. Each has
// about this many milliseconds of trials, which is all that a quick rise needs.
const trials_per_turn = 400_000

// The search for the latest moment from which, with nothing pressed, she wouldn't have surfaced.
// It goes back a moment at a time, since she may have been lost and then saved, as by a kick under
// a deck. Nothing was pressed after `let_go_ms`.
pub type Search { pub readonly found: Sample? = none, moments_left: Size, let_go_ms: Int }

pub fn Search.new(recording: Recording) -> Search {
  dive = recording.dive
  Search {
    moments_left: if dive.ending == :surfaced { dive.elapsed_ms.ceil_div(spacing) } else { 0 },
    let_go_ms: recording.frames.last_where(frame => not frame.held.is_empty())?.end_ms else 0,
  }
}

pub fn Search.is_over(self) -> Bool { @found is not none or @moments_left == 0 }

pub fn Search.take_turn(edit self, recording: Recording) {
  var tried_ms = 0
  while not @is_over() and tried_ms < trials_per_turn {
    @moments_left -= 1
    dive = recording.still_at(@moments_left * spacing).dive

    // Once the player had let go for good, the dive itself shows what came of that. A trial's
    // frames aren't the player's, so in a close call it could say otherwise.
    is_lost = if dive.elapsed_ms >= @let_go_ms {
      recording.dive.elapsed_ms - dive.elapsed_ms <= horizon
    } else {
      trial = after_letting_go(dive)
      tried_ms += trial.elapsed_ms - dive.elapsed_ms
      trial.ending == :surfaced
    }

    if not is_lost { @found = Sample { ms: dive.elapsed_ms, depth: dive.depth() } }
  }
}

fn after_letting_go(take dive: Dive) -> Dive {
  for _ in 0..horizon by longest_frame {
    if dive.ending is not none { break }
    dive.hurry_free_bubbles()
    dive.advance(Controls {}, longest_frame)
  }

  dive
}
