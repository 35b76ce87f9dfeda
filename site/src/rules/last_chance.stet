// Finds when a dive that surfaced went wrong, by trying what would have come of letting go.
import ./dive { Dive }
import ./dive_log { Sample }
import ./diver { Controls }
import ./recording { Recording, longest_frame }

// Moments are tried this many milliseconds apart, and each is followed for `horizon`.
const spacing = 100
const horizon = 30_000

// The latest moment from which, with nothing pressed, she wouldn't have surfaced. She may have been
// lost and then saved, as by a kick under a deck, so this can't search by halves.
pub fn last_chance_in(recording: Recording) -> Sample? {
  claim if result is not none { recording.dive.ending == :surfaced }

  if recording.dive.ending != :surfaced { return none }
  end_ms = recording.dive.elapsed_ms
  let_go_ms = recording.frames.last_where(frame => not frame.held.is_empty())?.end_ms else 0
  for moment in reverse 0..end_ms.ceil_div(spacing) {
    dive = recording.still_at(moment * spacing).dive

    // Once the player had let go for good, the dive itself shows what came of that. A trial's
    // frames aren't the player's, so in a close call it could say otherwise.
    is_lost = if dive.elapsed_ms >= let_go_ms {
      end_ms - dive.elapsed_ms <= horizon
    } else {
      surfaces_if_let_go(dive)
    }

    if not is_lost { return Sample { ms: dive.elapsed_ms, depth: dive.depth() } }
  }

  none
}

fn surfaces_if_let_go(take dive: Dive) -> Bool {
  for _ in 0..horizon by longest_frame {
    if dive.ending is not none { break }
    dive.hurry_free_bubbles()
    dive.advance(Controls {}, longest_frame)
  }

  dive.ending == :surfaced
}
