import random
import ../sites/wheelhouse
import ./held { Held }

// `lived` has the dive as it began, and then after each frame. It's played apart from the
// recording.
pub data Session { recording: Recording, lived: List<Dive> }

// She sinks through a sea fan, and kicks along the seabed toward a vase. A third of her presses are
// let go before their frame.
pub fn uneven_minute(seed: u64) -> Session {
  var rng = random.new(seed), held = Held()
  var recording = Recording(wheelhouse.site), dive = Dive(wheelhouse.site)
  var lived: List<Dive> = [dive]
  while dive.elapsed_ms < 60_000 {
    if rng.below(4) == 0 { held = Held() }
    if rng.below(8) == 0 { held.press(:key("Space"), :inhale) }
    if rng.below(4) == 0 { held.press(:key("KeyD"), :kick(:right)) }
    if rng.below(40) == 0 { held.press(:key("KeyA"), :kick(:left)) }
    if rng.below(3) == 0 {
      for code in ["Space", "KeyD", "KeyA"] { held.release(:key(code)) }
    }

    ms = 1 + rng.below(100)
    recording.advance(held.steering(), ms, 0.0)
    dive.advance(controls_of(held.steering()), ms)
    held.end_frame()
    lived.push(dive)
  }

  Session { recording, lived }
}

test "a minute of uneven frames comes back exactly, forward, backward or by jumps" {
  set_time_limit(120s)
  Session { recording, lived } = uneven_minute(each(1, 2))
  expect lived.any(dive => dive.is_blinded())
  expect recording.dive.log.touches.any(touch => touch.thing is :fragile(_))

  forward = List.filled_by(lived.size, count => count)
  var jumps = copy forward, rng = random.new(7)
  rng.shuffle(edit jumps)
  var still = recording.still_at(0)
  for count in forward + forward.reversed() + jumps {
    recording.wind(edit still, lived[count].elapsed_ms)
    expect still == Still { count, dive: lived[count] }
  }
}

test "a time between two frames shows the earlier one" {
  var recording = Recording(wheelhouse.site)
  for ms in [100, 1, 37] { recording.advance([], ms, 0.0) }
  expect [0, 99, 100, 101, 137, 138, 9000].map(ms => recording.still_at(ms).dive.elapsed_ms)
    == [0, 0, 100, 101, 101, 138, 138]
}

test "a dive that ends partway through a frame comes back to just that moment" {
  var recording = Recording(wheelhouse.site)
  while recording.dive.ending is none { recording.advance([:inhale], 100, 0.0) }
  end = recording.dive.elapsed_ms
  expect end % 100 != 0
  expect recording.still_at(end).dive == recording.dive
  expect recording.still_at(end - 1).dive.ending is none
}

test "an hour's dive keeps few stills, and its first ten minutes have no long gap between them" {
  set_time_limit(120s)
  var recording = Recording(wheelhouse.site)
  for _ in 0..36_000 { recording.advance([], 100, 0.0) }
  expect recording.dive.elapsed_ms == 3_600_000 and recording.stills.size < 800
  times = recording.stills.map(still => still.dive.elapsed_ms)
  for i in 1..times.size {
    if times[i - 1] <= 600_000 { expect times[i] - times[i - 1] <= 3100 }
  }
}
