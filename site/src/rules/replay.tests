import ../sites/wheelhouse
import ./recording { uneven_minute }

fn held_to_the_surface() -> Recording {
  var recording = Recording(wheelhouse.site)
  while recording.dive.ending is none { recording.advance([:inhale], 16, 0.0) }
  recording
}

test "it opens paused, 3 s early or else at the start" {
  recording = held_to_the_surface()
  expect [0, 2999, 3001, 9000].map(ms => Replay(recording, ms).ms) == [0, 0, 1, 6000]
  var replay = Replay(recording, 0)
  replay.tick(100)
  expect replay.ms == 0
}

test "half speed is just half, even in frames of a millisecond" {
  var replay = Replay(held_to_the_surface(), 0)
  replay.toggle_playing()
  replay.toggle_speed()
  for _ in 0..1000 { replay.tick(1) }
  expect replay.ms == 500
  replay.toggle_speed()
  replay.tick(17)
  expect replay.ms == 517
}

test "it stops at the end, and stays there" {
  var replay = Replay(held_to_the_surface(), 0)
  replay.toggle_playing()
  for _ in 0..100 { replay.tick(100) }
  expect replay.still.dive == replay.recording.dive and not replay.is_playing
  replay.toggle_playing()
  expect not replay.is_playing
}

test "it shows all that was held in a frame, and nothing before the first" {
  var recording = Recording(wheelhouse.site)
  recording.advance([:inhale], 10, 5.0)
  recording.advance([:kick(:left), :kick(:right)], 10, 6.0)
  var replay = Replay(recording, 0), shown = List<(List<Control>, F64)>()
  controls: List<Control> = [:kick(:left), :kick(:right), :inhale]
  for ms in [9, 10, 19, 20] {
    replay.go_to(ms)
    shown.push((controls.filter(control => replay.was_held(control)), replay.show_time()))
  }

  expect shown
    == [([], 5.0), ([:inhale], 5.0), ([:inhale], 5.0), ([:kick(:left), :kick(:right)], 6.0)]
}

type Move = jump(u16) | back | forward | play | switch_speed | tick(u8)

test "whatever the player does, it shows the last frame that she lived by its time" (
  moves: List<Move>,
) {
  set_time_limit(120s)
  session = uneven_minute(1)
  var replay = Replay(session.recording, 0)
  for move in moves {
    match move {
      :jump(ms) => replay.go_to(ms)
      :back => replay.go_to(replay.ms - 1000)
      :forward => replay.go_to(replay.ms + 1000)
      :play => replay.toggle_playing()
      :switch_speed => replay.toggle_speed()
      :tick(ms) => replay.tick(ms)
    }

    expect replay.still.dive == session.lived.last_where(dive => dive.elapsed_ms <= replay.ms)
  }
}
