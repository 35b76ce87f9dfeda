import ../sites/saloon
import ../sites/wheelhouse
import ./fixtures { exhale, hatch_of }
import ./guide { Guide }
import ./recording { uneven_minute }
import ./dive { Dive }

fn held_to_the_surface() -> Recording {
  var recording = Recording(wheelhouse.site)
  while recording.dive.ending is none { recording.advance([:inhale], 16, 0.0) }
  recording
}

test "it opens paused, 3 s early or else at the start" {
  recording = held_to_the_surface()
  expect [0, 2999, 3001, 9000].map(ms => Replay(recording, ms).ms) == [0, 0, 1, 6000]
  var replay = Replay(recording, 0)
  replay.tick(100)
  expect replay.ms == 0
}

test "half speed is just half, even in frames of a millisecond" {
  var replay = Replay(held_to_the_surface(), 0)
  replay.toggle_playing()
  replay.toggle_speed()
  for _ in 0..1000 { replay.tick(1) }
  expect replay.ms == 500
  replay.toggle_speed()
  replay.tick(17)
  expect replay.ms == 517
}

test "it stops at the end, and stays there" {
  var replay = Replay(held_to_the_surface(), 0)
  replay.toggle_playing()
  for _ in 0..100 { replay.tick(100) }
  expect replay.still.dive == replay.recording.dive and not replay.is_playing
  replay.toggle_playing()
  expect not replay.is_playing
}

test "it shows all that was held in a frame, and nothing before the first" {
  var recording = Recording(wheelhouse.site)
  recording.advance([:inhale], 10, 5.0)
  recording.advance([:kick(:left), :kick(:right)], 10, 6.0)
  var replay = Replay(recording, 0), shown = List<(List<Control>, F64)>()
  controls: List<Control> = [:kick(:left), :kick(:right), :inhale]
  for ms in [9, 10, 19, 20] {
    replay.go_to(ms)
    shown.push((controls.filter(control => replay.was_held(control)), replay.show_time()))
  }

  expect shown
    == [([], 5.0), ([:inhale], 5.0), ([:inhale], 5.0), ([:kick(:left), :kick(:right)], 6.0)]
}

type Move = jump(u16) | back | forward | play | switch_speed | tick(u8)

test "whatever the player does, it shows the last frame that she lived by its time" (
  moves: List<Move>,
) {
  set_time_limit(120s)
  session = uneven_minute(1)
  var replay = Replay(session.recording, 0)
  for move in moves {
    match move {
      :jump(ms) => replay.go_to(ms)
      :back => replay.go_to(replay.ms - 1000)
      :forward => replay.go_to(replay.ms + 1000)
      :play => replay.toggle_playing()
      :switch_speed => replay.toggle_speed()
      :tick(ms) => replay.tick(ms)
    }

    expect replay.still.dive == session.lived.last_where(dive => dive.elapsed_ms <= replay.ms)
  }
}

fn practice_at(recording: Recording, ms: Int) -> Recording {
  var replay = Replay(recording, 0)
  replay.go_to(ms)
  replay.take_over() else panic("the dive has ended by {ms}")
}

test "with the same frames again, practice is the same dive" (ms: u16) {
  set_time_limit(120s)
  session = uneven_minute(2)
  var practice = practice_at(session.recording, ms)
  expect practice.dive == session.lived.last_where(dive => dive.elapsed_ms <= ms)
  for frame in session.recording.frames[practice.frames.size..] {
    practice.advance(frame.held, frame.ms, 0.0)
  }

  expect practice.dive == session.recording.dive
}

test "a replay of practice has the old dive up to the takeover, and none of it after" {
  session = uneven_minute(1)
  var practice = practice_at(session.recording, 20_500)
  var lived = session.lived.filter(dive => dive.elapsed_ms <= 20_500), dive = copy practice.dive
  for _ in 0..100 {
    practice.advance([], 70, 0.0)
    dive.advance(exhale, 70)
    lived.push(dive)
  }

  var replay = Replay(practice, 0)
  for moment in reverse lived {
    replay.go_to(moment.elapsed_ms)
    expect replay.still.dive == moment
  }
}

test "starting again returns to the latest takeover, whether it's earlier or later than the last" {
  var first = practice_at(held_to_the_surface(), 3008)
  for _ in 0..30 { first.advance([], 100, 0.0) }
  ms = each(0, 1600, 3008, 5008)
  var second = practice_at(first, ms)
  for _ in 0..10 { second.advance([:kick(:right)], 100, 0.0) }
  expect second.restarted().dive.elapsed_ms == ms and second.restarted() == practice_at(first, ms)
}

test "she can be taken over until the dive's last frame, and at that only if it's paused" {
  var replay = Replay(held_to_the_surface(), 0)
  replay.go_to(60_000)
  expect replay.take_over() is none
  replay.go_to(replay.ms - 1)
  paused = replay.take_over() else panic("she hasn't surfaced yet")
  expect practice_at(paused, 60_000).dive == paused.dive
}

test "a breath from 3 s before she would have landed has her rising by then" {
  var recording = Recording(wheelhouse.site)
  for ms in 0..15_000 by 16 {
    recording.advance(if ms < 2000 { [:inhale] } else { [] }, 16, 0.0)
  }

  landing_ms = recording.dive.log.touches[0].ms
  expect (landing_ms - 10_100).abs() <= 200
  var practice = Replay(recording, landing_ms).take_over() else panic("it's only paused")
  while practice.dive.elapsed_ms < 10_100 { practice.advance([:inhale], 16, 0.0) }
  expect practice.dive.diver.velocity.y < 0.0 and practice.dive.depth() < 15.0
  expect practice.dive.log.touches == [] and practice.dive.log.breaths.size == 2
}

// The guide's dive, as a player who copied her would have recorded it.
fn guided_saloon() -> Recording {
  var recording = Recording(saloon.site), dive = Dive(saloon.site), guide = Guide()
  while dive.ending is none {
    guide.lead(edit dive, 100)
    var held = List<Control>()
    if guide.controls.is_inhaling { held.push(:inhale) }
    if guide.controls.kick is some(side) { held.push(:kick(side)) }
    recording.advance(held, 100, 0.0)
  }

  recording
}

test "the saloon's hatch is open, shut or swinging as it was, and practice lets its air out once" {
  var replay = Replay(guided_saloon(), 0)
  replay.go_to(50_000)
  expect hatch_of(replay.still.dive).is_open()
  replay.go_to(30_000)
  expect hatch_of(replay.still.dive).swing() == 0
  replay.go_to(40_900)
  swinging = hatch_of(replay.still.dive)
  expect 250 <= swinging.swing() <= 450

  var practice = replay.take_over() else panic("she's still diving")
  expect practice.dive.air == replay.still.dive.air
  for _ in 0..200 { practice.advance([], 100, 0.0) }
  expect hatch_of(practice.dive).is_open() and hatch_of(practice.dive).amount == 0
  escaped = practice.dive.air.sky - replay.still.dive.air.sky
  expect swinging.amount <= escaped < 2 * swinging.amount
}
