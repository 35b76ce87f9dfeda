import random
import ../sites/sites
import ../sites/wheelhouse
import ../sites/winter_garden
import ./dive_site { Site }
import ./fixtures { exhale, sandy_bottom }
import ./geometry { Point }
import ./held { Control }
import ./recording { FrameTime }
import ./replay { Replay }
import ./solid { Solid }

// Plays until the dive ends, or for a minute. `keys` says what's held at each time.
fn played(site: Site, frame_ms: FrameTime, keys: fn(Int) -> List<Control>) -> Recording {
  var recording = Recording(site)
  while recording.dive.ending is none and recording.dive.elapsed_ms < 60_000 {
    recording.advance(keys(recording.dive.elapsed_ms), frame_ms, 0.0)
  }

  recording
}

fn last_chance_in(recording: Recording) -> Sample? {
  var search = Search(recording)
  while not search.is_over() { search.take_turn(recording) }
  search.found
}

fn breath_until(end_ms: Int, ms: Int) -> List<Control> {
  if ms < end_ms { [:inhale] } else { [] }
}

test "a breath that's held from the start has its last chance early, at any frame rate" {
  (site, end_ms, second, shallow, deep) =
    each((wheelhouse.site, 9900, 4, 10.3, 10.6), (winter_garden.site, 6700, 3, 5.0, 5.3))
  frame_ms: FrameTime = each(7, 16, 17, 33, 100)
  recording = played(site, frame_ms, _ => [:inhale])
  var search = Search(recording)
  for _ in 0..250 / frame_ms { search.take_turn(recording) }
  chance = search.found else panic("a quarter of a second of frames should be enough")
  expect (recording.dive.elapsed_ms - end_ms).abs() <= 200
  expect chance.ms / 1000 == second and shallow <= chance.depth <= deep
}

test "a dive that's paused, finished or out of air has no last chance" {
  recording = each(
    played(sandy_bottom, 100, _ => []),
    played(Site { ..sandy_bottom, sights: [], finish: Point(5.0, 2.0) }, 100, _ => [:inhale]),
    played(Site { ..sandy_bottom, tank: 23_000 }, 100, _ => [:inhale]),
  )
  expect recording.dive.ending != :surfaced and last_chance_in(recording) is none
}

// The times of all the frames from which she wouldn't have surfaced, tried on a dive of their own.
fn chances(recording: Recording) -> List<Int> {
  var dive = Dive(recording.dive.site), found = List<Int>()
  for frame in recording.frames {
    var let_go = copy dive
    let_go.advance(exhale, 30_000)
    if let_go.ending != :surfaced { found.push(dive.elapsed_ms) }
    kick = frame.held.filter_map(control => if control is :kick(side) { some(side) } else { none })
    dive.advance(Controls { is_inhaling: frame.held.has(:inhale), kick: kick.last() }, frame.ms)
  }

  found
}

// Her kicks take her under the deck when she's already lost, and later out from under it.
test "if she was lost and then saved by a deck, the last chance is the later one" {
  set_time_limit(120s)
  deck = Solid(:deck, (8.0, 14.0), (0.5, 1.0))
  site = Site { ..sandy_bottom, solids: sandy_bottom.solids + [deck] }
  recording = played(site, 100, ms => if ms < 5000 { [:inhale] } else { [:inhale, :kick(:right)] })
  found = chances(recording)
  expect found.has(3000) and not found.has(5000)
  expect last_chance_in(recording)?.ms == found.last() and found.last() is some(ms) and ms > 9000
}

test "it's the latest chance, whenever she lets go and whether or not she kicks on" {
  set_time_limit(120s)
  (let_go_ms, kicks) = (each(3400, 3600, 5000), each(false, true))
  recording = played(winter_garden.site, 100, ms => {
    if kicks and ms > 4000 { [:kick(:left)] } else { breath_until(let_go_ms, ms) }
  })

  expect recording.dive.ending == :surfaced
  expect last_chance_in(recording)?.ms == chances(recording).last()
}

test "if she took over 30 s to drift up, the last chance is 30 s before the end" {
  var recording = Recording(winter_garden.site)
  for _ in 0..168 { recording.advance([:inhale], 20, 0.0) }
  recording.advance([:inhale], 14, 0.0)
  while recording.dive.ending is none { recording.advance([], 20, 0.0) }
  expect (recording.dive.elapsed_ms, last_chance_in(recording)?.ms) == (36_034, some(5994))
}

// On a fast screen her lungs don't empty quite as far, so she surfaces where she wouldn't on a slow
// one.
test "the last chance isn't after the player had let go, in a close call on a fast screen" {
  recording = played(winter_garden.site, 4, ms => breath_until(3360, ms))
  expect recording.dive.ending == :surfaced and recording.dive.elapsed_ms < 33_000
  var replay = Replay(recording, 0)
  replay.go_to(3400)
  expect is_saved_by_letting_go(replay, 20)
  expect last_chance_in(recording)?.ms == 3300
}

// It's too shallow for her to sink from under it, so it saves her only if it stays shut.
test "a hatch doesn't count as saving her if her bubbles would lift it" {
  set_time_limit(120s)
  grams = each(3000, 900_000)
  hatch = Solid(:hatch(grams), (0.0, 20.0), (1.0, 1.1))
  site = Site { ..sandy_bottom, solids: sandy_bottom.solids + [hatch] }
  recording = played(site, 100, ms => if ms < 10_000 { [:inhale] } else { [:kick(:right)] })
  expect last_chance_in(recording)?.ms == chances(recording).last()
  expect (last_chance_in(recording)?.ms is some(ms) and ms < 5000) == (grams == 3000)
}

// Takes over in a replay, and presses nothing until the first frame that ends 30 s later.
fn is_saved_by_letting_go(replay: Replay, frame_ms: FrameTime) -> Bool {
  var practice = replay.take_over() else return false
  end_ms = practice.dive.elapsed_ms + 30_000
  while practice.dive.ending is none and practice.dive.elapsed_ms < end_ms {
    practice.advance([], frame_ms, 0.0)
  }

  practice.dive.ending != :surfaced or practice.dive.elapsed_ms > end_ms
}

test "after a slow climb on a fast screen, taking over at the last chance and letting go saves her" {
  set_time_limit(120s)
  frame_ms: FrameTime = each(4, 7, 17)
  recording = played(wheelhouse.site, frame_ms, ms => breath_until(700, ms % 1400))
  expect recording.dive.ending == :surfaced and (recording.dive.elapsed_ms - 28_800).abs() <= 100
  chance = last_chance_in(recording) else panic("there should be one")
  var replay = Replay(recording, chance.ms)
  for _ in 0..3 { replay.go_to(replay.ms + 1000) }
  expect is_saved_by_letting_go(replay, frame_ms)
  expect chance.ms / 1000 == 21 and 9.1 <= chance.depth <= 9.3
}

test "on a fast screen, a breath that's held from the start still has its last chance at 0:04" {
  recording = played(wheelhouse.site, each(4, 7, 17), _ => [:inhale])
  chance = last_chance_in(recording) else panic("there should be one")
  expect chance.ms / 1000 == 4 and 10.3 <= chance.depth <= 10.7
}

// She climbs in breaths of a random rhythm, with a kick now and then, and after 25 s holds her
// breath.
fn random_dive(edit rng: random.Rng, frame_ms: FrameTime) -> Recording {
  site = sites.all[rng.below(sites.all.size)]
  period = 800 + rng.below(1600)
  breath_ms = period * (50 + rng.below(20)) / 100
  kick_ms = rng.below(100)
  played(site, frame_ms, ms => {
    kick: List<Control> = if ms % 3000 < kick_ms { [:kick(:left)] } else { [] }
    kick + if ms > 25_000 { [:inhale] } else { breath_until(breath_ms, ms % period) }
  })
}

type Seed = Int where 0 <= it < 4

test "in steady frames, letting go saves her at the last chance, and not 0.2 s or more later" (
  seed: Seed,
) {
  set_time_limit(240s)
  (shortest, longest) = each((4, 5), (6, 11), (12, 20), (21, 40), (41, 100))
  var rng = random.new(seed * 1000 + shortest)
  frame_ms: FrameTime = shortest + rng.below(longest - shortest + 1)
  var recording = random_dive(edit rng, frame_ms)

  // Her kicks can take her under the saloon's deck for good, and then there's no last chance.
  while recording.dive.ending != :surfaced { recording = random_dive(edit rng, frame_ms) }
  chance = last_chance_in(recording) else panic("she was safe at the start")
  var replay = Replay(recording, 0)
  replay.go_to(chance.ms)
  expect replay.still.dive.depth() == chance.depth
  expect (frame_ms, is_saved_by_letting_go(replay, frame_ms)) == (frame_ms, true)
  for ms in chance.ms + 200 + frame_ms..recording.dive.elapsed_ms by 700 {
    replay.go_to(ms)
    expect (frame_ms, ms, is_saved_by_letting_go(replay, frame_ms)) == (frame_ms, ms, false)
  }
}

test "trials keep the screen's latest pace, whatever it was before and despite a stall" {
  var recording = Recording(wheelhouse.site)
  for _ in 0..200 { recording.advance([:inhale], 17, 0.0) }
  for _ in 0..150 { recording.advance([:inhale], 7, 0.0) }
  recording.advance([:inhale], each(1, 100), 0.0)
  expect Search(recording).frame_ms == 7
}

// The trial that saves her lasts 30 s, which is 7,500 such frames.
test "on a fast screen, one long trial is spread over many turns, so that the page keeps answering" {
  recording = played(winter_garden.site, 4, _ => [:inhale])
  var search = Search(recording), unfinished = List<Int?>()
  while not search.is_over() {
    unfinished.push(search.trial?.start.ms)
    search.take_turn(recording)
  }

  expect search.found is some(chance) and unfinished.count(ms => ms == chance.ms) >= 8
}
