// The player's dive, with every frame that led to it. A dive has no luck in it, so running the same
// frames again gives the same dive, to the last bit.
import ./dive { Dive }
import ./dive_site { Site }
import ./held { Control, controls_of }
import ./recording_specs { dived, is_last_frame_by, is_true }

// A longer gap between frames counts as this many milliseconds, so a stall doesn't wreck a dive.
pub const longest_frame = 100

// Stills are kept this many milliseconds apart, so that a jump has few frames to run.
const still_gap = 1000

// Each still has a copy of the log, so the gap grows with a long dive, to keep its memory in step.
const gaps_per_dive = 200

pub type FrameTime = Int where 0 < it <= longest_frame

// A frame was asked to last for `ms`, and left the dive's clock at `end_ms`. It was painted with
// `show_time`, which moves only what's there for show.
pub data Frame { held: List<Control>, ms: FrameTime, end_ms: Int, show_time: F64 }

// The dive as it was after its first `count` frames.
pub data Still { count: Size, dive: Dive }

// A practice dive has the moment of its latest `takeover`, and a real one has none.
pub type Recording {
  pub readonly dive: Dive,
  pub readonly frames: List<Frozen<Frame>> = [],
  pub readonly takeover: Still? = none,
  stills: List<Frozen<Still>>,
}
  // The frames lead to the very dive that's being played, and each has the time that it reached.
  claim identical(dived(@dive.site, @frames), some(@dive))
  claim every i, frame in @frames {
    dived(@dive.site, @frames[..i + 1])?.elapsed_ms == frame.end_ms
  }
  claim every i, frame in @frames {
    frame.end_ms <= @dive.elapsed_ms
      and every earlier in 0..i { @frames[earlier].end_ms <= frame.end_ms }
  }
  claim @stills.size > 0 and @stills[0].count == 0
  claim every still in @stills { is_true(still.value, @dive.site, @frames) }
  claim if @takeover is some(still) { is_true(still, @dive.site, @frames) }
  // Practice never turns into a real dive, or a real dive into practice.
  claim every method { identical(@takeover, old @takeover) }

pub fn Recording.new(site: Site) -> Recording {
  claim result.takeover is none and result.frames.is_empty()

  dive = Dive(site)
  Recording { dive, stills: [Frozen.of(Still { count: 0, dive })] }
}

pub fn Recording.is_practice(self) -> Bool { @takeover is not none }

pub fn Recording.gap_between_stills(self) -> Int {
  max(still_gap, @dive.elapsed_ms / gaps_per_dive)
}

pub fn Recording.advance(edit self, held: List<Control>, ms: FrameTime, show_time: F64) {
  // What has happened stays as it was.
  claim identical(
    @frames,
    old @frames + [Frozen.of(Frame { held, ms, end_ms: @dive.elapsed_ms, show_time })],
  )

  @dive.advance(controls_of(held), ms)
  @frames.push(Frozen.of(Frame { held, ms, end_ms: @dive.elapsed_ms, show_time }))
  gap = @dive.elapsed_ms - @stills[@stills.size - 1].dive.elapsed_ms
  if gap >= @gap_between_stills() {
    @stills.push(Frozen.of(Still { count: @frames.size, dive: @dive }))
  }
}

// The dive at its last frame at or before a time.
pub fn Recording.still_at(self, ms: Size) -> Still {
  claim is_true(result, @dive.site, @frames) and is_last_frame_by(ms, result, @frames)

  var still = copy @stills[0].value
  @wind(edit still, ms)
  still
}

// Brings a still of this dive to that frame, which is quicker if it has only a little way to go on.
pub fn Recording.wind(self, edit still: Still, ms: Size) {
  proved require is_true(still, @dive.site, @frames)
  claim is_true(still, @dive.site, @frames) and is_last_frame_by(ms, still, @frames)

  count = @frames.partition_point(frame => frame.end_ms <= ms)
  kept = @stills[@stills.partition_point(other => other.count <= count) - 1]
  if not (kept.count <= still.count <= count) { still = kept.value }
  while still.count < count {
    invariant is_true(still, @dive.site, @frames)

    frame = @frames[still.count]
    still.dive.advance(controls_of(frame.held), frame.ms)
    still.count += 1
  }
}

// A new dive that goes on from a still of this one, with all that came before and nothing after.
pub fn Recording.practice_from(self, still: Still) -> Recording {
  proved require is_true(still, @dive.site, @frames)
  claim identical(result.dive, still.dive) and identical(result.takeover, some(still))
  claim identical(result.frames[..], @frames[..still.count])

  Recording {
    dive: still.dive,
    frames: @frames[..still.count],
    takeover: still,
    stills: @stills.filter(kept => kept.count <= still.count),
  }
}

// Practice starts again from its latest takeover, and a real dive from its beginning.
pub fn Recording.restarted(self) -> Recording {
  claim identical(result.takeover, @takeover)
  claim if @takeover is some(still) { identical(result.dive, still.dive) }

  if @takeover is some(still) { @practice_from(still) } else { Recording(@dive.site) }
}
