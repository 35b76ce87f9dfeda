// The terms that the claims about recordings and replays use. None of this runs.
import ./dive { Dive }
import ./dive_site { Site }
import ./held { controls_of }
import ./recording { Frame, Still }

// What some frames make of a new dive. It's none only if the simulation doesn't return.
pub spec fn dived(site: Site, frames: [Frozen<Frame>]) -> Dive? {
  claim if result is some(dive) { identical(dive.site, site) }

  last = frames.last() else return begun(site)
  after(try dived(site, frames[..frames.size - 1]), last.value)
}

fn begun(site: Site) -> Dive? { Dive(site) }

fn after(take dive: Dive, frame: Frame) -> Dive? {
  dive.advance(controls_of(frame.held), frame.ms)
  dive
}

// Whether a still is, to the last bit, the dive that there was after that many of the frames.
pub spec fn is_true(still: Still, site: Site, frames: [Frozen<Frame>]) -> Bool {
  still.count <= frames.size and identical(dived(site, frames[..still.count]), some(still.dive))
}

// Whether a still is from no later than a time, and every frame after it is.
pub spec fn is_last_frame_by(ms: Int, still: Still, frames: [Frozen<Frame>]) -> Bool {
  still.dive.elapsed_ms <= ms and every i in still.count..frames.size { frames[i].end_ms > ms }
}
