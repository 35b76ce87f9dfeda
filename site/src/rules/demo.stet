// The guide's dive behind the menu, which starts again whenever it ends.
import ./dive { Dive }
import ./dive_site { Site }
import ./guide { Guide }

// It's joined this many milliseconds in, when she's among things worth seeing.
const head_start = 15_000

pub type Demo { pub readonly dive: Dive, guide: Guide }

pub fn Demo.new(site: Site) -> Demo { Demo { dive: Dive(site), guide: Guide() } }

pub fn Demo.tick(edit self, ms: Int) {
  if @dive.ending is not none { self = Demo(copy @dive.site) }
  @guide.lead(edit @dive, if @dive.elapsed_ms == 0 { head_start } else { ms })
}
