// Paints one frame of a dive, from the back to the front.
import browser
import ../rules/breath
import ../rules/dive { Dive }
import ../rules/geometry { Point, Rect }
import ./figure
import ./fragiles
import ./gauges
import ./goals
import ./loose_air
import ./murk
import ./pen { Pen }
import ./sea
import ./viewport { Viewport }
import ./wreck

// `time` is in seconds, and moves only what's there for show.
pub fn paint(pen: Pen, viewport: Viewport, dive: Dive, time: F64) {
  seen = viewport.seen
  seabed = dive.site.seabed()
  sea.paint_distance(pen, seen, seabed, time)
  sea.paint_sky(pen, seen, time)
  sea.paint_seabed(pen, seen, seabed, time)
  wreck.paint_scenery(pen, dive.site.scenery, seen)
  for solid in dive.site.solids { wreck.paint_solid(pen, solid, seen) }
  loose_air.paint_pockets(pen, dive.air, dive.site.solids, time)
  paint_fragiles(pen, dive, seen, time)
  goals.paint(pen, dive, time)
  murk.paint(pen, dive, seen)
  sea.paint_gloom(pen, seen, dive.diver.at + Point(1.5 * dive.diver.heading, 0.0))
  figure.paint(pen, dive.diver, breath.fullness(dive.lung_volume()), time)
  for bubble in dive.air.bubbles {
    if bubble.at.y > seen.top - 1.0 { loose_air.paint_bubble(pen, bubble) }
  }

  sea.paint_specks(pen, seen, time)
  gauges.paint_runaway_line(pen, dive, seen)
  gauges.paint_touch_ripple(pen, dive)
  gauges.paint_lung_gauge(pen, dive)
  goals.paint_pointer(pen, dive.next_ring(), seen)
  gauges.paint_runaway_caption(pen, dive, seen, viewport.covered)
}

fn paint_fragiles(pen: Pen, dive: Dive, seen: Rect, time: F64) {
  for index, fragile in dive.site.fragiles {
    if not fragile.rect().grown(1.0).overlaps(seen) { continue }
    if dive.log.first_touch(:fragile(index)) is some(touch) {
      fragiles.paint_broken(pen, fragile, F64(dive.elapsed_ms - touch.ms) / 1000.0)
    } else {
      fragiles.paint_whole(pen, fragile, time)
    }
  }
}
