// Finds room among the page's panels for something that has to be seen, such as her or a caption.
import ../rules/geometry { Rect }

// The nearest place to `wanted` that's of its size, lies `within` an area, and is clear of the
// panels.
pub fn nearest(wanted: Rect, within: Rect, panels: [Rect]) -> Rect? {
  claim if result is some(place) {
    within.left <= place.left
      and place.right <= within.right
      and within.top <= place.top
      and place.bottom <= within.bottom
      and every panel in panels { not panel.overlaps(place) }
  }

  columns = spans(
    (wanted.left, wanted.right),
    (within.left, within.right),
    panels.map(panel => (panel.left, panel.right)),
  )
  rows = spans(
    (wanted.top, wanted.bottom),
    (within.top, within.bottom),
    panels.map(panel => (panel.top, panel.bottom)),
  )
  var places = List<Rect>()
  for (left, right) in columns {
    for (top, bottom) in rows {
      place = Rect { left, right, top, bottom }
      if not panels.any(panel => panel.overlaps(place)) { places.push(place) }
    }
  }

  places.min_by(place => place.center().distance_to(wanted.center()))
}

// Where something starts and ends, along one axis.
type Span = (F64, F64)

// Along each axis, the nearest place is either where it's wanted or up against an edge.
fn spans(wanted: Span, within: Span, panels: [Span]) -> List<Span> {
  size = wanted.1 - wanted.0
  var found: List<Span> = [wanted, (within.0, within.0 + size), (within.1 - size, within.1)]
  for (start, end) in panels { found.extend([(start - size, start), (end, end + size)]) }
  found.filter(((start, end)) => within.0 <= start and end <= within.1)
}
