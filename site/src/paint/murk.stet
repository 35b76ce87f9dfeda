// Clouds of silt, and the blindness of being inside one.
import browser
import ../rules/dive { Dive }
import ../rules/geometry { Point, Rect }
import ../rules/silt { Cloud, blinding_murk }
import ./pen { Pen, fill_area, glow, marks, scatter, tint }

const mud = "138 130 104"

pub fn paint(pen: Pen, dive: Dive, seen: Rect) {
  blindness = min(dive.murk / blinding_murk * 0.75, 0.96)
  if blindness > 0.005 { paint_veil(pen, dive.diver.at, blindness, seen) }
  for cloud in dive.silt.clouds { paint_cloud(pen, cloud) }
}

fn paint_cloud(pen: Pen, cloud: Cloud) {
  for billow in marks(1.0, 4.0, 1.0) {
    angle = billow * 1.6 + 6.0 * scatter(cloud.source.x) + 0.15 * cloud.age * cloud.drift
    center = cloud.center() + Point(angle.cos(), 0.7 * angle.sin()) * (cloud.radius() * 0.4)
    glow(pen, center, cloud.radius() * 0.6, mud, 0.9 * cloud.density())
  }
}

// She can still make out her own body, but little beyond it.
fn paint_veil(pen: Pen, diver: Point, blindness: F64, seen: Rect) {
  veil = pen.create_radial_gradient(diver.x, diver.y, 0.5, diver.x, diver.y, 2.4)
  veil.add_color_stop(0, tint(mud, 0.5 * blindness))
  veil.add_color_stop(1, tint("58 64 60", blindness))
  pen.fill_style = veil
  fill_area(pen, seen)
}
