// Pieces of scenery that several sites use, as SVG paths in meters. Each stands on a `deck`'s
// depth.

pub fn funnel(x: F64, deck: F64) -> Text {
  torn_rim = "h-0.12 l0.04 -0.25 l0.7 0.05 l0.3 0.5 l0.35 -0.4 l0.85 0.1 l-0.04 0.25 h-0.12"
  "M{x - 1.0} {deck} l0.35 -2.1 {torn_rim} L{x + 1.0} {deck} Z "
}

pub fn mast(x: F64, deck: F64) -> Text {
  pole = "M{x - 0.04} {deck} l0.5 -5 L{x + 0.04} {deck} M{x} {deck} l0.46 -5 m-1.1 1 l2 0.25 "
  stays = "M{x - 2.4} {deck} q2 -1.6 2.8 -4.5 q0.3 3 1.8 4.5 "
  pole + stays
}

pub fn railing(left: F64, right: F64, deck: F64) -> Text {
  var path = "M{left} {deck - 0.8} H{right} M{left} {deck - 0.42} H{right} "
  gaps = (right - left).to_int_clamped(low: 1)
  for post in 0..=gaps {
    path.add("M{left + (right - left) * F64(post) / F64(gaps)} {deck} v-0.8 ")
  }

  path
}

// The bare frames of a row of arched windows, each two meters wide.
pub fn arcade(left: F64, windows: Int, roof: F64, deck: F64) -> Text {
  var path = ""
  for window in 0..windows {
    x = left + 2.0 * F64(window)
    path.add("M{x + 0.1} {deck} V{roof + 1.1} a0.9 0.9 0 0 1 1.8 0 V{deck} m0 -1 h-1.8 ")
    path.add("M{x + 1.0} {deck} V{roof + 0.2} m-0.9 0.9 h1.8 m-1.54 -0.64 l0.64 0.64 l0.64 -0.64 ")
  }

  path
}

// The ribs of a glass dome.
pub fn dome(x: F64, deck: F64) -> Text {
  [1.0, 2.0, 2.8].map(half => "M{x - half} {deck} a{half} 2.2 0 0 1 {2.0 * half} 0 ").join("")
}
