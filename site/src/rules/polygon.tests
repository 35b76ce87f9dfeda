fn bar(left: Int, right: Int, top: Int, bottom: Int) -> Polygon {
  Polygon([(left, top), (right, top), (right, bottom), (left, bottom)])
}

test "shapes overlap if they cross or one holds the other, but not if one is in the other's hollow" {
  cup = Polygon.mirrored([(10, 0), (10, -30), (20, -30), (20, 10)])
  for (other, is_overlapping) in [
    (bar(-30, 30, -20, -15), true),
    (bar(12, 18, -20, -15), true),
    (bar(-50, 50, -50, 50), true),
    (bar(-5, 5, -20, -5), false),
    (bar(25, 40, -30, 10), false),
    (bar(-40, -25, 0, 5), false),
  ] {
    expect cup.overlaps(other) == is_overlapping and other.overlaps(cup) == is_overlapping
  }
}
