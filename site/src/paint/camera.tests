import ../rules/fixtures { sandy_bottom }

test "she's in view wherever she goes, on a screen of any shape" {
  diver = Point(each(0.85, 15.0, 29.15), each(0.3, 10.0, 30.0))
  seen = view_of(sandy_bottom, diver, each(0.4, 1.6, 5.0))
  expect seen.left < diver.x - 0.8 and diver.x + 0.8 < seen.right
  expect seen.top < diver.y - 2.0 and diver.y + 2.0 < seen.bottom
}
