test "rectangles that only touch don't overlap" {
  expect Rect(0, 0, 10, 10).overlaps(Rect(9, 9, 20, 20))
  expect not Rect(0, 0, 10, 10).overlaps(Rect(10, 0, 20, 10))
  expect not Rect(0, 0, 10, 10).overlaps(Rect(5, 5, 5, 8))
}

test "a strip is cut from the side that's named" {
  box = Rect(10, 20, 110, 220)
  expect box.split(:top, 5).strip == Rect(10, 20, 110, 25)
  expect box.split(:bottom, 5).strip == Rect(10, 215, 110, 220)
  expect box.split(:left, 5).strip == Rect(10, 20, 15, 220)
  expect box.split(:right, 5).strip == Rect(105, 20, 110, 220)
  expect box.split(each(Edge.all), 500).strip == box
}

test "a split puts each pixel in exactly one part" {
  box = Rect(-1, 0, 2, 4)
  parts = box.split(each(Edge.all), each(0..6))
  for x in -2..3 {
    for y in -1..5 {
      holders = [parts.strip, parts.rest].count(part => part.has_pixel(x, y))
      expect holders == if box.has_pixel(x, y) { 1 } else { 0 }
    }
  }
}

test "cutting off another's reach just clears it" (box: Rect, other: Rect, edge: Edge) {
  reach = box.reach_of(other, edge)
  expect not box.split(edge, reach).rest.overlaps(other)
  if 0 < reach <= box.depth(edge) { expect box.split(edge, reach - 1).rest.overlaps(other) }
}

test "clipping keeps the shared part" {
  expect Rect(-5, 5, 5, 50).clipped_to(Rect(0, 0, 10, 10)) == Rect(0, 5, 5, 10)
  expect Rect(20, 2, 30, 4).clipped_to(Rect(0, 0, 10, 10)) == Rect(10, 2, 10, 4)
}
