// Tries folding screens, as a user would.

import edgebars { Edge, Insets, Notch, Rect, Span, Window, arrange }

// Every test that uses this runs with the hinge declared from each of the edges that it joins.
fn folding() -> Window {
  hinge = Notch {
    edge: each(Edge.top, Edge.bottom),
    depth: 600,
    span: Span { start: 490, end: 510 },
  }

  Window { width: 1000, height: 600, notches: [hinge] }
}

test "a box stays beside the hinge where it sticks out of the window" {
  (top, bottom) = each((100, 601), (100, 3000), (-1, 500), (700, 750), (-0x7fff_ffff, 0x7fff_ffff))
  layout = arrange(folding(), [])
  expect layout.nest(Rect(0, top, 1000, bottom)).clear == Rect(0, top, 490, bottom)
  expect layout.nest(Rect(0, top, 490, bottom)).padding() == Insets {}
}
