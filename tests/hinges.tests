// Tries folding screens, as a user would.

import edgebars { Edge, Ignored, Insets, Layout, Notch, Piece, Placed, Rect, Span, Window, arrange }

// Every test that uses this runs with the hinge declared from each of the edges that it joins.
fn folding() -> Window {
  hinge = Notch {
    edge: each(Edge.top, Edge.bottom),
    depth: 600,
    span: Span { start: 490, end: 510 },
  }

  Window { width: 1000, height: 600, notches: [hinge] }
}

fn Layout.get(self, name: Str) -> Placed { @find(name) else panic("it isn't placed") }

test "a box stays beside the hinge where it sticks out of the window" {
  (top, bottom) = each((100, 601), (100, 3000), (-1, 500), (700, 750), (-0x7fff_ffff, 0x7fff_ffff))
  layout = arrange(folding(), [])
  expect layout.nest(Rect(0, top, 1000, bottom)).clear == Rect(0, top, 490, bottom)
  expect layout.nest(Rect(0, top, 490, bottom)).padding() == Insets {}
}

const title = Piece { name: "title", edge: :top, thickness: 40 }

test "a box that scrolls under the title stays beside the hinge" {
  window = folding()
  box = arrange(window, [title]).nest(window.frame(), Ignored { edges: [:top] })
  expect box.clear == Rect(0, 0, 490, 600)
  expect box.nest(box.clear).clear == Rect(0, 40, 490, 600)
}

test "a box that ignores notches ignores the hinge" {
  window = folding()
  layout = arrange(window, [title])
  expect layout.nest(window.frame(), Ignored { kinds: [:notch] }).clear == Rect(0, 40, 1000, 600)
  expect layout.nest(window.frame(), Ignored { kinds: [:notch], edges: [:top] }).padding()
    == Insets {}
}

test "a piece that ignores its edge stays beside the hinge" {
  layout = arrange(folding(), [Piece { ..title, ignores: Ignored { edges: [:top] } }])
  expect layout.get("title").area.clear == Rect(0, 0, 490, 40)
}
