// Tries README.md's example, and a workaround that it gives for short overlays.

import edgebars { Minimum, Notch, Piece, Rect, Window, arrange }
import ./helpers { area_of, bar, frame_of, optional, overlay }

test "the example gives what its comments say" {
  notches = [Notch { edge: :top, depth: 47 }]
  window = Window { width: 390, height: 840, notches, keyboard_height: 300 }
  pieces = [
    bar("title", :top, 44, 2),
    optional(bar("rail", :left, 80, 1)),
    overlay("undo", :bottom, 40),
  ]
  layout = arrange(window, pieces, Minimum { width: 320 })
  expect layout.hidden == ["rail"] and layout.content.clear == Rect(0, 91, 390, 540)
  expect frame_of(layout, "title") == Rect(0, 0, 390, 91)
  expect area_of(layout, "title").padding().top == 47
  expect layout.content.nest(layout.content.clear).padding().bottom == 40
}

test "a snackbar with the higher priority isn't cut by a tool strip, and doesn't move it" {
  tools = Piece { ..overlay("tools", :right, 56), length: 200 }
  snack = Piece { ..overlay("snack", :bottom, 48, 1), length: 358 }
  layout = arrange(Window { width: 390, height: 844 }, [tools, snack])
  expect frame_of(layout, "snack") == Rect(16, 796, 374, 844)
  expect frame_of(layout, "tools") == Rect(334, 322, 390, 522)
}
