// Checks what boxes are padded for, in generated scenes. A slow model works out which pixels are
// obstructed, from the declarations alone.

import edgebars { Area, Edge, Ignored, Insets, Kind, Notch, Rect, Window }
import ./scenes { Scene, SmallBox, heeds, is_hinge, pixels }

fn is_under_notch(window: Window, notch: Notch, x: Int, y: Int) -> Bool {
  (inward, along, edge_length) = match notch.edge {
    :top => (y, x, window.width)
    :bottom => (window.height - 1 - y, x, window.width)
    :left => (x, y, window.height)
    :right => (window.width - 1 - x, y, window.height)
  }

  if notch.span is some(span) and not (span.start <= along < span.end) { return false }
  0 <= along < edge_length and (is_hinge(notch, window) or inward < notch.depth)
}

pub fn is_under_hinge(window: Window, x: Int, y: Int) -> Bool {
  window.notches.any(notch => is_hinge(notch, window) and is_under_notch(window, notch, x, y))
}

fn is_obstructed(window: Window, x: Int, y: Int, ignored: Ignored = Ignored {}) -> Bool {
  if not ignored.kinds.has(:notch) and is_under_hinge(window, x, y) { return true }

  // The other obstructions are all on the window, and a box is free to scroll off it.
  if not (0 <= x < window.width and 0 <= y < window.height) { return false }

  radius = window.corner_radii.top_left
  arc_x = max(radius - min(x, window.width - 1 - x), 0)
  arc_y = max(radius - min(y, window.height - 1 - y), 0)
  heeds_corners = Edge.all.all(edge => heeds(ignored, :rounded_corner, edge))

  (heeds_corners and arc_x * arc_x + arc_y * arc_y > radius * radius)
    or (heeds(ignored, :keyboard, :bottom) and y >= window.height - window.keyboard_height)
    or window.notches.any(
      notch => heeds(ignored, :notch, notch.edge) and is_under_notch(window, notch, x, y)
    )
}

test "nothing that's drawn inside its padding is obstructed" (scene: Scene) {
  window = scene.window()
  layout = scene.layout()
  for (x, y) in pixels(layout.content.clear) { expect not is_obstructed(window, x, y) }
  for one in layout.bars + layout.overlays {
    for (x, y) in pixels(one.area.clear) {
      expect not is_obstructed(window, x, y, one.piece.ignores)
    }
  }

  child = layout.content.nest(layout.content.clear)
  expect not layout.overlays.any(overlay => overlay.area.frame.overlaps(child.clear))
}

test "a nested box is clear of all that it or an ancestor heeds" (
  scene: Scene,
  boxes: [SmallBox; 3],
) {
  window = scene.window()
  layout = scene.layout()
  placed = layout.bars + layout.overlays
  var area = layout.nest(Rect(-3, -3, 50, 50), Ignored { kinds: Kind.all })
  for depth, box in boxes {
    area = area.nest(box.frame().clipped_to(area.clear), box.ignored())
    for ignored in boxes[..depth + 1].map(ancestor => ancestor.ignored()) {
      for (x, y) in pixels(area.clear) { expect not is_obstructed(window, x, y, ignored) }
      for one in placed {
        kind: Kind = if one.piece.mode == :floats { :overlay } else { :bar }
        if heeds(ignored, kind, one.piece.edge) { expect not area.clear.overlaps(one.area.frame) }
      }
    }
  }
}

test "a child that ignores what its parent did has no padding, wherever it is" (
  scene: Scene,
  parent: SmallBox,
  child: SmallBox,
) {
  area = scene.layout().nest(parent.frame(), parent.ignored())
  expect area.nest(child.frame(), parent.ignored()).padding() == Insets {}
}

test "a box is padded as if the pieces that it doesn't overlap weren't there" (
  scene: Scene,
  box: SmallBox,
) {
  layout = scene.layout()
  frame = box.frame()
  bars = layout.bars.map(one => one.obstruction()).filter(one => one.rect.overlaps(frame))
  overlays = layout.overlays.map(one => one.obstruction()).filter(one => one.rect.overlaps(frame))
  expect layout.content.nest(frame, box.ignored()).clear
    == Area(frame, overlays, box.ignored()).clear
  expect layout.nest(frame, box.ignored()).clear
    == Area(frame, scene.window().obstructions() + bars + overlays, box.ignored()).clear
}
