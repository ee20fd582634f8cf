// Checks where frames go, in generated scenes. A slow model places one piece at a time, by trying
// every position.

import edgebars { Corner, Edge, Minimum, Piece, Rect, TooManyForms, Window, arrange }
import ./helpers { all_required }
import ./scenes { Scene, heeds, pixels, with_some_pixels, without_hinges, without_lengths }

// The rectangle that's between `start` and `end` along one side of the room, and between `near`
// and `far` pixels in from that side.
fn band_of(room: Rect, edge: Edge, start: Int, end: Int, near: Int, far: Int) -> Rect {
  match edge {
    :top => Rect(start, room.top + near, end, room.top + far)
    :bottom => Rect(start, room.bottom - far, end, room.bottom - near)
    :left => Rect(room.left + near, start, room.left + far, end)
    :right => Rect(room.right - far, start, room.right - near, end)
  }
}

// Returns the piece's frame, and the room that it leaves.
fn the_models_frame(window: Window, room: Rect, piece: Piece) -> (Rect, Rect) {
  edge = piece.edge
  (first, last, window_length, room_depth) = match edge {
    :top | :bottom => (room.left, room.right, window.width, room.height())
    :left | :right => (room.top, room.bottom, window.height, room.width())
  }

  // Of the places where it fits, it takes the first whose two gaps are the most nearly equal.
  length = min(piece.length else last - first, last - first)
  var start = List
      .filled_by(last - first - length + 1, at => first + at)
      .min_by(at => (at - (window_length - at - length)).abs())
    else panic("it fits at the start")

  if edge is :left | :right and heeds(piece.ignores, :keyboard, :bottom) {
    while start + length > window.height - window.keyboard_height and start > first { start -= 1 }
  }

  deepening = without_hinges(window)
    .obstructions()
    .filter(one => one.edge == edge and heeds(piece.ignores, one.kind, edge))
  var obstructed = 0
  for row in 0..room_depth {
    for (x, y) in pixels(band_of(room, edge, start, start + length, row, row + 1)) {
      if deepening.any(one => one.rect.has_pixel(x, y)) { obstructed = row + 1 }
    }
  }

  depth = min(obstructed + piece.thickness, room_depth)
  (
    band_of(room, edge, start, start + length, 0, depth),
    band_of(room, edge, first, last, depth, room_depth),
  )
}

test "each frame is where the model puts it" (scene: Scene) {
  window = scene.window()
  layout = arrange(window, all_required(scene.pieces()))
  var room = window.frame()
  for at, one in layout.bars + layout.overlays {
    (frame, rest) = the_models_frame(window, room, one.piece)
    expect one.area.frame == frame
    room = rest
    if at + 1 == layout.bars.size { expect layout.content.frame == room }
  }
}

test "without lengths, each pixel belongs to exactly one bar, or to the content" (scene: Scene) {
  layout = arrange(scene.window(), without_lengths(scene.pieces()), scene.minimum_size())
  frames = layout.bars.map(bar => bar.area.frame) + [layout.content.frame]
  expect frames.flat_map(frame => pixels(frame)).sorted() == pixels(scene.window().frame())
}

test "a side piece is under the keyboard only if it would be wherever it was" (scene: Scene) {
  window = scene.window()
  keyboard_top = window.height - window.keyboard_height
  layout = arrange(window, all_required(scene.pieces()))
  var room_top = 0
  for one in layout.bars + layout.overlays {
    frame = one.area.frame
    if one.piece.edge == :top { room_top = frame.bottom }
    if one.piece.edge is :left | :right and heeds(one.piece.ignores, :keyboard, :bottom) {
      expect frame.bottom <= max(keyboard_top, room_top + frame.height())
    }
  }
}

test "a corner goes to the highest bar on either of its edges, unless that stops short of it" (
  scene: Scene,
  corner: Corner,
) {
  pieces = each(without_lengths(scene.pieces()), with_some_pixels(scene.pieces()))
  var winner: Piece? = none
  for piece in pieces {
    competes =
      piece.mode == :reserves and piece.thickness > 0 and corner.name.contains(piece.edge.name)
    if competes and piece.priority > (winner?.priority else -1) { winner = piece }
  }

  layout = arrange(Window { width: 200, height: 100 }, pieces)
  if winner?.length is not none { winner = none }
  expect (layout.corner_owner(corner) else "-") == (winner?.name else "-")
}

test "any sizes at all can be arranged" (
  window: Window,
  pieces: [Piece; 4],
  minimum: Minimum,
  box: Rect,
) {
  named = List.filled_by(4, at => Piece { ..pieces[at], name: "{at}" })
  var combinations = 1
  for piece in named { combinations *= piece.fallbacks.size + 1 }
  if combinations > 1024 {
    expect arrange(window, named, minimum) fails TooManyForms {}
  } else {
    expect box.contains(arrange(window, named, minimum).nest(box).clear)
  }
}
