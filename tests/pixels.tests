// Tries the package as a user would, on generated windows that are small enough to check one pixel
// at a time. What's obstructed is worked out here from the declarations alone.

import random
import edgebars {
  Area, Corner, Edge, Fallback, Ignored, Insets, Kind, Layout, Length, Minimum, Mode, NewLength,
  Notch, Piece, Placed, Radii, Rect, Span, TooManyForms, Window, arrange,
}
import ./helpers { all_required, squeezed }

type Thin = Int where 0 <= it <= 5
type Extent = Int where 0 <= it <= 24

data SmallNotch { edge: Edge, depth: Thin, span: (Extent, Thin)? }

data SmallPiece {
  edge: Edge,
  thickness: Thin,
  length: Extent?,
  priority: Thin,
  mode: Mode,
  is_optional: Bool,
  ignores: Ignored?,
}

type SmallNewLength = pixels(Extent) | whole_edge

data SmallFallback {
  owner: Extent,
  edge: Edge?,
  thickness: Thin?,
  length: SmallNewLength?,
  mode: Mode?,
  ignores: Ignored?,
}

data SmallBox { left: Extent, top: Extent, width: Extent, height: Extent, ignores: Ignored? }

// Generated numbers lean toward zero, so the window's size is given as what it lacks of the
// largest.
data Scene {
  shrunk_by: (Extent, Extent),
  notches: [SmallNotch?; 3],
  // Their depths count from the opposite edge.
  hinges: [SmallNotch?; 2],
  radius: Thin,
  keyboard_height: Extent,
  minimum: (Extent, Extent),
  declared: [SmallPiece?; 8],
  fallbacks: [SmallFallback?; 4],
}

fn SmallNotch.deeper_by(self, extra: Extent) -> Notch {
  Notch {
    edge: @edge,
    depth: @depth + extra,
    span: @span.map(((start, length)) => Span { start: start - 2, end: start - 2 + length }),
  }
}

fn Scene.window(self) -> Window {
  var window = Window {
    width: 24 - @shrunk_by.0,
    height: 24 - @shrunk_by.1,
    notches: @notches.filter_map(notch => notch).map(notch => notch.deeper_by(0)),
    corner_radii: Radii(@radius),
    keyboard_height: @keyboard_height,
  }

  for hinge in @hinges.filter_map(notch => notch) {
    window.notches.push(hinge.deeper_by(depth_from(hinge.edge, window)))
  }

  window
}

fn depth_from(edge: Edge, window: Window) -> Int {
  if edge is :top | :bottom { window.height } else { window.width }
}

fn Scene.pieces(self) -> List<Piece> {
  var pieces = List<Piece>()
  for at, small in @declared.filter_map(piece => piece) {
    SmallPiece { edge, thickness, length, priority, mode, is_optional, ignores } = small
    pieces.push(Piece {
      name: "{at}",
      edge,
      thickness,
      length: length.map(extent => Length(extent)),
      priority,
      mode,
      is_optional,
      ignores: ignores else Ignored {},
    })
  }

  if pieces.is_empty() { return pieces }
  for small in @fallbacks.filter_map(fallback => fallback) {
    SmallFallback { owner, edge, thickness, length, mode, ignores } = small
    at = owner % pieces.size
    pieces[at].fallbacks.push(Fallback {
      edge,
      thickness: thickness.map(thin => Length(thin)),
      length: length.map(change => match change {
        :pixels(extent) => NewLength.pixels(extent)
        :whole_edge => NewLength.whole_edge
      }),
      mode,
      ignores,
    })
  }

  pieces
}

fn without_lengths(pieces: [Piece]) -> List<Piece> {
  pieces.map(piece => Piece {
    ..piece,
    length: none,
    fallbacks: piece.fallbacks.map(fallback => Fallback { ..fallback, length: none }),
  })
}

// A piece that's declared with a length of 0 is squeezed in any window, so this gives it 1.
fn with_some_pixels(pieces: [Piece]) -> List<Piece> {
  pieces.map(piece => if piece.length == 0 { Piece { ..piece, length: 1 } } else { piece })
}

fn Scene.minimum_size(self) -> Minimum { Minimum { width: @minimum.0, height: @minimum.1 } }

fn Scene.layout(self) -> Layout { arrange(@window(), @pieces(), @minimum_size()) }

fn SmallBox.frame(self) -> Rect {
  Rect(@left - 3, @top - 3, @left - 3 + @width, @top - 3 + @height)
}

fn SmallBox.ignored(self) -> Ignored { @ignores else Ignored {} }

fn pixels(rect: Rect) -> List<(Int, Int)> {
  var found = List<(Int, Int)>()
  for x in rect.left..rect.right {
    for y in rect.top..rect.bottom { found.push((x, y)) }
  }

  found
}

fn heeds(ignored: Ignored, kind: Kind, edge: Edge) -> Bool {
  not ignored.kinds.has(kind) and not ignored.edges.has(edge)
}

fn is_under_notch(window: Window, notch: Notch, x: Int, y: Int) -> Bool {
  (inward, along, edge_length) = match notch.edge {
    :top => (y, x, window.width)
    :bottom => (window.height - 1 - y, x, window.width)
    :left => (x, y, window.height)
    :right => (window.width - 1 - x, y, window.height)
  }

  if notch.span is some(span) and not (span.start <= along < span.end) { return false }
  0 <= along < edge_length and (is_hinge(notch, window) or inward < notch.depth)
}

fn is_hinge(notch: Notch, window: Window) -> Bool { notch.depth >= depth_from(notch.edge, window) }

fn is_under_hinge(window: Window, x: Int, y: Int) -> Bool {
  window.notches.any(notch => is_hinge(notch, window) and is_under_notch(window, notch, x, y))
}

fn is_obstructed(window: Window, x: Int, y: Int, ignored: Ignored = Ignored {}) -> Bool {
  if not ignored.kinds.has(:notch) and is_under_hinge(window, x, y) { return true }

  // The other obstructions are all on the window, and a box is free to scroll off it.
  if not (0 <= x < window.width and 0 <= y < window.height) { return false }

  radius = window.corner_radii.top_left
  arc_x = max(radius - min(x, window.width - 1 - x), 0)
  arc_y = max(radius - min(y, window.height - 1 - y), 0)
  heeds_corners = Edge.all.all(edge => heeds(ignored, :rounded_corner, edge))

  (heeds_corners and arc_x * arc_x + arc_y * arc_y > radius * radius)
    or (heeds(ignored, :keyboard, :bottom) and y >= window.height - window.keyboard_height)
    or window.notches.any(
      notch => heeds(ignored, :notch, notch.edge) and is_under_notch(window, notch, x, y)
    )
}

test "without lengths, each pixel belongs to exactly one bar, or to the content" (scene: Scene) {
  layout = arrange(scene.window(), without_lengths(scene.pieces()), scene.minimum_size())
  frames = layout.bars.map(bar => bar.area.frame) + [layout.content.frame]
  expect frames.flat_map(frame => pixels(frame)).sorted() == pixels(scene.window().frame())
}

test "nothing that's drawn inside its padding is obstructed" (scene: Scene) {
  window = scene.window()
  layout = scene.layout()
  for (x, y) in pixels(layout.content.clear) { expect not is_obstructed(window, x, y) }
  for one in layout.bars + layout.overlays {
    for (x, y) in pixels(one.area.clear) {
      expect not is_obstructed(window, x, y, one.piece.ignores)
    }
  }

  child = layout.content.nest(layout.content.clear)
  expect not layout.overlays.any(overlay => overlay.area.frame.overlaps(child.clear))
}

test "a nested box is clear of all that it or an ancestor heeds" (
  scene: Scene,
  boxes: [SmallBox; 3],
) {
  window = scene.window()
  layout = scene.layout()
  placed = layout.bars + layout.overlays
  var area = layout.nest(Rect(-3, -3, 50, 50), Ignored { kinds: Kind.all })
  for depth, box in boxes {
    area = area.nest(box.frame().clipped_to(area.clear), box.ignored())
    for ignored in boxes[..depth + 1].map(ancestor => ancestor.ignored()) {
      for (x, y) in pixels(area.clear) { expect not is_obstructed(window, x, y, ignored) }
      for one in placed {
        kind: Kind = if one.piece.mode == :floats { :overlay } else { :bar }
        if heeds(ignored, kind, one.piece.edge) { expect not area.clear.overlaps(one.area.frame) }
      }
    }
  }
}

test "outside the window, a pixel is obstructed only if it's in line with a hinge" (scene: Scene) {
  window = scene.window()
  layout = arrange(window, [])
  for (x, y) in pixels(Rect(-2, -2, window.width + 2, window.height + 2)) {
    if window.frame().has_pixel(x, y) { continue }
    expect layout.nest(Rect(x, y, x + 1, y + 1)).clear.is_empty() == is_under_hinge(window, x, y)
  }
}

test "a child that ignores what its parent did has no padding, wherever it is" (
  scene: Scene,
  parent: SmallBox,
  child: SmallBox,
) {
  area = scene.layout().nest(parent.frame(), parent.ignored())
  expect area.nest(child.frame(), parent.ignored()).padding() == Insets {}
}

test "a box is padded as if the pieces that it doesn't overlap weren't there" (
  scene: Scene,
  box: SmallBox,
) {
  layout = scene.layout()
  frame = box.frame()
  bars = layout.bars.map(one => one.obstruction()).filter(one => one.rect.overlaps(frame))
  overlays = layout.overlays.map(one => one.obstruction()).filter(one => one.rect.overlaps(frame))
  expect layout.content.nest(frame, box.ignored()).clear
    == Area(frame, overlays, box.ignored()).clear
  expect layout.nest(frame, box.ignored()).clear
    == Area(frame, scene.window().obstructions() + bars + overlays, box.ignored()).clear
}

// A slow model of placing. It gives the rectangle that's between `start` and `end` along one side
// of the room, and between `near` and `far` pixels in from that side.
fn part_of(room: Rect, edge: Edge, start: Int, end: Int, near: Int, far: Int) -> Rect {
  match edge {
    :top => Rect(start, room.top + near, end, room.top + far)
    :bottom => Rect(start, room.bottom - far, end, room.bottom - near)
    :left => Rect(room.left + near, start, room.left + far, end)
    :right => Rect(room.right - far, start, room.right - near, end)
  }
}

// Returns the piece's frame, and the room that it leaves.
fn the_models_frame(window: Window, room: Rect, piece: Piece) -> (Rect, Rect) {
  edge = piece.edge
  (first, last, window_length, room_depth) = match edge {
    :top | :bottom => (room.left, room.right, window.width, room.height())
    :left | :right => (room.top, room.bottom, window.height, room.width())
  }

  // Of the places where it fits, it takes the first whose two gaps are the most nearly equal.
  length = min(piece.length else last - first, last - first)
  var start = List
      .filled_by(last - first - length + 1, at => first + at)
      .min_by(at => (at - (window_length - at - length)).abs())
    else panic("it fits at the start")

  if edge is :left | :right and heeds(piece.ignores, :keyboard, :bottom) {
    while start + length > window.height - window.keyboard_height and start > first { start -= 1 }
  }

  shallow = window.notches.filter(notch => not is_hinge(notch, window))
  deepening = Window { ..window, notches: shallow }.obstructions()
    .filter(one => one.edge == edge and heeds(piece.ignores, one.kind, edge))
  var obstructed = 0
  for row in 0..room_depth {
    for (x, y) in pixels(part_of(room, edge, start, start + length, row, row + 1)) {
      if deepening.any(one => one.rect.has_pixel(x, y)) { obstructed = row + 1 }
    }
  }

  depth = min(obstructed + piece.thickness, room_depth)
  (
    part_of(room, edge, start, start + length, 0, depth),
    part_of(room, edge, first, last, depth, room_depth),
  )
}

test "each frame is where the model puts it" (scene: Scene) {
  window = scene.window()
  layout = arrange(window, all_required(scene.pieces()))
  var room = window.frame()
  for at, one in layout.bars + layout.overlays {
    (frame, rest) = the_models_frame(window, room, one.piece)
    expect one.area.frame == frame
    room = rest
    if at + 1 == layout.bars.size { expect layout.content.frame == room }
  }
}

test "a side piece is under the keyboard only if it would be wherever it was" (scene: Scene) {
  window = scene.window()
  keyboard_top = window.height - window.keyboard_height
  layout = arrange(window, all_required(scene.pieces()))
  var room_top = 0
  for one in layout.bars + layout.overlays {
    frame = one.area.frame
    if one.piece.edge == :top { room_top = frame.bottom }
    if one.piece.edge is :left | :right and heeds(one.piece.ignores, :keyboard, :bottom) {
      expect frame.bottom <= max(keyboard_top, room_top + frame.height())
    }
  }
}

// A slow model of choosing. It lists every way, and lays each out by declaring just the shown
// pieces, as required ones with no fallbacks. `forms` is highest piece first.
data Way { forms: List<Size>, layout: Layout }

// It's after every form.
const hidden_form = 9999

fn way_of(window: Window, ranked: [Piece], minimum: Minimum, forms: [Size]) -> Way {
  var shown = List<Piece>()
  for at, piece in ranked {
    if forms[at] == hidden_form { continue }
    var plain = Piece { ..piece, is_optional: false, fallbacks: [] }
    if piece.fallbacks.get(forms[at] - 1) is some(fallback) {
      if fallback.edge is some(edge) { plain.edge = edge }
      if fallback.thickness is some(thickness) { plain.thickness = thickness }
      if fallback.length is some(:pixels(length)) { plain.length = length }
      if fallback.length is some(:whole_edge) { plain.length = none }
      if fallback.mode is some(mode) { plain.mode = mode }
      if fallback.ignores is some(ignores) { plain.ignores = ignores }
    }

    shown.push(plain)
  }

  Way { forms, layout: arrange(window, shown, minimum) }
}

fn ways_best_first(window: Window, ranked: [Piece], minimum: Minimum) -> List<Way> {
  var ways: List<List<Size>> = [[]]
  for piece in ranked {
    var longer = List<List<Size>>()
    for way in ways {
      if piece.is_optional { longer.push(way + [hidden_form]) }
      if piece.is_optional and way.has(hidden_form) { continue }
      for form in 0..=piece.fallbacks.size { longer.push(way + [form]) }
    }

    ways = longer
  }

  ways.sorted().map(forms => way_of(window, ranked, minimum, forms))
}

fn Way.content_is_large_enough(self) -> Bool {
  clear = @layout.content.clear
  not pixels(clear).is_empty()
    and clear.width() >= @layout.minimum.width
    and clear.height() >= @layout.minimum.height
}

fn Way.fits(self) -> Bool {
  @content_is_large_enough() and squeezed(@layout.bars).is_empty()
}

fn Way.pixels_of_minimum(self) -> Int {
  clear = @layout.content.clear
  pixels(clear).count(
    ((x, y)) => x - clear.left < max(@layout.minimum.width, 1)
      and y - clear.top < max(@layout.minimum.height, 1)
  )
}

fn the_models_way(window: Window, ranked: [Piece], minimum: Minimum) -> Way {
  ways = ways_best_first(window, ranked, minimum)
  bare = ways.filter(
    way => ranked.all(piece => not piece.is_optional or way.layout.find(piece.name) is none)
  )
  most = bare.map(way => way.pixels_of_minimum()).max()
  var chosen = ways.first_where(way => way.fits())
    else ways.first_where(
      way => way.content_is_large_enough()
        and squeezed(way.layout.bars)
          .all(name => bare.all(other => squeezed(other.layout.bars).has(name)))
    )
    else bare.first_where(way => way.pixels_of_minimum() == most)
    else panic("some way hides every optional piece")

  for at, piece in ranked {
    var forms = copy chosen.forms
    while squeezed(chosen.layout.overlays).has(piece.name) and forms[at] < piece.fallbacks.size {
      forms[at] += 1
      other = way_of(window, ranked, minimum, forms)
      if other.layout.overlays.any(one => one.piece.name == piece.name and not one.is_squeezed()) {
        chosen = other
      }
    }
  }

  chosen
}

fn expect_the_models_way(window: Window, pieces: [Piece], minimum: Minimum) {
  ranked = pieces.sorted_by(piece => -piece.priority)
  chosen = the_models_way(window, ranked, minimum)
  layout = arrange(window, pieces, minimum)
  expect ranked.map(piece => layout.find(piece.name)?.form else hidden_form) == chosen.forms
  expect layout.hidden
    == ranked.map(piece => piece.name).filter(name => chosen.layout.find(name) is none).reversed()
  expect all_required((layout.bars + layout.overlays).map(one => one.piece))
    == (chosen.layout.bars + chosen.layout.overlays).map(one => one.piece)
  expect rects(layout) == rects(chosen.layout)
  expect layout.is_cramped() == not chosen.fits()
}

test "hiding stops at the step that the model does" (scene: Scene) {
  pieces = scene.pieces().map(piece => Piece { ..piece, fallbacks: [] })
  expect_the_models_way(scene.window(), pieces, scene.minimum_size())
}

test "pieces take the forms that the model gives them" (scene: Scene) {
  expect_the_models_way(scene.window(), scene.pieces(), scene.minimum_size())
}

// These are drawn from a seed, since a generated scene seldom has a squeezed bar and room to spare.
fn expect_the_models_way_across_hinges(seed: u32, most_fallbacks: Size, has_lengths: Bool = false) {
  var rng = random.new(seed)
  for _ in 0..20 {
    var window = Window { width: 20, height: 8 }, pieces = List<Piece>()
    for _ in 0..=rng.below(3) {
      start = rng.below(8)
      window.notches.push(Notch { edge: :top, depth: 8, span: Span { start, end: start + 1 } })
    }

    for at in 0..=rng.below(7) {
      pieces.push(Piece {
        name: "{at}",
        edge: if rng.below(2) == 0 { :left } else { Edge.all[rng.below(4)] },
        thickness: 1 + rng.below(3),
        priority: rng.below(3),
        mode: if rng.below(6) == 0 { :floats } else { :reserves },
        is_optional: rng.below(2) == 0,
      })
    }

    for _ in 0..rng.below(most_fallbacks + 1) {
      at = rng.below(pieces.size)
      pieces[at].fallbacks.push(Fallback {
        edge: Edge.all.get(rng.below(8)),
        thickness: Length.of(rng.below(7) - 2),
        mode: Mode.all.get(rng.below(5)),
      })
    }

    if has_lengths {
      for edit piece in pieces {
        piece.length = Length.of(rng.below(12) - 4)
        for edit fallback in piece.fallbacks {
          changes: List<NewLength> = [:pixels(rng.below(8)), :whole_edge]
          fallback.length = changes.get(rng.below(3))
        }
      }
    }

    expect_the_models_way(window, pieces, Minimum { width: rng.below(12), height: rng.below(7) })
  }
}

test "hiding stops at the model's step where bars lie across hinges" (seed: u32) {
  expect_the_models_way_across_hinges(seed, most_fallbacks: 0)
}

test "pieces take the model's forms where bars lie across hinges" (seed: u32) {
  expect_the_models_way_across_hinges(seed, most_fallbacks: 5)
}

test "short pieces take the model's forms where bars lie across hinges" (seed: u32) {
  expect_the_models_way_across_hinges(seed, most_fallbacks: 5, has_lengths: true)
}

fn rects(layout: Layout) -> List<(Rect, Rect)> {
  areas = (layout.bars + layout.overlays).map(one => one.area) + [layout.content]
  areas.map(area => (area.frame, area.clear))
}

test "every frame is where it would be with no hinges" (scene: Scene) {
  window = scene.window()
  shallow = window.notches.filter(notch => not is_hinge(notch, window))
  layout = arrange(window, all_required(scene.pieces()))
  pieces = (layout.bars + layout.overlays).map(one => one.piece)
  expect rects(layout).map(((frame, _)) => frame)
    == rects(arrange(Window { ..window, notches: shallow }, pieces)).map(((frame, _)) => frame)
}

test "a roomy window hides, squeezes and changes nothing" (scene: Scene) {
  layout =
    arrange(Window { ..scene.window(), width: 200, height: 200 }, with_some_pixels(scene.pieces()))
  expect layout.hidden == []
  expect not (layout.bars + layout.overlays).any(one => one.is_squeezed() or one.form > 0)
}

test "a corner goes to the highest bar on either of its edges, unless that stops short of it" (
  scene: Scene,
  corner: Corner,
) {
  pieces = each(without_lengths(scene.pieces()), with_some_pixels(scene.pieces()))
  var winner: Piece? = none
  for piece in pieces {
    competes =
      piece.mode == :reserves and piece.thickness > 0 and corner.name.contains(piece.edge.name)
    if competes and piece.priority > (winner?.priority else -1) { winner = piece }
  }

  layout = arrange(Window { width: 200, height: 100 }, pieces)
  if winner?.length is not none { winner = none }
  expect (layout.corner_owner(corner) else "-") == (winner?.name else "-")
}

test "any sizes at all can be arranged" (
  window: Window,
  pieces: [Piece; 4],
  minimum: Minimum,
  box: Rect,
) {
  named = List.filled_by(4, at => Piece { ..pieces[at], name: "{at}" })
  var combinations = 1
  for piece in named { combinations *= piece.fallbacks.size + 1 }
  if combinations > 1024 {
    expect arrange(window, named, minimum) fails TooManyForms {}
  } else {
    expect box.contains(arrange(window, named, minimum).nest(box).clear)
  }
}
