// Generates windows, pieces and boxes that are small enough to check one pixel at a time.

import edgebars {
  Edge, Fallback, Ignored, Kind, Layout, Length, Minimum, Mode, NewLength, Notch, Piece, Radii,
  Rect, Span, Window, arrange,
}

pub type Thin = Int where 0 <= it <= 5
pub type Extent = Int where 0 <= it <= 24

pub data SmallNotch { edge: Edge, depth: Thin, span: (Extent, Thin)? }

pub data SmallPiece {
  edge: Edge,
  thickness: Thin,
  length: Extent?,
  priority: Thin,
  mode: Mode,
  is_optional: Bool,
  ignores: Ignored?,
}

pub type SmallNewLength = pixels(Extent) | whole_edge

pub data SmallFallback {
  owner: Extent,
  edge: Edge?,
  thickness: Thin?,
  length: SmallNewLength?,
  mode: Mode?,
  ignores: Ignored?,
}

pub data SmallBox { left: Extent, top: Extent, width: Extent, height: Extent, ignores: Ignored? }

// Generated numbers lean toward zero, so the window's size is given as what it lacks of the
// largest.
pub data Scene {
  shrunk_by: (Extent, Extent),
  notches: [SmallNotch?; 3],
  // Their depths count from the opposite edge.
  hinges: [SmallNotch?; 2],
  radius: Thin,
  keyboard_height: Extent,
  minimum: (Extent, Extent),
  declared: [SmallPiece?; 8],
  fallbacks: [SmallFallback?; 4],
}

fn SmallNotch.deeper_by(self, extra: Extent) -> Notch {
  Notch {
    edge: @edge,
    depth: @depth + extra,
    span: @span.map(((start, length)) => Span { start: start - 2, end: start - 2 + length }),
  }
}

pub fn Scene.window(self) -> Window {
  var window = Window {
    width: 24 - @shrunk_by.0,
    height: 24 - @shrunk_by.1,
    notches: @notches.filter_map(notch => notch).map(notch => notch.deeper_by(0)),
    corner_radii: Radii(@radius),
    keyboard_height: @keyboard_height,
  }

  for hinge in @hinges.filter_map(notch => notch) {
    window.notches.push(hinge.deeper_by(depth_from(hinge.edge, window)))
  }

  window
}

pub fn depth_from(edge: Edge, window: Window) -> Int {
  if edge is :top | :bottom { window.height } else { window.width }
}

pub fn Scene.pieces(self) -> List<Piece> {
  var pieces = List<Piece>()
  for at, small in @declared.filter_map(piece => piece) {
    SmallPiece { edge, thickness, length, priority, mode, is_optional, ignores } = small
    pieces.push(Piece {
      name: "{at}",
      edge,
      thickness,
      length: length.map(extent => Length(extent)),
      priority,
      mode,
      is_optional,
      ignores: ignores else Ignored {},
    })
  }

  if pieces.is_empty() { return pieces }
  for small in @fallbacks.filter_map(fallback => fallback) {
    SmallFallback { owner, edge, thickness, length, mode, ignores } = small
    at = owner % pieces.size
    pieces[at].fallbacks.push(Fallback {
      edge,
      thickness: thickness.map(thin => Length(thin)),
      length: length.map(change => match change {
        :pixels(extent) => NewLength.pixels(extent)
        :whole_edge => NewLength.whole_edge
      }),
      mode,
      ignores,
    })
  }

  pieces
}

pub fn without_lengths(pieces: [Piece]) -> List<Piece> {
  pieces.map(piece => Piece {
    ..piece,
    length: none,
    fallbacks: piece.fallbacks.map(fallback => Fallback { ..fallback, length: none }),
  })
}

// A piece that's declared with a length of 0 is squeezed in any window, so this gives it 1.
pub fn with_some_pixels(pieces: [Piece]) -> List<Piece> {
  pieces.map(piece => if piece.length == 0 { Piece { ..piece, length: 1 } } else { piece })
}

pub fn Scene.minimum_size(self) -> Minimum { Minimum { width: @minimum.0, height: @minimum.1 } }

pub fn Scene.layout(self) -> Layout { arrange(@window(), @pieces(), @minimum_size()) }

pub fn SmallBox.frame(self) -> Rect {
  Rect(@left - 3, @top - 3, @left - 3 + @width, @top - 3 + @height)
}

pub fn SmallBox.ignored(self) -> Ignored { @ignores else Ignored {} }

pub fn pixels(rect: Rect) -> List<(Int, Int)> {
  var found = List<(Int, Int)>()
  for x in rect.left..rect.right {
    for y in rect.top..rect.bottom { found.push((x, y)) }
  }

  found
}

pub fn heeds(ignored: Ignored, kind: Kind, edge: Edge) -> Bool {
  not ignored.kinds.has(kind) and not ignored.edges.has(edge)
}

pub fn is_hinge(notch: Notch, window: Window) -> Bool {
  notch.depth >= depth_from(notch.edge, window)
}

pub fn without_hinges(window: Window) -> Window {
  Window { ..window, notches: window.notches.filter(notch => not is_hinge(notch, window)) }
}
