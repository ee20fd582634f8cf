// Draws folding windows, pieces and boxes from a seed. A generated `Scene` seldom has room on both
// sides of a hinge, or a squeezed bar and room to spare.

import edgebars {
  Edge, Fallback, Ignored, Kind, Length, Minimum, Mode, NewLength, Notch, Piece, Radii, Rect, Span,
  Window,
}
import random

pub const side = 24

pub fn any_edge(edit rng: random.Rng) -> Edge { Edge.all[rng.below(4)] }

fn any_notch(edit rng: random.Rng, depth: Length, longest: Int) -> Notch {
  start = rng.below(side)
  Notch {
    edge: any_edge(edit rng),
    depth,
    span: Span { start, end: start + 1 + rng.below(longest) },
  }
}

pub fn any_folding_window(edit rng: random.Rng) -> Window {
  var notches = List<Notch>()
  for _ in 0..=rng.below(3) { notches.push(any_notch(edit rng, side + rng.below(2), 2)) }
  for _ in 0..rng.below(4) {
    depth = rng.below(10)
    notches.push(any_notch(edit rng, depth, 6))
  }

  Window {
    width: side,
    height: side,
    notches,
    corner_radii: Radii(rng.below(8)),
    keyboard_height: max(rng.below(30) - 15, 0),
  }
}

pub fn any_ignored(edit rng: random.Rng) -> Ignored {
  var ignored = Ignored {}
  if Kind.all.get(rng.below(15)) is some(kind) { ignored.kinds.push(kind) }
  if Edge.all.get(rng.below(8)) is some(edge) { ignored.edges.push(edge) }
  ignored
}

pub fn any_pieces(edit rng: random.Rng) -> List<Piece> {
  var pieces = List<Piece>()
  for at in 0..rng.below(4) {
    pieces.push(Piece {
      name: "{at}",
      edge: any_edge(edit rng),
      thickness: rng.below(5),
      length: Length.of(rng.below(30) - 15),
      mode: Mode.all[rng.below(2)],
      is_optional: rng.below(2) == 0,
      ignores: any_ignored(edit rng),
    })
  }

  pieces
}

pub fn any_minimum(edit rng: random.Rng) -> Minimum {
  Minimum { width: rng.below(16), height: rng.below(16) }
}

// It may stick out of the window on any side.
pub fn any_box(edit rng: random.Rng) -> Rect {
  Rect(rng.below(15) - 3, rng.below(15) - 3, 12 + rng.below(16), 12 + rng.below(16))
}

// The hinges are near the left edge, where most of the pieces are.
pub fn any_pieces_across_hinges(
  edit rng: random.Rng,
  most_fallbacks: Size,
  has_lengths: Bool,
) -> (Window, List<Piece>) {
  var window = Window { width: 20, height: 8 }, pieces = List<Piece>()
  for _ in 0..=rng.below(3) {
    start = rng.below(8)
    window.notches.push(Notch { edge: :top, depth: 8, span: Span { start, end: start + 1 } })
  }

  for at in 0..=rng.below(7) {
    pieces.push(Piece {
      name: "{at}",
      edge: if rng.below(2) == 0 { :left } else { Edge.all[rng.below(4)] },
      thickness: 1 + rng.below(3),
      priority: rng.below(3),
      mode: if rng.below(6) == 0 { :floats } else { :reserves },
      is_optional: rng.below(2) == 0,
    })
  }

  for _ in 0..rng.below(most_fallbacks + 1) {
    at = rng.below(pieces.size)
    pieces[at].fallbacks.push(Fallback {
      edge: Edge.all.get(rng.below(8)),
      thickness: Length.of(rng.below(7) - 2),
      mode: Mode.all.get(rng.below(5)),
    })
  }

  if has_lengths {
    for edit piece in pieces {
      piece.length = Length.of(rng.below(12) - 4)
      for edit fallback in piece.fallbacks {
        changes: List<NewLength> = [:pixels(rng.below(8)), :whole_edge]
        fallback.length = changes.get(rng.below(3))
      }
    }
  }

  (window, pieces)
}
