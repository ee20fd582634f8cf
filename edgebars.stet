// Arranges bars, drawers and overlays along a window's edges, and works out the padding that keeps
// a box clear of notches, rounded corners and the keyboard.

pub module

must only panic explicitly

import ./src/area
import ./src/clearing { is_clear }
import ./src/geometry
import ./src/stacking { are_apart, stack }
import ./src/window as windows

pub type Length = geometry.Length
pub type Coordinate = geometry.Coordinate
pub type Edge = geometry.Edge
pub type Insets = geometry.Insets
pub type Rect = geometry.Rect

pub type Window = windows.Window
pub type Notch = windows.Notch
pub type Span = windows.Span
pub type Radii = windows.Radii
pub type Kind = windows.Kind
pub type Obstruction = windows.Obstruction

pub type Area = area.Area
pub type Ignored = area.Ignored

pub type Piece = stacking.Piece
pub type Mode = stacking.Mode
pub type Placed = stacking.Placed

pub type Corner = top_left | top_right | bottom_left | bottom_right

// Pieces are looked up by name, so two can't share one.
pub data DuplicateName { name: Text }

DuplicateName is Shown {
  fn text(self) -> Text { "two pieces are named {@name}" }
}

pub type Layout {
  pub readonly window: Window,
  // The pieces that reserve room, highest priority first.
  pub readonly bars: List<Placed>,
  // The pieces that float, highest priority first. They stack within the content's frame.
  pub readonly overlays: List<Placed>,
  // Its frame is what the bars leave, and its padding clears the window's obstructions. It runs
  // under the overlays, and leaves those for its children to clear.
  pub readonly content: Area,
}
  claim are_apart(@bars) and @window.frame().contains(@content.frame)
  claim every bar in @bars {
    @window.frame().contains(bar.area.frame) and not bar.area.frame.overlaps(@content.frame)
  }
  claim are_apart(@overlays)
  claim every overlay in @overlays { @content.frame.contains(overlay.area.frame) }
  claim every bar in @bars { bar.piece.mode == :reserves }
  claim every overlay in @overlays { overlay.piece.mode == :floats }

pub fn arrange(window: Window, pieces: [Piece]) -> Layout fails DuplicateName {
  claim fails == not have_distinct_names(pieces)
  claim if succeeds {
    result.window == window and result.avoids(window.obstructions())
  }

  check_names(pieces)
  lay_out(window, highest_first(pieces))
}

spec fn have_distinct_names(pieces: [Piece]) -> Bool {
  every i in 0..pieces.size {
    every j in 0..i { pieces[i].name != pieces[j].name }
  }
}

spec fn Layout.placed(self) -> [Placed] { @bars + @overlays }

spec fn Layout.avoids(self, obstructions: [Obstruction]) -> Bool {
  is_clear(@content.clear, obstructions) and every one in @placed() { one.avoids(obstructions) }
}

fn check_names(pieces: [Piece]) {
  claim fails == not have_distinct_names(pieces)

  var seen = Set<Text>()
  for at, piece in pieces {
    invariant every name in seen {
      any i in 0..at { pieces[i].name == name }
    }

    if seen.has(piece.name) { fail DuplicateName { name: piece.name } }
    seen.add(piece.name)
  }
}

fn highest_first(pieces: [Piece]) -> List<Piece> {
  var ranked = copy pieces
  ranked.sort_with((a, b) => a.priority > b.priority)
  ranked
}

fn lay_out(window: Window, ranked: [Piece]) -> Layout {
  claim result.window == window and result.avoids(window.obstructions())

  obstructions = window.obstructions()
  bars = stack(window.frame(), ranked.filter(piece => piece.mode == :reserves), obstructions)
  overlays = stack(bars.rest, ranked.filter(piece => piece.mode == :floats), obstructions).placed
  over_content = obstructions + overlays.map(overlay => overlay.obstruction())
  content = Area(bars.rest, over_content, Ignored { kinds: [:overlay] })
  Layout { window, bars: bars.placed, overlays, content }
}

pub fn Layout.find(self, name: Str) -> read Placed? {
  @bars.first_where(bar => bar.piece.name == name)
    else @overlays.first_where(overlay => overlay.piece.name == name)
}

// Places a box whose only parent is the window, such as a popover, or a list that scrolls under the
// bars. It clears the pieces as well as the window's own obstructions.
pub fn Layout.nest(self, frame: Rect, ignored: Ignored = Ignored {}) -> Area {
  var obstructions = @window.obstructions()
  for bar in @bars { obstructions.push(bar.obstruction()) }
  for overlay in @overlays { obstructions.push(overlay.obstruction()) }
  Area(frame, obstructions, ignored)
}

// The name of the bar that covers one of the window's corners, or none if no bar does.
pub fn Layout.corner_owner(self, corner: Corner) -> Str? {
  (x, y) = match corner {
    :top_left => (0, 0)
    :top_right => (@window.width - 1, 0)
    :bottom_left => (0, @window.height - 1)
    :bottom_right => (@window.width - 1, @window.height - 1)
  }

  owner = try @bars.first_where(bar => bar.area.frame.has_pixel(x, y))
  owner.piece.name
}
