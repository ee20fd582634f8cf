// Arranges bars, drawers and overlays along a window's edges, and works out the padding that keeps
// a box clear of notches, rounded corners and the keyboard.

pub module

part guarantees

must only panic explicitly

import ./src/area
import ./src/clearing { clear_part, is_clear }
import ./src/geometry
import ./src/ranking {
  Selection, are_highest_first, have_distinct_names, hide_from, is_ranked, outranks,
}
import ./src/stacking {
  are_apart, are_just_deep_enough, are_outermost_first, are_stacked, room_left, stack,
}
import ./src/window as windows { is_hinge }

pub type Length = geometry.Length
pub type Coordinate = geometry.Coordinate
pub type Edge = geometry.Edge
pub type Insets = geometry.Insets
pub type Rect = geometry.Rect

pub type Window = windows.Window
pub type Notch = windows.Notch
pub type Span = windows.Span
pub type Radii = windows.Radii
pub type Kind = windows.Kind
pub type Obstruction = windows.Obstruction

pub type Area = area.Area
pub type Ignored = area.Ignored

pub type Piece = stacking.Piece
pub type Mode = stacking.Mode
pub type Placed = stacking.Placed
pub type DuplicateName = ranking.DuplicateName

pub type Corner = top_left | top_right | bottom_left | bottom_right

// The least room that the content needs inside its padding. It always needs at least one pixel.
pub data Minimum { width: Length = 0, height: Length = 0 }

pub type Layout {
  pub readonly window: Window,
  pub readonly minimum: Minimum,
  // The pieces that reserve room, highest priority first.
  pub readonly bars: List<Placed>,
  // The pieces that float, highest priority first. They stack within the content's frame.
  pub readonly overlays: List<Placed>,
  // Its frame is what the bars leave, and its padding clears the window's obstructions. It runs
  // under the overlays, and leaves those for its children to clear.
  pub readonly content: Area,
  // The names of the pieces that were hidden, lowest priority first.
  pub readonly hidden: List<Text>,
}
  claim are_apart(@bars) and @window.frame().contains(@content.frame)
  claim every bar in @bars {
    @window.frame().contains(bar.area.frame) and not bar.area.frame.overlaps(@content.frame)
  }
  claim are_apart(@overlays)
  claim every overlay in @overlays { @content.frame.contains(overlay.area.frame) }
  claim every bar in @bars { bar.piece.mode == :reserves }
  claim every overlay in @overlays { overlay.piece.mode == :floats }
  claim are_stacked(@bars, @window.frame()) and are_stacked(@overlays, @content.frame)
  claim @content.frame == room_left(@window.frame(), @bars)
  claim are_outermost_first(@bars) and are_outermost_first(@overlays)

// Places the pieces. While the layout would be cramped, it hides optional ones, lowest priority
// first.
pub fn arrange(window: Window, pieces: [Piece], minimum: Minimum = Minimum {}) -> Layout
    fails DuplicateName {
  claim fails == not have_distinct_names(pieces)
  claim if fails DuplicateName { name } { ranking.is_used_twice(name, pieces) }
  claim if succeeds { result.window == window and result.minimum == minimum }
  claim if succeeds { result.avoids(window.obstructions()) }
  claim if succeeds { result.clears_each_once(window.obstructions()) }
  claim if succeeds {
    result.has_exact_depths(window.obstructions().filter(one => not is_hinge(one, window)))
  }

  claim if succeeds {
    result.accounts_for(pieces) and result.hides_in_order(pieces)
  }

  claim if succeeds {
    are_highest_first(result.bars.map(bar => bar.piece), pieces)
      and are_highest_first(result.overlays.map(overlay => overlay.piece), pieces)
      and ranking.are_named_lowest_first(result.hidden, pieces)
  }

  claim if succeeds and result.is_cramped() {
    every one in result.placed() { not one.piece.is_optional }
  }

  // The content never vanishes unannounced, or for the sake of an optional piece.
  claim if succeeds and result.content.clear.is_empty() {
    result.is_cramped() and every one in result.placed() { not one.piece.is_optional }
  }

  // Nothing is hidden while there's room for it.
  claim if succeeds {
    every at, piece in ranking.highest_first(pieces) {
      if result.hidden.has(piece.name) {
        lay_out(window, hide_from(ranking.highest_first(pieces), at + 1), minimum).is_cramped()
      }
    }
  }

  // Nor is anything hidden for a squeeze that hiding can't cure.
  claim if succeeds {
    every at, piece in ranking.highest_first(pieces) {
      if result.hidden.has(piece.name) {
        lay_out(window, hide_from(ranking.highest_first(pieces), at + 1), minimum)
          .is_worth_hiding_for(
            result,
            lay_out(window, hide_from(ranking.highest_first(pieces), 0), minimum),
          )
      }
    }
  }

  ranking.check_names(pieces)
  ranked = ranking.highest_first(pieces)
  cutoff = find_cutoff(window, ranked, minimum)
  proof ranking.hiding_keeps_the_order(ranked, cutoff, pieces)
  lay_out(window, hide_from(ranked, cutoff), minimum)
}

// Each piece is either placed or named as hidden, and only an optional one is hidden.
spec fn Layout.accounts_for(self, pieces: [Piece]) -> Bool {
  @placed().size + @hidden.size == pieces.size and every piece in pieces {
    is_placed = any one in @placed() { one.piece == piece }
    if @hidden.has(piece.name) { piece.is_optional and not is_placed } else { is_placed }
  }
}

// No piece is hidden while an optional one of lower priority is shown, or a later one that ties.
spec fn Layout.hides_in_order(self, pieces: [Piece]) -> Bool {
  every piece in pieces {
    every shown in @placed() {
      if @hidden.has(piece.name) and shown.piece.is_optional {
        piece.priority <= shown.piece.priority and outranks(shown.piece, piece, pieces)
      }
    }
  }
}

// Its content is too small, or it squeezes a bar that the chosen layout doesn't, or that the one
// with no optional pieces doesn't.
spec fn Layout.is_worth_hiding_for(self, chosen: Layout, bare: Layout) -> Bool {
  not @content_fits() or any bar in @bars {
    bar.is_squeezed() and not (chosen.squeezes(bar.piece.name) and bare.squeezes(bar.piece.name))
  }
}

spec fn Layout.squeezes(self, name: Str) -> Bool {
  any bar in @bars { bar.piece.name == name and bar.is_squeezed() }
}

spec fn Layout.placed(self) -> [Placed] { @bars + @overlays }

spec fn Layout.avoids(self, obstructions: [Obstruction]) -> Bool {
  is_clear(@content.clear, obstructions) and every one in @placed() { one.avoids(obstructions) }
}

// The content pads for all the obstructions, and leaves just the overlays to its children. A piece
// leaves just what it ignores.
spec fn Layout.clears_each_once(self, obstructions: [Obstruction]) -> Bool {
  @content.clear == clear_part(@content.frame, obstructions)
    and @content.uncleared == @overlays.map(overlay => overlay.obstruction())
    and every one in @placed() { one.area.clears(obstructions, one.piece.ignores) }
}

spec fn Layout.has_exact_depths(self, obstructions: [Obstruction]) -> Bool {
  are_just_deep_enough(@bars, @window.frame(), obstructions)
    and are_just_deep_enough(@overlays, @content.frame, obstructions)
}

// The rank from which optional pieces have to be hidden. It tries each in turn and doesn't bisect,
// since hiding one piece can move another onto an obstruction, and so leave less room.
fn find_cutoff(window: Window, ranked: [Piece], minimum: Minimum) -> Size {
  proved require is_ranked(ranked) and have_distinct_names(ranked)

  claim result <= ranked.size
  claim result == 0 or not lay_out(window, hide_from(ranked, result), minimum).is_cramped()

  // Each hidden piece wouldn't fit even after all those below it had gone.
  claim every at in result..ranked.size {
    if ranked[at].is_optional {
      lay_out(window, hide_from(ranked, at + 1), minimum).is_cramped()
    }
  }

  for at, piece in reverse ranked {
    if piece.is_optional and not lay_out(window, hide_from(ranked, at + 1), minimum).is_cramped() {
      return at + 1
    }
  }

  0
}

fn lay_out(window: Window, selection: Selection, minimum: Minimum) -> Layout {
  claim result.window == window and result.minimum == minimum and result.hidden == selection.hidden
  claim result.avoids(window.obstructions())
  claim result.clears_each_once(window.obstructions())
  claim result.has_exact_depths(window.obstructions().filter(one => not is_hinge(one, window)))
  claim result.bars.map(bar => bar.piece)
    == selection.shown.filter(piece => piece.mode == :reserves)
  claim result.overlays.map(overlay => overlay.piece)
    == selection.shown.filter(piece => piece.mode == :floats)
  claim result.placed().size == selection.shown.size
  claim every one in result.placed() { selection.shown.has(one.piece) }
  claim every piece in selection.shown {
    any one in result.placed() { one.piece == piece }
  }

  Selection { shown, hidden } = selection
  proof each_reserves_or_floats(shown)
  obstructions = window.obstructions()
  deepening = obstructions.filter(one => not is_hinge(one, window))
  bars =
    stack(window.frame(), shown.filter(piece => piece.mode == :reserves), obstructions, deepening)
  overlays =
    stack(bars.rest, shown.filter(piece => piece.mode == :floats), obstructions, deepening).placed
  content = content_area(bars.rest, obstructions, overlays)
  Layout { window, minimum, bars: bars.placed, overlays, content, hidden }
}

fn content_area(frame: Rect, take obstructions: List<Obstruction>, overlays: [Placed]) -> Area {
  proved require every obstruction in obstructions { obstruction.kind != :overlay }
  proved require every overlay in overlays { overlay.piece.mode == :floats }

  claim result.frame == frame and result.clear == clear_part(frame, obstructions)
  claim is_clear(result.clear, obstructions)
  claim result.uncleared == overlays.map(overlay => overlay.obstruction())

  ignored = Ignored { kinds: [:overlay] }
  floating = overlays.map(overlay => overlay.obstruction())
  proof area.ignoring_splits_them(obstructions, floating, ignored)
  Area(frame, obstructions + floating, ignored)
}

proof fn each_reserves_or_floats(pieces: [Piece]) {
  claim pieces.size
    == pieces.filter(piece => piece.mode == :reserves).size
      + pieces.filter(piece => piece.mode == :floats).size
}

// Whether the content has no pixels or less than its minimum, or a bar has less than its thickness.
pub fn Layout.is_cramped(self) -> Bool {
  spec bars_fit = every bar in @bars { bar.has_its_thickness() }

  claim result == not (@content_fits() and bars_fit)

  not @content_fits() or @bars.any(bar => bar.is_squeezed())
}

fn Layout.content_fits(self) -> Bool {
  claim result == @content.clear.has_room_for(max(@minimum.width, 1), max(@minimum.height, 1))

  not @content.clear.is_empty()
    and @content.clear.width() >= @minimum.width
    and @content.clear.height() >= @minimum.height
}

// Returns none if the piece is hidden, or was never declared.
pub fn Layout.find(self, name: Str) -> read Placed? {
  claim (result is none) == every one in @placed() { one.piece.name != name }
  claim if result is some(found) { found.piece.name == name and @placed().has(found) }

  @bars.first_where(bar => bar.piece.name == name)
    else @overlays.first_where(overlay => overlay.piece.name == name)
}

// Places a box whose only parent is the window, such as a popover, or a list that scrolls under the
// bars. It clears the pieces as well as the window's own obstructions.
pub fn Layout.nest(self, frame: Rect, ignored: Ignored = Ignored {}) -> Area {
  claim result.frame == frame
  claim result.clears(@window.obstructions() + @placed().map(one => one.obstruction()), ignored)

  // What's drawn in it is under nothing, apart from what it ignores.
  claim every obstruction in @window.obstructions() {
    ignored.has(obstruction) or not result.clear.overlaps(obstruction.rect)
  }

  claim every one in @placed() {
    ignored.has(one.obstruction()) or not result.clear.overlaps(one.area.frame)
  }

  var obstructions = @window.obstructions()
  for bar in @bars { obstructions.push(bar.obstruction()) }
  for overlay in @overlays { obstructions.push(overlay.obstruction()) }
  prove obstructions == @window.obstructions() + @placed().map(one => one.obstruction())
  Area(frame, obstructions, ignored)
}

// The name of the bar that covers one of the window's corners, or none if no bar does.
pub fn Layout.corner_owner(self, corner: Corner) -> Str? {
  claim (result is none) == every bar in @bars { not @is_in_corner(bar.area.frame, corner) }
  claim every bar in @bars {
    if @is_in_corner(bar.area.frame, corner) { result is some(name) and name == bar.piece.name }
  }

  (x, y) = match corner {
    :top_left => (0, 0)
    :top_right => (@window.width - 1, 0)
    :bottom_left => (0, @window.height - 1)
    :bottom_right => (@window.width - 1, @window.height - 1)
  }

  owner = try @bars.first_where(bar => bar.area.frame.has_pixel(x, y))
  owner.piece.name
}

spec fn Layout.is_in_corner(self, rect: Rect, corner: Corner) -> Bool {
  not rect.is_empty()
    and rect.side(corner.across()) == @window.frame().side(corner.across())
    and rect.side(corner.down()) == @window.frame().side(corner.down())
}

// The two edges that meet at a corner.
spec fn Corner.across(self) -> Edge {
  if self is :top_left | :top_right { :top } else { :bottom }
}

spec fn Corner.down(self) -> Edge {
  if self is :top_left | :bottom_left { :left } else { :right }
}
