// Arranges bars, drawers and overlays along a window's edges, and works out the padding that keeps
// a box clear of notches, rounded corners and the keyboard.

pub module

part guarantees, src/laying_out, src/choosing, src/curing, src/settling, src/proofs/choosing

must only panic explicitly

import ./src/area
import ./src/clearing { clear_area, is_clear, is_part, pads_only_for_overlaps }
import ./src/declarations { Choice }
import ./src/geometry { share_of_minimum }
import ./src/ranking {
  Selection, are_named_lowest_first, are_shown_highest_first, have_distinct_names, outranks, select,
}
import ./src/stacking {
  are_apart, are_in_place, are_just_deep_enough, are_outermost_first, are_stacked, choice_of,
  room_left, stack,
}
import ./src/surroundings { Surroundings, deepening }
import ./src/ways { Way, differ_only_in_overlays, floats, is_bare, is_better, is_preferred, is_way }
import ./src/window as windows

pub type Length = geometry.Length
pub type Coordinate = geometry.Coordinate
pub type Edge = geometry.Edge
pub type Insets = geometry.Insets
pub type Rect = geometry.Rect
pub type Minimum = geometry.Minimum

pub type Window = windows.Window
pub type Notch = windows.Notch
pub type Span = windows.Span
pub type Radii = windows.Radii
pub type Kind = windows.Kind
pub type Obstruction = windows.Obstruction
pub type Ignored = windows.Ignored

pub type Area = area.Area

pub type Piece = declarations.Piece
pub type Fallback = declarations.Fallback
pub type NewLength = declarations.NewLength
pub type Mode = declarations.Mode
pub type Placed = stacking.Placed
pub type DuplicateName = ranking.DuplicateName
pub type TooManyForms = ways.TooManyForms

pub type Corner = top_left | top_right | bottom_left | bottom_right

pub type Layout {
  pub readonly window: Window,
  pub readonly minimum: Minimum,
  // The pieces that reserve room, highest priority first.
  pub readonly bars: List<Placed>,
  // The pieces that float, highest priority first. They stack within the content's frame.
  pub readonly overlays: List<Placed>,
  // Its frame is what the bars leave, and its padding clears the window's obstructions, on the
  // screen that gives it the most of its minimum. It runs under the overlays, and leaves those for
  // its children to clear.
  pub readonly content: Area,
  // The names of the pieces that were hidden, lowest priority first.
  pub readonly hidden: List<Text>,
}
  claim are_apart(@bars) and @window.frame().contains(@content.frame)
  claim every bar in @bars {
    @window.frame().contains(bar.area.frame) and not bar.area.frame.overlaps(@content.frame)
  }
  claim are_apart(@overlays)
  claim every overlay in @overlays { @content.frame.contains(overlay.area.frame) }
  claim every bar in @bars { bar.piece.mode == :reserves }
  claim every overlay in @overlays { overlay.piece.mode == :floats }
  claim are_stacked(@bars, @window.frame()) and are_stacked(@overlays, @content.frame)
  claim are_in_place(@bars, @window.frame(), @window)
  claim are_in_place(@overlays, @content.frame, @window)
  claim @content.frame == room_left(@window.frame(), @bars)
  claim are_outermost_first(@bars) and are_outermost_first(@overlays)

// Places the pieces in the best way that isn't cramped. The lowest piece gives way first: it tries
// its fallbacks in order, and is then hidden if it's optional. README.md says what happens if no
// way fits.
pub fn arrange(window: Window, pieces: [Piece], minimum: Minimum = Minimum {}) -> Layout
    fails DuplicateName | TooManyForms {
  spec asked = Request(window, pieces, minimum)

  claim fails == not can_be_arranged(pieces)
  claim if fails TooManyForms(_) { have_distinct_names(pieces) }
  claim if fails DuplicateName { name } { ranking.is_used_twice(name, pieces) }
  claim if succeeds { result.window == window and result.minimum == minimum }
  claim if succeeds { result.avoids(window.obstructions()) }
  claim if succeeds { result.clears_each_once(window.obstructions()) }
  claim if succeeds { result.has_exact_depths(deepening(window.obstructions())) }

  claim if succeeds {
    result.accounts_for(pieces) and result.hides_in_order(pieces)
  }

  claim if succeeds {
    are_shown_highest_first(result.bars.map(bar => choice_of(bar)), pieces)
      and are_shown_highest_first(result.overlays.map(overlay => choice_of(overlay)), pieces)
      and are_named_lowest_first(result.hidden, pieces)
  }

  // Apart from its overlays' forms, it's the way that `choose_way` claims to be the answer.
  claim if succeeds {
    chosen = choose_way(asked).layout
    result.bars == chosen.bars
      and result.hidden == chosen.hidden
      and result.content.clear == chosen.content.clear
  }

  // It's cramped only if every way is.
  claim if succeeds and result.is_cramped() {
    every way: Way {
      if is_way(way, asked.ranked) { asked.lay_out(way).is_cramped() }
    }
  }

  claim if succeeds and result.is_cramped() {
    result.is_beyond_help(asked) or every one in result.placed() { not one.piece.is_optional }
  }

  // The content never vanishes unannounced, or for the sake of an optional piece.
  claim if succeeds and result.content.clear.is_empty() {
    result.is_cramped() and every one in result.placed() { not one.piece.is_optional }
  }

  ranking.check_names(pieces)
  ways.check_forms(pieces)
  request = Request(window, pieces, minimum)
  chosen = choose_way(request)
  spec chosen_way = chosen.way
  settled = settle_overlays(request, chosen)
  proof overlays_move_no_bar(request, chosen_way, settled.way)
  proof a_way_keeps_the_order(window, pieces, minimum, settled.way)
  settled.layout
}

spec fn can_be_arranged(pieces: [Piece]) -> Bool {
  have_distinct_names(pieces) and ways.combinations(pieces) <= 1024
}

// Each piece is either placed in one of its forms or named as hidden, and only an optional one is
// hidden.
spec fn Layout.accounts_for(self, pieces: [Piece]) -> Bool {
  @placed().size + @hidden.size == pieces.size and every piece in pieces {
    if @hidden.has(piece.name) {
      piece.is_optional and every one in @placed() { one.piece.name != piece.name }
    } else {
      any one in @placed() { one.is_form_of(piece) }
    }
  }
}

// No piece is hidden while an optional one of lower priority is shown, or a later one that ties.
spec fn Layout.hides_in_order(self, pieces: [Piece]) -> Bool {
  every piece in pieces {
    every shown in pieces {
      if @hidden.has(piece.name) and shown.is_optional and not @hidden.has(shown.name) {
        outranks(shown, piece, pieces)
      }
    }
  }
}

spec fn Layout.placed(self) -> [Placed] { @bars + @overlays }

spec fn Layout.avoids(self, obstructions: [Obstruction]) -> Bool {
  is_clear(@content.clear, obstructions) and every one in @placed() { one.avoids(obstructions) }
}

// The content pads for all the obstructions, and leaves just the overlays to its children. A piece
// leaves just what it ignores.
spec fn Layout.clears_each_once(self, obstructions: [Obstruction]) -> Bool {
  @content.clear == clear_area(@content.frame, obstructions, @minimum)
    and @content.uncleared == @overlays.map(overlay => overlay.obstruction())
    and every one in @placed() { one.area.clears(obstructions, one.piece.ignores) }
}

spec fn Layout.has_exact_depths(self, obstructions: [Obstruction]) -> Bool {
  are_just_deep_enough(@bars, @window.frame(), obstructions)
    and are_just_deep_enough(@overlays, @content.frame, obstructions)
}

// Whether the content has no pixels or less than its minimum, or a bar has less than its thickness.
pub fn Layout.is_cramped(self) -> Bool {
  spec bars_fit = every bar in @bars { bar.has_its_thickness() }

  claim result == not (@content_fits() and bars_fit)

  not @content_fits() or @bars.any(bar => bar.is_squeezed())
}

fn Layout.content_fits(self) -> Bool {
  claim result == @content.clear.has_room_for(max(@minimum.width, 1), max(@minimum.height, 1))

  not @content.clear.is_empty()
    and @content.clear.width() >= @minimum.width
    and @content.clear.height() >= @minimum.height
}

// Returns none if the piece is hidden, or was never declared.
pub fn Layout.find(self, name: Str) -> read Placed? {
  claim (result is none) == every one in @placed() { one.piece.name != name }
  claim if result is some(found) { found.piece.name == name and @placed().has(found) }

  @bars.first_where(bar => bar.piece.name == name)
    else @overlays.first_where(overlay => overlay.piece.name == name)
}

// Places a box whose only parent is the window, such as a popover, or a list that scrolls under the
// bars. It clears the pieces as well as the window's own obstructions.
pub fn Layout.nest(self, frame: Rect, ignored: Ignored = Ignored {}) -> Area {
  spec everything = @window.obstructions() + @placed().map(one => one.obstruction())

  claim result.frame == frame
  claim result.clears(everything, ignored)

  // It isn't padded for a piece that it's only beside.
  claim pads_only_for_overlaps(result.clear, frame, everything)

  // What's drawn in it is under nothing, apart from what it ignores.
  claim every obstruction in @window.obstructions() {
    ignored.has(obstruction) or not result.clear.overlaps(obstruction.rect)
  }

  claim every one in @placed() {
    ignored.has(one.obstruction()) or not result.clear.overlaps(one.area.frame)
  }

  var obstructions = @window.obstructions()
  for bar in @bars { obstructions.push(bar.obstruction()) }
  for overlay in @overlays { obstructions.push(overlay.obstruction()) }
  prove obstructions == everything
  Area(frame, obstructions, ignored)
}

// The name of the bar that covers one of the window's corners, or none if no bar does.
pub fn Layout.corner_owner(self, corner: Corner) -> Str? {
  claim (result is none) == every bar in @bars { not @is_in_corner(bar.area.frame, corner) }
  claim every bar in @bars {
    if @is_in_corner(bar.area.frame, corner) { result is some(name) and name == bar.piece.name }
  }

  (x, y) = match corner {
    :top_left => (0, 0)
    :top_right => (@window.width - 1, 0)
    :bottom_left => (0, @window.height - 1)
    :bottom_right => (@window.width - 1, @window.height - 1)
  }

  owner = try @bars.first_where(bar => bar.area.frame.has_pixel(x, y))
  owner.piece.name
}

spec fn Layout.is_in_corner(self, rect: Rect, corner: Corner) -> Bool {
  rect.is_in_corner_of(@window.frame(), corner.across(), corner.down())
}

// The two edges that meet at a corner.
spec fn Corner.across(self) -> Edge {
  if self is :top_left | :top_right { :top } else { :bottom }
}

spec fn Corner.down(self) -> Edge {
  if self is :top_left | :bottom_left { :left } else { :right }
}
