// A box and its padding. It hands down to its children only the obstructions that it didn't clear.

must only panic explicitly

import ./clearing { clear_area, is_clear, is_tight, pads_only_for_overlaps }
import ./geometry { Edge, Insets, Minimum, Rect }
import ./window { Ignored, Obstruction }

pub type Area {
  // The whole box, for its background.
  pub readonly frame: Rect,
  // What's inside its padding. It's empty if none of the frame is free.
  pub readonly clear: Rect,
  // What its children may still have to pad for.
  pub readonly uncleared: List<Obstruction>,
}
  claim @frame.contains(@clear)

// It pads for the obstructions that it doesn't ignore, and leaves just the others to its children.
pub spec fn Area.clears(self, obstructions: [Obstruction], ignored: Ignored) -> Bool {
  opaque

  avoided = obstructions.filter(obstruction => not ignored.has(obstruction))
  clear_area(@frame, avoided) returns _
    and @clear == clear_area(@frame, avoided)
    and @uncleared == obstructions.filter(obstruction => ignored.has(obstruction))
}

// A box with no parent. A layout makes these, so call it only to bring obstructions of your own.
pub fn Area.new(frame: Rect, obstructions: [Obstruction], ignored: Ignored) -> Area {
  spec avoided = obstructions.filter(obstruction => not ignored.has(obstruction))

  claim result.frame == frame and result.clear == clear_area(frame, avoided)
  claim result.uncleared == obstructions.filter(obstruction => ignored.has(obstruction))
  claim result.clears(obstructions, ignored)
  claim pads_only_for_overlaps(result.clear, frame, obstructions) by {
    // Without this step, the search only sometimes finds the proof.
    clearing.tight_padding_is_for_overlaps(result.clear, frame, avoided, obstructions)
  }

  Area {
    frame,
    clear: clear_area(frame, obstructions.filter(obstruction => not ignored.has(obstruction))),
    uncleared: obstructions.filter(obstruction => ignored.has(obstruction)),
  }
}

// The content is the only box that has a minimum. It leaves just the overlays to its children.
pub fn for_content(
  frame: Rect,
  obstructions: [Obstruction],
  minimum: Minimum,
  take overlays: List<Obstruction>,
) -> Area {
  claim result.frame == frame and result.clear == clear_area(frame, obstructions, minimum)
  claim is_clear(result.clear, obstructions)
  claim result.uncleared == old overlays

  Area { frame, clear: clear_area(frame, obstructions, minimum), uncleared: overlays }
}

pub fn Area.padding(self) -> Insets {
  claim result.left >= 0 and @frame.left + result.left == @clear.left
  claim result.top >= 0 and @frame.top + result.top == @clear.top
  claim result.right >= 0 and @frame.right - result.right == @clear.right
  claim result.bottom >= 0 and @frame.bottom - result.bottom == @clear.bottom

  Insets {
    left: @clear.left - @frame.left,
    top: @clear.top - @frame.top,
    right: @frame.right - @clear.right,
    bottom: @frame.bottom - @clear.bottom,
  }
}

// Places a child, whose frame is in the window's coordinates. It isn't padded for anything that
// this area has cleared, even where it sticks out, as a scrolled list's rows do.
pub fn Area.nest(self, frame: Rect, ignored: Ignored = Ignored {}) -> Area {
  spec avoided = @uncleared.filter(obstruction => not ignored.has(obstruction))

  claim result.frame == frame and is_clear(result.clear, avoided)
  claim result.clears(@uncleared, ignored)
  claim pads_only_for_overlaps(result.clear, frame, @uncleared)
  claim if is_clear(frame, avoided) { result.clear == frame }
  claim result.clear.is_empty() or every edge: Edge { is_tight(result.clear, edge, frame, avoided) }
  claim result.uncleared == @uncleared.filter(obstruction => ignored.has(obstruction))

  Area(frame, @uncleared, ignored)
}

// A child gets the padding that it would if whatever its parent cleared had never been there.
pub proof fn nothing_is_padded_for_twice(
  outer: Area,
  parent_frame: Rect,
  parent_ignores: Ignored,
  child_frame: Rect,
  child_ignores: Ignored,
) {
  spec child = outer.nest(parent_frame, parent_ignores).nest(child_frame, child_ignores)
  spec left_to_child = outer.uncleared.filter(obstruction => parent_ignores.has(obstruction))

  claim child.padding() == Area(child_frame, left_to_child, child_ignores).padding()
  claim if parent_ignores == Ignored {} { child.padding() == Insets {} }
}
