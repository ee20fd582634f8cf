// Finds the part of a box that's clear of some obstructions.

part proofs/clearing

must only panic explicitly

import ./geometry { Edge, Rect }
import ./window { Obstruction }

pub spec fn is_clear(rect: Rect, obstructions: [Obstruction]) -> Bool {
  every obstruction in obstructions { not rect.overlaps(obstruction.rect) }
}

// Whether `room` has some of the box's pixels, and none that are obstructed.
pub spec fn is_free(room: Rect, box: Rect, obstructions: [Obstruction]) -> Bool {
  box.contains(room) and not room.is_empty() and is_clear(room, obstructions)
}

// Whether one side of `clear` is as far out as it can go: at the box's side, or against an
// obstruction.
pub spec fn is_tight(clear: Rect, edge: Edge, box: Rect, obstructions: [Obstruction]) -> Bool {
  clear.side(edge) == box.side(edge)
    or any obstruction in obstructions { clear.is_against(obstruction.rect, edge) }
}

// Whether clearing it from its own edge would leave nothing of the box.
pub spec fn runs_through(obstruction: Obstruction, box: Rect) -> Bool {
  box.overlaps(obstruction.rect)
    and obstruction.rect.far_side(obstruction.edge) >= box.far_side(obstruction.edge)
}

// Whether `room` is a part of the box that's below what reaches it from the top, above what reaches
// it from the bottom, and so on, and is beside whatever runs through it.
pub spec fn is_safe(room: Rect, box: Rect, obstructions: [Obstruction]) -> Bool {
  box.contains(room) and not room.is_empty() and every obstruction in obstructions {
    if runs_through(obstruction, box) {
      not room.overlaps(obstruction.rect)
    } else {
      not box.overlaps(obstruction.rect) or room.is_past(obstruction.rect, obstruction.edge)
    }
  }
}

pub spec fn none_runs_through(obstructions: [Obstruction], box: Rect) -> Bool {
  every obstruction in obstructions { not runs_through(obstruction, box) }
}

pub spec fn at_most_one_runs_through(obstructions: [Obstruction], box: Rect) -> Bool {
  every one in obstructions {
    every other in obstructions {
      if runs_through(one, box) and runs_through(other, box) { one == other }
    }
  }
}

// Whether `rect` reaches, on every side, either the side of the box or the line where another
// obstruction ends.
pub spec fn is_wedged(rect: Rect, box: Rect, obstructions: [Obstruction]) -> Bool {
  box.overlaps(rect) and every edge: Edge {
    rect.side(edge) <= box.side(edge) or any other in obstructions {
      box.overlaps(other.rect)
        and rect.side(edge) <= other.rect.far_side(edge) < rect.far_side(edge)
    }
  }
}

// Each side is either the box's, or in line with the end of an obstruction.
spec fn is_cut_at(clear: Rect, box: Rect, obstructions: [Obstruction]) -> Bool {
  every edge: Edge {
    clear.side(edge) == box.side(edge) or any obstruction in obstructions {
      box.overlaps(obstruction.rect) and clear.side(edge) == obstruction.rect.far_side(edge)
    }
  }
}

// Each side has moved in only for an obstruction from that edge, and no farther than it reaches.
pub spec fn pads_only_own_edges(clear: Rect, box: Rect, obstructions: [Obstruction]) -> Bool {
  every edge: Edge {
    clear.side(edge) == box.side(edge) or any obstruction in obstructions {
      obstruction.edge == edge
        and box.overlaps(obstruction.rect)
        and clear.side(edge) <= obstruction.rect.far_side(edge)
    }
  }
}

// Each obstruction is cleared from its own edge, as people expect, even if another side would lose
// less room. The result is empty if one of them covers all that the others left of the box.
pub fn clear_part(box: Rect, obstructions: [Obstruction]) -> Rect {
  claim box.contains(result) and is_clear(result, obstructions)
  claim if is_clear(box, obstructions) { result == box }
  claim result.is_empty() or every edge: Edge { is_tight(result, edge, box, obstructions) }

  // It keeps every pixel that clearing each obstruction from its own edge would leave.
  claim if none_runs_through(obstructions, box) {
    every room: Rect {
      if is_safe(room, box, obstructions) {
        result.contains(room) and pads_only_own_edges(result, box, obstructions)
      }
    }
  }

  // If that would leave nothing for just one of them, it takes the roomiest side of that one.
  claim if at_most_one_runs_through(obstructions, box) {
    every room: Rect {
      if is_safe(room, box, obstructions) { result.pixels() >= room.pixels() }
    }
  } by {
    spec stepped = step_around(pad_from_own_edges(box, obstructions), obstructions)
    a_part_is_no_larger(stepped, result)
    prove every room: Rect {
      if is_safe(room, box, obstructions) { stepped.pixels() >= room.pixels() }
    } by {
      one_step_finds_the_most_room(room, box, obstructions)
    }
  }

  // However many there are, it gives up only if one of them leaves no way around.
  claim if result.is_empty() and not box.is_empty() {
    any obstruction in obstructions { is_wedged(obstruction.rect, box, obstructions) }
  }

  // However many run through it, it finds the most room that there is beside them.
  claim every room: Rect {
    if is_safe(room, box, obstructions) { result.pixels() >= room.pixels() }
  }

  // It's never left with nothing while any of it is free.
  claim every room: Rect {
    if is_free(room, box, obstructions) { not result.is_empty() }
  }

  var clear = step_around(pad_from_own_edges(box, obstructions), obstructions)
  if clear.is_empty() { return clear }

  // One side's padding can make another's needless, as when a banner hides a rounded corner.
  clear = widen(clear, :left, box, obstructions)
  clear = widen(clear, :right, box, obstructions)
  clear = widen(clear, :top, box, obstructions)
  widen(clear, :bottom, box, obstructions)
}

// Passes over any obstruction whose padding would use up the box.
fn pad_from_own_edges(box: Rect, obstructions: [Obstruction]) -> Rect {
  claim box.contains(result) and pads_only_own_edges(result, box, obstructions)
  claim result.is_empty() == box.is_empty() and is_cut_at(result, box, obstructions)
  claim if is_clear(box, obstructions) { result == box }
  claim every room: Rect {
    if is_safe(room, box, obstructions) {
      result.contains(room) and every obstruction in obstructions {
        runs_through(obstruction, box) or not result.overlaps(obstruction.rect)
      }
    }
  }

  var clear = box
  for obstruction in obstructions {
    rest = past(clear, obstruction, obstruction.edge)
    if not rest.is_empty() { clear = rest }
  }

  clear
}

// Clears each obstruction from the side that leaves the most room. That's how a thin scroll bar is
// shortened at a rounded corner, and how a status bar's contents get beside the notch.
fn step_around(box: Rect, obstructions: [Obstruction]) -> Rect {
  claim box.contains(result) and is_clear(result, obstructions)
  claim if is_clear(box, obstructions) { result == box }
  claim if result.is_empty() and not box.is_empty() {
    any obstruction in obstructions { is_wedged(obstruction.rect, box, obstructions) }
  }

  claim every one in obstructions {
    is_alone = every other in obstructions { box.overlaps(other.rect) == (other == one) }
    if is_alone { result == largest_part_beside(box, one) }
  }

  var clear = box
  for obstruction in obstructions {
    invariant clear.is_empty() or is_cut_at(clear, box, obstructions)

    if clear.overlaps(obstruction.rect) { clear = largest_part_beside(clear, obstruction) }
  }

  clear
}

fn largest_part_beside(box: Rect, obstruction: Obstruction) -> Rect {
  claim box.contains(result) and not result.overlaps(obstruction.rect)
  claim result.is_empty() == (box.is_empty() or obstruction.rect.contains(box))
  claim result.is_empty() or every edge: Edge {
    result.side(edge) == box.side(edge) or result.side(edge) == obstruction.rect.far_side(edge)
  }

  claim every edge: Edge { result.pixels() >= past(box, obstruction, edge).pixels() }

  var largest = past(box, obstruction, obstruction.edge)

  // In this order, a tie keeps the upper or the left part.
  edges = [Edge.bottom, :right, :top, :left]
  for at, edge in edges {
    invariant every i in 0..at {
      largest.pixels() >= past(box, obstruction, edges[i]).pixels()
    }

    part = past(box, obstruction, edge)
    if pixel_count(part) > pixel_count(largest) { largest = part }
  }

  largest
}

// Moves one side of `clear` back out, until it meets an obstruction or the side of the box.
fn widen(clear: Rect, edge: Edge, box: Rect, obstructions: [Obstruction]) -> Rect {
  require box.contains(clear)
  proved require is_clear(clear, obstructions) and not clear.is_empty()

  claim box.contains(result) and result.contains(clear) and is_clear(result, obstructions)
  claim is_tight(result, edge, box, obstructions)
  claim every other: Edge { other == edge or result.side(other) == clear.side(other) }

  var wider = match edge {
    :top => Rect { ..clear, top: box.top }
    :bottom => Rect { ..clear, bottom: box.bottom }
    :left => Rect { ..clear, left: box.left }
    :right => Rect { ..clear, right: box.right }
  }

  for obstruction in obstructions { wider = past(wider, obstruction, edge) }
  wider
}

// What's left of the box once the side at `edge` has moved in past the obstruction.
fn past(box: Rect, obstruction: Obstruction, edge: Edge) -> Rect {
  box.split(edge, box.reach_of(obstruction.rect, edge)).rest
}

fn pixel_count(rect: Rect) -> i128 {
  claim result == rect.pixels()

  i128(rect.width()) * rect.height()
}
