// Finds the part of a box that's clear of some obstructions.

part proofs/clearing

must only panic explicitly

import ./geometry { Edge, Minimum, Rect, share_of_minimum }
import ./window { Obstruction, is_hinge }

pub spec fn is_clear(rect: Rect, obstructions: [Obstruction]) -> Bool {
  every obstruction in obstructions { not rect.overlaps(obstruction.rect) }
}

// Whether `room` has some of the box's pixels, and none that are obstructed.
pub spec fn is_free(room: Rect, box: Rect, obstructions: [Obstruction]) -> Bool {
  box.contains(room) and not room.is_empty() and is_clear(room, obstructions)
}

// Whether one side of `clear` is as far out as it can go: at the box's side, or against an
// obstruction.
pub spec fn is_tight(clear: Rect, edge: Edge, box: Rect, obstructions: [Obstruction]) -> Bool {
  clear.side(edge) == box.side(edge)
    or any obstruction in obstructions { clear.is_against(obstruction.rect, edge) }
}

// Each side that has moved in is against an obstruction that overlaps the box. If nothing is left,
// such obstructions cover all of the box.
pub spec fn pads_only_for_overlaps(clear: Rect, box: Rect, obstructions: [Obstruction]) -> Bool {
  opaque

  if clear.is_empty() {
    every room: Rect { not is_free(room, box, obstructions) }
  } else {
    every edge: Edge {
      clear.side(edge) == box.side(edge)
        or any one in obstructions { box.overlaps(one.rect) and clear.is_against(one.rect, edge) }
    }
  }
}

// Whether clearing it from its own edge would leave nothing of the box.
pub spec fn runs_through(obstruction: Obstruction, box: Rect) -> Bool {
  box.overlaps(obstruction.rect)
    and obstruction.rect.far_side(obstruction.edge) >= box.far_side(obstruction.edge)
}

// Whether `room` is a part of the box that's below what reaches it from the top, above what reaches
// it from the bottom, and so on, and is beside whatever runs through it.
pub spec fn is_safe(room: Rect, box: Rect, obstructions: [Obstruction]) -> Bool {
  box.contains(room) and not room.is_empty() and every obstruction in obstructions {
    if runs_through(obstruction, box) {
      not room.overlaps(obstruction.rect)
    } else {
      not box.overlaps(obstruction.rect) or room.is_past(obstruction.rect, obstruction.edge)
    }
  }
}

pub spec fn none_runs_through(obstructions: [Obstruction], box: Rect) -> Bool {
  every obstruction in obstructions { not runs_through(obstruction, box) }
}

// Each side has moved in only for an obstruction from that edge, and no farther than it reaches.
pub spec fn pads_only_own_edges(clear: Rect, box: Rect, obstructions: [Obstruction]) -> Bool {
  every edge: Edge {
    clear.side(edge) == box.side(edge) or any obstruction in obstructions {
      obstruction.edge == edge
        and box.overlaps(obstruction.rect)
        and clear.side(edge) <= obstruction.rect.far_side(edge)
    }
  }
}

// Whether it's in the box, has some pixels, and has none under a hinge.
spec fn is_beside_hinges(room: Rect, box: Rect, obstructions: [Obstruction]) -> Bool {
  box.contains(room)
    and not room.is_empty()
    and every one in obstructions { not (is_hinge(one) and room.overlaps(one.rect)) }
}

// Whether it's one of the parts that hinges divide the box into. With no hinge, that's the box.
pub spec fn is_part(part: Rect, box: Rect, obstructions: [Obstruction]) -> Bool {
  is_beside_hinges(part, box, obstructions) and every edge: Edge {
    part.side(edge) == box.side(edge)
      or any one in obstructions { is_hinge(one) and part.is_against(one.rect, edge) }
  }
}

// It has more of the minimum, or as much of it and at least as many pixels.
pub spec fn is_as_good(clear: Rect, other: Rect, minimum: Minimum) -> Bool {
  (share, other_share) = (share_of_minimum(clear, minimum), share_of_minimum(other, minimum))
  share > other_share or (share == other_share and clear.pixels() >= other.pixels())
}

// Hinges divide a box into parts. Each is cleared by itself, so that what's on one screen has no
// say on another, and the box takes the roomiest of those that give it the most of its minimum.
pub fn clear_part(box: Rect, obstructions: [Obstruction], minimum: Minimum = Minimum {}) -> Rect {
  claim box.contains(result) and is_clear(result, obstructions)
  claim if is_clear(box, obstructions) { result == box }
  claim result.is_empty() or every edge: Edge { is_tight(result, edge, box, obstructions) }

  // It's never left with nothing while any of it is free.
  claim every room: Rect {
    if is_free(room, box, obstructions) { not result.is_empty() }
  }

  claim is_divided(box, obstructions)
    or (clear_undivided(box, obstructions) returns _
      and result == clear_undivided(box, obstructions))

  // It's what one of the parts has by itself, and no other part has better.
  claim result.is_empty() or any part: Rect {
    is_part(part, box, obstructions) and result == clear_undivided(part, obstructions)
  }

  claim every part: Rect {
    if is_part(part, box, obstructions) {
      is_as_good(result, clear_undivided(part, obstructions), minimum)
    }
  }

  // With no minimum, dividing it loses none of the room that's beside what runs through it.
  claim every room: Rect {
    if minimum == Minimum {} and is_safe(room, box, obstructions) {
      result.pixels() >= room.pixels()
    }
  }

  if not is_divided(box, obstructions) { return clear_undivided(box, obstructions) }
  parts = divide(box, obstructions)
  clears = parts.map(part => clear_undivided(part, obstructions))

  // A side that reaches the end of its part is against a hinge, or at the side of the box.
  prove every at, part in parts {
    clears[at].is_empty() or every edge: Edge { is_tight(clears[at], edge, box, obstructions) }
  } by {
    if not clears[at].is_empty() {
      tight_in_a_part_is_tight(clears[at], part, box, obstructions)
    }
  }

  // A safe room lies in one part, which has at least that much by itself.
  prove every room: Rect {
    if is_safe(room, box, obstructions) {
      any clear in clears { clear.pixels() >= room.pixels() }
    }
  } by {
    if parts.find_where(part => part.contains(room)) is some(at) {
      safe_in_a_box_is_safe_in_its_part(room, parts[at], box, obstructions)
      prove clears[at].pixels() >= room.pixels()
    }
  }

  best_for(minimum, clears) else pad_from_own_edges(box, obstructions)
}

fn best_for(minimum: Minimum, clears: [Rect]) -> Rect? {
  claim (result is none) == clears.is_empty()
  claim if result is some(best) {
    clears.has(best) and every clear in clears { is_as_good(best, clear, minimum) }
  }

  most = clears.map(clear => share_of_minimum(clear, minimum)).max()
  largest(clears.filter(clear => share_of_minimum(clear, minimum) == most))
}

fn is_divided(box: Rect, obstructions: [Obstruction]) -> Bool {
  obstructions.any(one => is_hinge(one) and box.overlaps(one.rect))
}

// There are no parts if the box is all under hinges.
fn divide(box: Rect, obstructions: [Obstruction]) -> List<Rect> {
  proved require not box.is_empty()

  claim every part in result { is_part(part, box, obstructions) }
  claim every part: Rect {
    if is_part(part, box, obstructions) { result.has(part) }
  } by {
    if result.first_where(outer => outer.contains(part)) is some(outer) {
      no_part_is_within_another(part, outer, box, obstructions)
    }
  }

  claim every room: Rect {
    if is_beside_hinges(room, box, obstructions) { is_within(room, result) }
  }

  var parts: List<Rect> = [box]
  for at, one in obstructions {
    invariant every part in parts { is_part(part, box, obstructions[..at]) }
    invariant every room: Rect {
      if is_beside_hinges(room, box, obstructions) { is_within(room, parts) }
    }

    if is_hinge(one) { parts = cut_at(parts, one) }
  }

  parts
}

spec fn is_cut_from(part: Rect, whole: Rect, hinge: Obstruction) -> Bool {
  whole.contains(part) and every edge: Edge {
    part.side(edge) == whole.side(edge) or part.is_against(hinge.rect, edge)
  }
}

// Unlike in `cut_out`, no part can be within another, since a hinge has only two sides.
fn cut_at(parts: [Rect], hinge: Obstruction) -> List<Rect> {
  proved require is_hinge(hinge), every part in parts { not part.is_empty() }

  claim every part in result {
    not part.is_empty()
      and not part.overlaps(hinge.rect)
      and any whole in parts { is_cut_from(part, whole, hinge) }
  }

  claim every room: Rect {
    if is_within(room, parts) and not room.is_empty() and not room.overlaps(hinge.rect) {
      is_within(room, result)
    }
  }

  is_upright = hinge.edge is :top | :bottom
  var kept = List<Rect>()
  for part in parts {
    if part.overlaps(hinge.rect) {
      before = past(part, hinge, if is_upright { :right } else { :bottom })
      after = past(part, hinge, if is_upright { :left } else { :top })
      if not before.is_empty() { kept.push(before) }
      if not after.is_empty() { kept.push(after) }
    } else {
      kept.push(part)
    }
  }

  kept
}

// Each obstruction is cleared from its own edge, as people expect, even if another side would lose
// less room. Where that would leave nothing, the box looks for room beside them.
fn clear_undivided(box: Rect, obstructions: [Obstruction]) -> Rect {
  claim box.contains(result) and is_clear(result, obstructions)
  claim if is_clear(box, obstructions) { result == box }
  claim result.is_empty() or every edge: Edge { is_tight(result, edge, box, obstructions) }

  // It keeps every pixel that clearing each obstruction from its own edge would leave.
  claim if none_runs_through(obstructions, box) {
    every room: Rect {
      if is_safe(room, box, obstructions) {
        result.contains(room) and pads_only_own_edges(result, box, obstructions)
      }
    }
  }

  // However many run through it, it finds the most room that there is beside them.
  claim every room: Rect {
    if is_safe(room, box, obstructions) { result.pixels() >= room.pixels() }
  }

  // If their own edges leave no room, none of them comes first, and it takes the most that's free.
  claim (any room: Rect { is_safe(room, box, obstructions) }) or every room: Rect {
    if is_free(room, box, obstructions) { result.pixels() >= room.pixels() }
  }

  // It's never left with nothing while any of it is free.
  claim every room: Rect {
    if is_free(room, box, obstructions) { not result.is_empty() }
  }

  padded = pad_from_own_edges(box, obstructions)
  if not padded.is_empty() { return give_back(padded, box, obstructions) }
  places = step_around(box, obstructions).map(part => give_back(part, box, obstructions))
  largest(places) else padded
}

fn pad_from_own_edges(box: Rect, obstructions: [Obstruction]) -> Rect {
  claim box.contains(result) and is_clear(result, obstructions)
  claim pads_only_own_edges(result, box, obstructions)
  claim if is_clear(box, obstructions) { result == box }
  claim if none_runs_through(obstructions, box) or not result.is_empty() {
    every room: Rect {
      if is_safe(room, box, obstructions) { result.contains(room) }
    }
  }

  claim result.is_empty() or every one in obstructions {
    if box.overlaps(one.rect) { result.is_past(one.rect, one.edge) }
  }

  var clear = box.split(:top, deepest_reach(box, :top, obstructions)).rest
  clear = clear.split(:bottom, deepest_reach(box, :bottom, obstructions)).rest
  clear = clear.split(:left, deepest_reach(box, :left, obstructions)).rest
  clear.split(:right, deepest_reach(box, :right, obstructions)).rest
}

// How far the obstructions from one edge reach into the box.
fn deepest_reach(box: Rect, edge: Edge, obstructions: [Obstruction]) -> Size {
  claim every one in obstructions {
    if one.edge == edge { result >= box.reach_of(one.rect, edge) }
  }

  claim result == 0
    or any one in obstructions { one.edge == edge and result == box.reach_of(one.rect, edge) }

  var deepest: Size = 0
  for one in obstructions {
    if one.edge == edge { deepest = max(deepest, box.reach_of(one.rect, edge)) }
  }

  deepest
}

// Finds the places beside what runs through the box. That's how a thin scroll bar is shortened at a
// rounded corner, and how a status bar's contents get beside the notch. The other obstructions are
// still cleared from their own edges, unless that leaves no place.
fn step_around(box: Rect, obstructions: [Obstruction]) -> List<Rect> {
  claim every part in result { is_free(part, box, obstructions) }
  claim every room: Rect {
    if is_safe(room, box, obstructions) { is_within(room, result) }
  }

  claim every room: Rect {
    if is_free(room, box, obstructions) { not result.is_empty() }
  }

  claim (any room: Rect { is_safe(room, box, obstructions) }) or every room: Rect {
    if is_free(room, box, obstructions) { is_within(room, result) }
  }

  shallow = obstructions.filter(one => not past(box, one, one.edge).is_empty())
  parts = free_parts(pad_from_own_edges(box, shallow), obstructions)
  prove if not parts.is_empty() { is_safe(parts[0], box, obstructions) }
  if parts.is_empty() { free_parts(box, obstructions) } else { parts }
}

spec fn is_within(room: Rect, parts: [Rect]) -> Bool {
  any part in parts { part.contains(room) }
}

// The free rectangles that aren't within a larger one. They may overlap.
fn free_parts(box: Rect, obstructions: [Obstruction]) -> List<Rect> {
  claim every part in result { is_free(part, box, obstructions) }
  claim every room: Rect {
    if is_free(room, box, obstructions) { is_within(room, result) }
  }

  if box.is_empty() { return [] }
  var parts: List<Rect> = [box]
  for obstruction in obstructions { parts = cut_out(parts, obstruction) }
  parts
}

// Replaces each part that the obstruction reaches with what's left on its four sides.
fn cut_out(parts: [Rect], obstruction: Obstruction) -> List<Rect> {
  proved require every part in parts { not part.is_empty() }

  claim every part in result {
    is_within(part, parts) and not part.is_empty() and not part.overlaps(obstruction.rect)
  }

  claim every room: Rect {
    if is_within(room, parts) and not room.is_empty() and not room.overlaps(obstruction.rect) {
      is_within(room, result)
    }
  }

  var kept = parts.filter(part => not part.overlaps(obstruction.rect))
  for at, part in parts {
    invariant every room: Rect {
      if is_within(room, parts[..at])
          and not room.is_empty()
          and not room.overlaps(obstruction.rect) {
        is_within(room, kept)
      }
    }

    invariant every one in parts { one.overlaps(obstruction.rect) or is_within(one, kept) }

    if not part.overlaps(obstruction.rect) { continue }
    add_part(edit kept, past(part, obstruction, :top))
    add_part(edit kept, past(part, obstruction, :bottom))
    add_part(edit kept, past(part, obstruction, :left))
    add_part(edit kept, past(part, obstruction, :right))
  }

  kept
}

// Keeps no part that's within another, or their number could double with each obstruction.
fn add_part(edit parts: List<Rect>, added: Rect) {
  claim every part in parts {
    (old parts).has(part) or (part == added and not added.is_empty())
  }

  claim added.is_empty() or is_within(added, parts)
  claim every room: Rect {
    if is_within(room, old parts) { is_within(room, parts) }
  }

  if added.is_empty() or parts.any(part => part.contains(added)) { return }
  parts.retain(part => not added.contains(part))
  parts.push(added)
}

// In a tie, it's the one that starts farthest left, and then the one that starts or ends highest.
fn largest(parts: [Rect]) -> Rect? {
  claim (result is none) == parts.is_empty()
  claim if result is some(found) { parts.has(found) }
  claim every room: Rect {
    if is_within(room, parts) { result is some(found) and found.pixels() >= room.pixels() }
  } by {
    // The room is no larger than the part that it's in, and no part is larger than the result.
    prove every part in parts {
      if part.contains(room) { room.pixels() <= part.pixels() }
    } by {
      a_part_is_no_larger(room, part)
    }
  }

  parts.min_by(part => (-pixel_count(part), part.left, part.top, part.bottom))
}

// One side's padding can make another's needless, as when a banner hides a rounded corner.
fn give_back(padded: Rect, box: Rect, obstructions: [Obstruction]) -> Rect {
  proved require is_free(padded, box, obstructions)

  claim is_free(result, box, obstructions) and result.contains(padded)
  claim result.pixels() >= padded.pixels() by {
    // Widening only adds pixels.
    a_part_is_no_larger(padded, result)
  }

  claim every edge: Edge { is_tight(result, edge, box, obstructions) }

  var clear = widen(padded, :left, box, obstructions)
  clear = widen(clear, :right, box, obstructions)
  clear = widen(clear, :top, box, obstructions)
  widen(clear, :bottom, box, obstructions)
}

// Moves one side of `clear` back out, until it meets an obstruction or the side of the box.
fn widen(clear: Rect, edge: Edge, box: Rect, obstructions: [Obstruction]) -> Rect {
  proved require is_free(clear, box, obstructions)

  claim box.contains(result) and result.contains(clear) and is_clear(result, obstructions)
  claim is_tight(result, edge, box, obstructions)
  claim every other: Edge { other == edge or result.side(other) == clear.side(other) }

  var wider = match edge {
    :top => Rect { ..clear, top: box.top }
    :bottom => Rect { ..clear, bottom: box.bottom }
    :left => Rect { ..clear, left: box.left }
    :right => Rect { ..clear, right: box.right }
  }

  for obstruction in obstructions { wider = past(wider, obstruction, edge) }
  wider
}

// What's left of the box once the side at `edge` has moved in past the obstruction.
fn past(box: Rect, obstruction: Obstruction, edge: Edge) -> Rect {
  box.split(edge, box.reach_of(obstruction.rect, edge)).rest
}

fn pixel_count(rect: Rect) -> i128 {
  claim result == rect.pixels()

  i128(rect.width()) * rect.height()
}

proof fn a_part_is_no_larger(part: Rect, whole: Rect) {
  claim if whole.contains(part) { part.pixels() <= whole.pixels() }
}
