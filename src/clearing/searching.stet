// Searches a box for free rectangles, when padding from the edges would leave nothing of it.

part of clearing

// Finds the places beside what runs through the box. That's how a thin scroll bar is shortened at a
// rounded corner, and how a status bar's contents get beside the notch. The other obstructions are
// still cleared from their own edges, unless that leaves no place.
fn step_around(box: Rect, obstructions: [Obstruction]) -> List<Rect> {
  claim every part in result { is_free(part, box, obstructions) }
  claim every room: Rect {
    if is_safe(room, box, obstructions) { is_within(room, result) }
  }

  claim every room: Rect {
    if is_free(room, box, obstructions) { not result.is_empty() }
  }

  claim (any room: Rect { is_safe(room, box, obstructions) }) or every room: Rect {
    if is_free(room, box, obstructions) { is_within(room, result) }
  }

  shallow = obstructions.filter(one => not past(box, one, one.edge).is_empty())
  parts = free_parts(pad_from_own_edges(box, shallow), obstructions)
  prove if not parts.is_empty() { is_safe(parts[0], box, obstructions) }
  if parts.is_empty() { free_parts(box, obstructions) } else { parts }
}

// The free rectangles that aren't within a larger one. They may overlap.
fn free_parts(box: Rect, obstructions: [Obstruction]) -> List<Rect> {
  claim every part in result { is_free(part, box, obstructions) }
  claim every room: Rect {
    if is_free(room, box, obstructions) { is_within(room, result) }
  }

  if box.is_empty() { return [] }
  var parts: List<Rect> = [box]
  for obstruction in obstructions { parts = cut_out(parts, obstruction) }
  parts
}

// Replaces each part that the obstruction reaches with what's left on its four sides.
fn cut_out(parts: [Rect], obstruction: Obstruction) -> List<Rect> {
  proved require every part in parts { not part.is_empty() }

  claim every part in result {
    is_within(part, parts) and not part.is_empty() and not part.overlaps(obstruction.rect)
  }

  claim every room: Rect {
    if is_within(room, parts) and not room.is_empty() and not room.overlaps(obstruction.rect) {
      is_within(room, result)
    }
  }

  var kept = parts.filter(part => not part.overlaps(obstruction.rect))
  for at, part in parts {
    invariant every room: Rect {
      if is_within(room, parts[..at])
          and not room.is_empty()
          and not room.overlaps(obstruction.rect) {
        is_within(room, kept)
      }
    }

    invariant every one in parts { one.overlaps(obstruction.rect) or is_within(one, kept) }

    if not part.overlaps(obstruction.rect) { continue }
    add_part(edit kept, past(part, obstruction, :top))
    add_part(edit kept, past(part, obstruction, :bottom))
    add_part(edit kept, past(part, obstruction, :left))
    add_part(edit kept, past(part, obstruction, :right))
  }

  kept
}

// Keeps no part that's within another, or their number could double with each obstruction.
fn add_part(edit parts: List<Rect>, added: Rect) {
  claim every part in parts {
    (old parts).has(part) or (part == added and not added.is_empty())
  }

  claim added.is_empty() or is_within(added, parts)
  claim every room: Rect {
    if is_within(room, old parts) { is_within(room, parts) }
  }

  if added.is_empty() or parts.any(part => part.contains(added)) { return }
  parts.retain(part => not added.contains(part))
  parts.push(added)
}
