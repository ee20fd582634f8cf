// Searches a box for free rectangles, when padding from the edges would leave nothing of it.

part of clearing

// Finds the free rectangles beside what runs through the box. That's how a thin scroll bar is
// shortened at a rounded corner, and how a status bar's contents get beside the notch. The other
// obstructions are still cleared from their own edges, unless that leaves none.
fn step_around(box: Rect, obstructions: [Obstruction]) -> List<Rect> {
  claim every free in result { is_free(free, box, obstructions) }
  claim every rect: Rect {
    if is_safe(rect, box, obstructions) { is_within(rect, result) }
  }

  claim every rect: Rect {
    if is_free(rect, box, obstructions) { not result.is_empty() }
  }

  claim (any rect: Rect { is_safe(rect, box, obstructions) }) or every rect: Rect {
    if is_free(rect, box, obstructions) { is_within(rect, result) }
  }

  shallow = obstructions.filter(one => not past(box, one, one.edge).is_empty())
  found = free_rects(pad_from_own_edges(box, shallow), obstructions)
  prove if not found.is_empty() { is_safe(found[0], box, obstructions) }
  if found.is_empty() { free_rects(box, obstructions) } else { found }
}

// The free rectangles that aren't within a larger one. They may overlap.
fn free_rects(box: Rect, obstructions: [Obstruction]) -> List<Rect> {
  claim every free in result { is_free(free, box, obstructions) }
  claim every rect: Rect {
    if is_free(rect, box, obstructions) { is_within(rect, result) }
  }

  if box.is_empty() { return [] }
  var found: List<Rect> = [box]
  for obstruction in obstructions { found = free_rects_around(found, obstruction) }
  found
}

// Replaces each rectangle that the obstruction reaches with what's left on its four sides.
fn free_rects_around(found: [Rect], obstruction: Obstruction) -> List<Rect> {
  proved require every free in found { not free.is_empty() }

  claim every free in result {
    is_within(free, found) and not free.is_empty() and not free.overlaps(obstruction.rect)
  }

  claim every rect: Rect {
    if is_within(rect, found) and not rect.is_empty() and not rect.overlaps(obstruction.rect) {
      is_within(rect, result)
    }
  }

  var kept = found.filter(free => not free.overlaps(obstruction.rect))
  for at, free in found {
    invariant every rect: Rect {
      if is_within(rect, found[..at])
          and not rect.is_empty()
          and not rect.overlaps(obstruction.rect) {
        is_within(rect, kept)
      }
    }

    invariant every one in found { one.overlaps(obstruction.rect) or is_within(one, kept) }

    if not free.overlaps(obstruction.rect) { continue }
    add_free_rect(edit kept, past(free, obstruction, :top))
    add_free_rect(edit kept, past(free, obstruction, :bottom))
    add_free_rect(edit kept, past(free, obstruction, :left))
    add_free_rect(edit kept, past(free, obstruction, :right))
  }

  kept
}

// Keeps no rectangle that's within another, or their number could double with each obstruction.
fn add_free_rect(edit found: List<Rect>, added: Rect) {
  claim every free in found {
    (old found).has(free) or (free == added and not added.is_empty())
  }

  claim added.is_empty() or is_within(added, found)
  claim every rect: Rect {
    if is_within(rect, old found) { is_within(rect, found) }
  }

  if added.is_empty() or found.any(free => free.contains(added)) { return }
  found.retain(free => not added.contains(free))
  found.push(added)
}
