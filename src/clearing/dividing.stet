// Divides a box at its hinges. A part is the box's share of one screen.

part of clearing

fn is_divided(box: Rect, obstructions: [Obstruction]) -> Bool {
  obstructions.any(one => is_hinge(one) and box.overlaps(one.rect))
}

// There are no parts if the box is all under hinges.
fn divide(box: Rect, obstructions: [Obstruction]) -> List<Rect> {
  proved require not box.is_empty()

  claim every part in result { is_part(part, box, obstructions) }
  claim every part: Rect {
    if is_part(part, box, obstructions) { result.has(part) }
  } by {
    if result.first_where(outer => outer.contains(part)) is some(outer) {
      no_part_is_within_another(part, outer, box, obstructions)
    }
  }

  claim every rect: Rect {
    if is_beside_hinges(rect, box, obstructions) { is_within(rect, result) }
  }

  var parts: List<Rect> = [box]
  for at, one in obstructions {
    invariant every part in parts { is_part(part, box, obstructions[..at]) }
    invariant every rect: Rect {
      if is_beside_hinges(rect, box, obstructions) { is_within(rect, parts) }
    }

    if is_hinge(one) { parts = divide_at(parts, one) }
  }

  parts
}

// Replaces each part that the hinge crosses with what's on its two sides.
fn divide_at(parts: [Rect], hinge: Obstruction) -> List<Rect> {
  proved require is_hinge(hinge), every part in parts { not part.is_empty() }

  claim every part in result {
    not part.is_empty()
      and not part.overlaps(hinge.rect)
      and any whole in parts { is_divided_from(part, whole, hinge) }
  }

  claim every rect: Rect {
    if is_within(rect, parts) and not rect.is_empty() and not rect.overlaps(hinge.rect) {
      is_within(rect, result)
    }
  }

  is_upright = hinge.edge is :top | :bottom
  var kept = List<Rect>()
  for part in parts {
    if part.overlaps(hinge.rect) {
      before = past(part, hinge, if is_upright { :right } else { :bottom })
      after = past(part, hinge, if is_upright { :left } else { :top })
      if not before.is_empty() { kept.push(before) }
      if not after.is_empty() { kept.push(after) }
    } else {
      kept.push(part)
    }
  }

  kept
}

spec fn is_divided_from(part: Rect, whole: Rect, hinge: Obstruction) -> Bool {
  whole.contains(part) and every edge: Edge {
    part.side(edge) == whole.side(edge) or part.is_against(hinge.rect, edge)
  }
}
