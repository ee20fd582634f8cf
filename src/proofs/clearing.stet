// Lemmas about clear areas, and the parts that hinges divide a box into.

part of clearing

// A hinge has no end, so it's against whatever reaches that side of the part.
proof fn tight_in_a_part_is_tight(clear: Rect, part: Rect, box: Rect, obstructions: [Obstruction]) {
  require is_part(part, box, obstructions), part.contains(clear), not clear.is_empty()
  require every edge: Edge { is_tight(clear, edge, part, obstructions) }

  claim every edge: Edge { is_tight(clear, edge, box, obstructions) }
}

proof fn no_part_is_within_another(
  inner: Rect,
  outer: Rect,
  box: Rect,
  obstructions: [Obstruction],
) {
  require is_part(inner, box, obstructions), is_part(outer, box, obstructions)

  claim if outer.contains(inner) { inner == outer }
}

proof fn safe_in_a_box_is_safe_in_its_part(
  rect: Rect,
  part: Rect,
  box: Rect,
  obstructions: [Obstruction],
) {
  require is_safe(rect, box, obstructions), box.contains(part), part.contains(rect)

  claim is_safe(rect, part, obstructions)
}

pub proof fn a_part_is_undivided(part: Rect, box: Rect, obstructions: [Obstruction]) {
  require is_part(part, box, obstructions)

  claim not is_divided(part, obstructions)
}

pub proof fn tight_padding_is_for_overlaps(
  clear: Rect,
  box: Rect,
  avoided: [Obstruction],
  obstructions: [Obstruction],
) {
  require box.contains(clear), every one in avoided { obstructions.has(one) }
  require clear.is_empty() or every edge: Edge { is_tight(clear, edge, box, avoided) }
  require every rect: Rect {
    if is_free(rect, box, avoided) { not clear.is_empty() }
  }

  claim pads_only_for_overlaps(clear, box, obstructions)
}

proof fn what_is_inside_is_no_larger(inner: Rect, outer: Rect) {
  claim if outer.contains(inner) { inner.pixels() <= outer.pixels() }
}
