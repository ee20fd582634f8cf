// The terms that claims about a clear area use.

part of clearing

pub spec fn is_clear(rect: Rect, obstructions: [Obstruction]) -> Bool {
  every obstruction in obstructions { not rect.overlaps(obstruction.rect) }
}

// Whether `rect` has some of the box's pixels, and none that are obstructed.
pub spec fn is_free(rect: Rect, box: Rect, obstructions: [Obstruction]) -> Bool {
  box.contains(rect) and not rect.is_empty() and is_clear(rect, obstructions)
}

// Whether one side of `clear` is as far out as it can go: at the box's side, or against an
// obstruction.
pub spec fn is_tight(clear: Rect, edge: Edge, box: Rect, obstructions: [Obstruction]) -> Bool {
  clear.side(edge) == box.side(edge)
    or any obstruction in obstructions { clear.is_against(obstruction.rect, edge) }
}

// Each side that has moved in is against an obstruction that overlaps the box. If nothing is left,
// such obstructions cover all of the box.
pub spec fn pads_only_for_overlaps(clear: Rect, box: Rect, obstructions: [Obstruction]) -> Bool {
  opaque

  if clear.is_empty() {
    every rect: Rect { not is_free(rect, box, obstructions) }
  } else {
    every edge: Edge {
      clear.side(edge) == box.side(edge)
        or any one in obstructions { box.overlaps(one.rect) and clear.is_against(one.rect, edge) }
    }
  }
}

// Whether clearing it from its own edge would leave nothing of the box.
pub spec fn runs_through(obstruction: Obstruction, box: Rect) -> Bool {
  box.overlaps(obstruction.rect)
    and obstruction.rect.far_side(obstruction.edge) >= box.far_side(obstruction.edge)
}

// Whether `rect` is in the box, is below what reaches the box from the top, is above what reaches
// it from the bottom, and so on, and is beside whatever runs through it.
pub spec fn is_safe(rect: Rect, box: Rect, obstructions: [Obstruction]) -> Bool {
  box.contains(rect) and not rect.is_empty() and every obstruction in obstructions {
    if runs_through(obstruction, box) {
      not rect.overlaps(obstruction.rect)
    } else {
      not box.overlaps(obstruction.rect) or rect.is_past(obstruction.rect, obstruction.edge)
    }
  }
}

pub spec fn none_runs_through(obstructions: [Obstruction], box: Rect) -> Bool {
  every obstruction in obstructions { not runs_through(obstruction, box) }
}

// Each side has moved in only for an obstruction from that edge, and no farther than it reaches.
pub spec fn pads_only_own_edges(clear: Rect, box: Rect, obstructions: [Obstruction]) -> Bool {
  every edge: Edge {
    clear.side(edge) == box.side(edge) or any obstruction in obstructions {
      obstruction.edge == edge
        and box.overlaps(obstruction.rect)
        and clear.side(edge) <= obstruction.rect.far_side(edge)
    }
  }
}

// Whether it's in the box, has some pixels, and has none under a hinge.
spec fn is_beside_hinges(rect: Rect, box: Rect, obstructions: [Obstruction]) -> Bool {
  box.contains(rect)
    and not rect.is_empty()
    and every one in obstructions { not (is_hinge(one) and rect.overlaps(one.rect)) }
}

// Whether it's one of the parts that hinges divide the box into. With no hinge, that's the box.
pub spec fn is_part(part: Rect, box: Rect, obstructions: [Obstruction]) -> Bool {
  is_beside_hinges(part, box, obstructions) and every edge: Edge {
    part.side(edge) == box.side(edge)
      or any one in obstructions { is_hinge(one) and part.is_against(one.rect, edge) }
  }
}

// It has more of the minimum, or as much of it and at least as many pixels.
pub spec fn is_as_good(clear: Rect, other: Rect, minimum: Minimum) -> Bool {
  (share, other_share) = (share_of_minimum(clear, minimum), share_of_minimum(other, minimum))
  share > other_share or (share == other_share and clear.pixels() >= other.pixels())
}

spec fn is_within(rect: Rect, others: [Rect]) -> Bool {
  any other in others { other.contains(rect) }
}
