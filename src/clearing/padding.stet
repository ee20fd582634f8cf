// Pads a box from the obstructions' own edges, and gives back the padding that proves needless.

part of clearing

fn pad_from_own_edges(box: Rect, obstructions: [Obstruction]) -> Rect {
  claim box.contains(result) and is_clear(result, obstructions)
  claim pads_only_own_edges(result, box, obstructions)
  claim if is_clear(box, obstructions) { result == box }
  claim if none_runs_through(obstructions, box) or not result.is_empty() {
    every rect: Rect {
      if is_safe(rect, box, obstructions) { result.contains(rect) }
    }
  }

  claim result.is_empty() or every one in obstructions {
    if box.overlaps(one.rect) { result.is_past(one.rect, one.edge) }
  }

  var clear = box.split(:top, deepest_reach(box, :top, obstructions)).rest
  clear = clear.split(:bottom, deepest_reach(box, :bottom, obstructions)).rest
  clear = clear.split(:left, deepest_reach(box, :left, obstructions)).rest
  clear.split(:right, deepest_reach(box, :right, obstructions)).rest
}

// How far the obstructions from one edge reach into the box, apart from those that it ignores.
// It's inline so that callers who ignore nothing don't pay for the test, which is a tenth of a
// layout's time.
pub inline fn deepest_reach(
  box: Rect,
  edge: Edge,
  obstructions: [Obstruction],
  ignored: Ignored = Ignored {},
) -> Distance {
  claim every one in obstructions {
    if one.edge == edge and not ignored.has(one) { result >= box.reach_of(one.rect, edge) }
  }

  claim result == 0 or any one in obstructions {
    one.edge == edge and not ignored.has(one) and result == box.reach_of(one.rect, edge)
  }

  var deepest: Distance = 0
  for one in obstructions {
    if one.edge == edge and not ignored.has(one) {
      deepest = max(deepest, box.reach_of(one.rect, edge))
    }
  }

  deepest
}

// One side's padding can make another's needless, as when a banner hides a rounded corner.
fn give_back(padded: Rect, box: Rect, obstructions: [Obstruction]) -> Rect {
  proved require is_free(padded, box, obstructions)

  claim is_free(result, box, obstructions) and result.contains(padded)
  claim result.pixels() >= padded.pixels() by {
    // Widening only adds pixels.
    what_is_inside_is_no_larger(padded, result)
  }

  claim every edge: Edge { is_tight(result, edge, box, obstructions) }

  var clear = widen(padded, :left, box, obstructions)
  clear = widen(clear, :right, box, obstructions)
  clear = widen(clear, :top, box, obstructions)
  widen(clear, :bottom, box, obstructions)
}

// Moves one side of `clear` back out, until it meets an obstruction or the side of the box.
fn widen(clear: Rect, edge: Edge, box: Rect, obstructions: [Obstruction]) -> Rect {
  proved require is_free(clear, box, obstructions)

  claim box.contains(result) and result.contains(clear) and is_clear(result, obstructions)
  claim is_tight(result, edge, box, obstructions)
  claim every other: Edge { other == edge or result.side(other) == clear.side(other) }

  var wider = match edge {
    :top => Rect { ..clear, top: box.top }
    :bottom => Rect { ..clear, bottom: box.bottom }
    :left => Rect { ..clear, left: box.left }
    :right => Rect { ..clear, right: box.right }
  }

  for obstruction in obstructions { wider = past(wider, obstruction, edge) }
  wider
}

// What's left of the box once the side at `edge` has moved in past the obstruction.
fn past(box: Rect, obstruction: Obstruction, edge: Edge) -> Rect {
  box.split(edge, box.reach_of(obstruction.rect, edge)).rest
}
