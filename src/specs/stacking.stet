// The terms that claims about placed pieces use.

part of stacking

pub spec fn choice_of(placed: Placed) -> Choice {
  Choice { piece: placed.piece, form: placed.form }
}

pub spec fn Placed.is_form_of(self, declared: Piece) -> Bool {
  @form <= declared.fallbacks.size and @piece == declared_as(declared, @form)
}

// A line as long as the piece is thick can be drawn across it, inside its padding.
pub spec fn Placed.has_its_thickness(self) -> Bool {
  @piece.thickness == 0 or match @piece.edge {
    :top | :bottom => @area.clear.has_room_for(1, @piece.thickness)
    :left | :right => @area.clear.has_room_for(@piece.thickness, 1)
  }
}

pub spec fn are_apart(placed: [Placed]) -> Bool {
  every i in 0..placed.size {
    every j in 0..i { not placed[i].area.frame.overlaps(placed[j].area.frame) }
  }
}

pub spec fn Placed.avoids(self, obstructions: [Obstruction]) -> Bool {
  every obstruction in obstructions {
    @piece.ignores.has(obstruction) or not @area.clear.overlaps(obstruction.rect)
  }
}

// Seen from its own edge, each piece is outside all the later ones.
pub spec fn are_outermost_first(placed: [Placed]) -> Bool {
  every i in 0..placed.size {
    every j in 0..i {
      placed[i].area.frame.is_past(placed[j].area.frame, placed[j].piece.edge)
    }
  }
}

// Each piece lies along its own edge of the room that the ones before it left.
pub spec fn are_stacked(placed: [Placed], room: Rect) -> Bool {
  opaque

  every at, one in placed { one.lies_along_its_edge(room_left(room, placed[..at])) }
}

pub spec fn are_in_place(placed: [Placed], room: Rect, window: Window) -> Bool {
  opaque

  every at, one in placed { one.is_in_place(room_left(room, placed[..at]), window) }
}

pub spec fn are_just_deep_enough(
  placed: [Placed],
  room: Rect,
  obstructions: [Obstruction],
) -> Bool {
  opaque

  every at, one in placed {
    one.is_just_deep_enough(room_left(room, placed[..at]), obstructions)
  }
}

// Each piece moves the side of the room that it's on to the end of its frame.
pub spec fn room_left(room: Rect, placed: [Placed]) -> Rect {
  last = placed.last() else return room
  before = room_left(room, placed[..placed.size - 1])
  frame = last.area.frame
  if not before.contains(frame) { return before }
  match last.piece.edge {
    :top => Rect { ..before, top: frame.bottom }
    :bottom => Rect { ..before, bottom: frame.top }
    :left => Rect { ..before, left: frame.right }
    :right => Rect { ..before, right: frame.left }
  }
}

// Its frame is against that side of the room, and runs from end to end unless its length is less.
pub spec fn Placed.lies_along_its_edge(self, room: Rect) -> Bool {
  opaque

  frame = @area.frame
  edge = @piece.edge
  room.contains(frame)
    and frame.side(edge) == room.side(edge)
    and frame.length(edge)
      == if @piece.length is some(length) and length < room.length(edge) {
        length
      } else {
        room.length(edge)
      }
}

// The gap after it is as large as the gap before it, or a pixel larger. It's off center only if
// it's against the end of the room that keeps it from moving back.
pub spec fn Placed.is_centered(self, room: Rect, window: Rect) -> Bool {
  opaque

  frame = @area.frame
  edge = @piece.edge
  before = frame.start(edge) - window.start(edge)
  after = window.end(edge) - frame.end(edge)
  (before <= after or frame.start(edge) == room.start(edge))
    and (after <= before + 1 or frame.end(edge) == room.end(edge))
}

// It's centered, unless it's a side piece that heeds the keyboard and reaches it. That one is at
// the top of its room, or ends at the keyboard's top and is no lower than the center.
pub spec fn Placed.is_in_place(self, room: Rect, window: Window) -> Bool {
  opaque

  frame = @area.frame
  keyboard_top = window.height - window.keyboard_height
  heeds_keyboard = not @piece.ignores.kinds.has(:keyboard) and not @piece.ignores.edges.has(:bottom)
  if @piece.edge is :left | :right and heeds_keyboard and frame.bottom >= keyboard_top {
    frame.top == room.top
      or (frame.bottom == keyboard_top and frame.top <= window.height - frame.bottom)
  } else {
    @is_centered(room, window.frame())
  }
}

// Its frame ends one thickness past the room's side and all that pushes it in, or sooner if the
// room ends there.
pub spec fn Placed.is_just_deep_enough(self, room: Rect, obstructions: [Obstruction]) -> Bool {
  opaque

  edge = @piece.edge
  start = @area.frame.far_side(edge) - @piece.thickness
  is_enough = start >= room.side(edge) and every one in obstructions {
    if @piece.is_pushed_in_by(one, @stretch_of(room)) { start >= one.rect.far_side(edge) }
  }

  is_needed = start <= room.side(edge) or any one in obstructions {
    @piece.is_pushed_in_by(one, @stretch_of(room)) and start <= one.rect.far_side(edge)
  }

  is_needed and (is_enough or @area.frame.far_side(edge) == room.far_side(edge))
}

// Its stretch of the room, which is what's between the two ends of its frame.
pub spec fn Placed.stretch_of(self, room: Rect) -> Rect {
  match @piece.edge {
    :top | :bottom => Rect { ..room, left: @area.frame.left, right: @area.frame.right }
    :left | :right => Rect { ..room, top: @area.frame.top, bottom: @area.frame.bottom }
  }
}

pub spec fn Placed.takes_from(self, edge: Edge, other_edge: Edge) -> Bool {
  @area.frame.depth(@piece.edge) > 0 and (@piece.edge == edge or @piece.edge == other_edge)
}

// Whether it has a length, and the pixel is in the rows or columns that it takes from its edge.
pub spec fn Placed.keeps_empty(self, x: Int, y: Int) -> Bool {
  @piece.length is not none and match @piece.edge {
    :top | :bottom => @area.frame.top <= y < @area.frame.bottom
    :left | :right => @area.frame.left <= x < @area.frame.right
  }
}

// Its frame is no deeper than its thickness, or ends within that of something that it touches.
pub spec fn Placed.grows_only_for_what_it_touches(self, obstructions: [Obstruction]) -> Bool {
  frame = @area.frame
  edge = @piece.edge
  frame.depth(edge) <= @piece.thickness or any one in obstructions {
    frame.overlaps(one.rect) and frame.far_side(edge) <= one.rect.far_side(edge) + @piece.thickness
  }
}

pub spec fn Placed.is_reached_from_another_edge(self, obstructions: [Obstruction]) -> Bool {
  any one in obstructions {
    one.edge != @piece.edge and @area.frame.overlaps(one.rect) and not @piece.ignores.has(one)
  }
}

pub spec fn Placed.is_lost_under_a_hinge(self, window: Window) -> Bool {
  @area.clear.is_empty() and any one in window.obstructions() {
    is_hinge(one) and @area.frame.overlaps(one.rect) and not @piece.ignores.has(one)
  }
}
