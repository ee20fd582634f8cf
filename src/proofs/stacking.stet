// Lemmas about a stack of pieces.

part of stacking

proof fn one_more_is_stacked(
  placed: [Placed],
  next: Placed,
  room: Rect,
  window: Window,
  obstructions: [Obstruction],
) {
  spec left = room_left(room, placed)

  require are_stacked(placed, room) and are_just_deep_enough(placed, room, obstructions)
  require next.lies_along_its_edge(left), next.is_just_deep_enough(left, obstructions)
  require are_in_place(placed, room, window), next.is_in_place(left, window)

  claim are_stacked(placed + [next], room) and are_in_place(placed + [next], room, window)
  claim are_just_deep_enough(placed + [next], room, obstructions)
}

pub proof fn no_pixel_is_left_out(placed: [Placed], room: Rect, x: Coordinate, y: Coordinate) {
  require are_stacked(placed, room), room.has_pixel(x, y)

  claim room_left(room, placed).has_pixel(x, y)
    or any one in placed { one.area.frame.has_pixel(x, y) or one.keeps_empty(x, y) }

  if not placed.is_empty() { no_pixel_is_left_out(placed[..placed.size - 1], room, x, y) }
}

// A side of the room stays where it is until a piece takes some depth from it.
proof fn an_unused_side_stays(placed: [Placed], room: Rect, edge: Edge) {
  require are_stacked(placed, room), not room_left(room, placed).is_empty()
  require every one in placed { one.piece.edge != edge or one.area.frame.depth(edge) == 0 }

  claim room_left(room, placed).side(edge) == room.side(edge)

  if not placed.is_empty() { an_unused_side_stays(placed[..placed.size - 1], room, edge) }
}

proof fn the_room_is_past_them_all(placed: [Placed], room: Rect) {
  require are_stacked(placed, room)

  claim every one in placed {
    room_left(room, placed).is_past(one.area.frame, one.piece.edge)
  }

  if not placed.is_empty() { the_room_is_past_them_all(placed[..placed.size - 1], room) }
}

// The first piece to take some room from either of two edges reaches the corner where they meet,
// unless it has a length. Either way, no other piece does.
pub proof fn only_the_first_reaches_the_corner(
  placed: [Placed],
  room: Rect,
  at: Size,
  across: Edge,
  down: Edge,
) {
  spec frame = placed[at].area.frame

  require at < placed.size, are_stacked(placed, room), are_outermost_first(placed)
  require not room_left(room, placed[..at]).is_empty()
  require across is :top | :bottom, down is :left | :right
  require placed[at].takes_from(across, down)
  require every i in 0..at { not placed[i].takes_from(across, down) }

  claim placed[at].piece.length is not none or frame.is_in_corner_of(room, across, down)
  claim every i, other in placed {
    i == at or not other.area.frame.is_in_corner_of(room, across, down)
  }

  // Neither side had moved when this piece was cut.
  an_unused_side_stays(placed[..at], room, across)
  an_unused_side_stays(placed[..at], room, down)
  the_room_is_past_them_all(placed[..at], room)
}

pub proof fn a_depth_has_a_cause(placed: [Placed], room: Rect, window: Window, at: Size) {
  spec obstructions = window.obstructions()

  require at < placed.size, window.frame().contains(room), are_stacked(placed, room)
  require are_just_deep_enough(placed, room, deepening(obstructions))

  claim placed[at].grows_only_for_what_it_touches(obstructions)

  the_room_only_shrinks(placed[..at], room, 0)
}

pub proof fn a_squeeze_has_a_cause(placed: [Placed], window: Window, at: Size) {
  spec room = window.frame()
  spec obstructions = window.obstructions()
  spec left = room_left(room, placed[..at])

  require at < placed.size,
    are_stacked(placed, room),
    are_just_deep_enough(placed, room, deepening(obstructions))
  require placed[at].area.clears(obstructions, placed[at].piece.ignores)
  require not room_left(room, placed).is_empty(), placed[at].piece.length != 0

  claim placed[at].has_its_thickness()
    or placed[at].is_reached_from_another_edge(obstructions)
    or placed[at].is_lost_under_a_hinge(window)

  the_room_only_shrinks(placed, room, at + 1)
  the_room_only_shrinks(placed[..at], room, 0)
  a_whole_frame_holds_the_thickness(placed[at], left, window)
}

proof fn the_room_only_shrinks(placed: [Placed], room: Rect, count: Size) {
  require count <= placed.size

  claim room_left(room, placed[..count]).contains(room_left(room, placed))

  if count < placed.size {
    the_room_only_shrinks(placed[..placed.size - 1], room, count)
  }
}

proof fn a_whole_frame_holds_the_thickness(one: Placed, room: Rect, window: Window) {
  spec frame = one.area.frame
  spec edge = one.piece.edge
  spec obstructions = window.obstructions()

  require one.lies_along_its_edge(room), one.is_just_deep_enough(room, deepening(obstructions))
  require one.area.clears(obstructions, one.piece.ignores)
  require window.frame().contains(room)
  require not room.is_empty(), one.piece.length != 0, frame.far_side(edge) < room.far_side(edge)

  claim one.has_its_thickness()
    or one.is_reached_from_another_edge(obstructions)
    or one.is_lost_under_a_hinge(window)

  if one.piece.thickness > 0 and not one.is_reached_from_another_edge(obstructions) {
    spec avoided = obstructions.filter(obstruction => not one.piece.ignores.has(obstruction))
    spec contents = match edge {
      :top => Rect { ..frame, top: frame.bottom - one.piece.thickness }
      :bottom => Rect { ..frame, bottom: frame.top + one.piece.thickness }
      :left => Rect { ..frame, left: frame.right - one.piece.thickness }
      :right => Rect { ..frame, right: frame.left + one.piece.thickness }
    }

    // The inner end of the frame is past all that reaches it, apart from hinges.
    prove every other in avoided { is_hinge(other) or deepening(obstructions).has(other) }
    prove every other in avoided { is_hinge(other) or not contents.overlaps(other.rect) }
    if one.area.clear.is_empty() {
      prove one.is_lost_under_a_hinge(window) or is_free(contents, frame, avoided)
    } else {
      // Padding only ends at an obstruction, and a hinge has no end inside the window.
      prove is_tight(one.area.clear, edge, frame, avoided)
      prove one.area.clear.side(edge) <= contents.side(edge)
      obstructions_start_outside(frame, window)
      the_inner_side_is_not_padded(one.area.clear, frame, edge, avoided)
    }
  }
}

proof fn obstructions_start_outside(frame: Rect, window: Window) {
  require window.frame().contains(frame)

  claim every one in window.obstructions() { one.rect.side(one.edge) <= frame.side(one.edge) }
}

// What comes in from beyond one side of a frame can't be against the opposite side of `clear`.
proof fn the_inner_side_is_not_padded(
  clear: Rect,
  frame: Rect,
  edge: Edge,
  avoided: [Obstruction],
) {
  require frame.contains(clear), every side: Edge { is_tight(clear, side, frame, avoided) }
  require every one in avoided {
    if frame.overlaps(one.rect) { one.rect.side(edge) <= frame.side(edge) }
  }

  require not clear.is_empty()

  claim clear.far_side(edge) == frame.far_side(edge)
}
