// Lemmas about a stack of pieces.

part of stacking

proof fn one_more_is_stacked(
  placed: [Placed],
  next: Placed,
  room: Rect,
  obstructions: [Obstruction],
) {
  spec left = room_left(room, placed)

  require are_stacked(placed, room) and are_just_deep_enough(placed, room, obstructions)
  require next.lies_along_its_edge(left), next.is_just_deep_enough(left, obstructions)

  claim are_stacked(placed + [next], room)
  claim are_just_deep_enough(placed + [next], room, obstructions)
}

pub proof fn no_pixel_is_left_out(placed: [Placed], room: Rect, x: Coordinate, y: Coordinate) {
  require are_stacked(placed, room), room.has_pixel(x, y)

  claim room_left(room, placed).has_pixel(x, y)
    or any one in placed { one.area.frame.has_pixel(x, y) }

  if not placed.is_empty() { no_pixel_is_left_out(placed[..placed.size - 1], room, x, y) }
}

// A side of the room stays where it is until a piece takes some pixels from it.
proof fn an_unused_side_stays(placed: [Placed], room: Rect, edge: Edge) {
  require are_stacked(placed, room), not room_left(room, placed).is_empty()
  require every one in placed { one.piece.edge != edge or one.area.frame.is_empty() }

  claim room_left(room, placed).side(edge) == room.side(edge)

  if not placed.is_empty() { an_unused_side_stays(placed[..placed.size - 1], room, edge) }
}

// The first piece to take some pixels from either of two edges reaches the corner where they meet.
pub proof fn the_first_reaches_the_corner(
  placed: [Placed],
  room: Rect,
  at: Size,
  across: Edge,
  down: Edge,
) {
  spec frame = placed[at].area.frame

  require at < placed.size, are_stacked(placed, room)
  require across is :top | :bottom, down is :left | :right
  require placed[at].takes_from(across, down)
  require every i in 0..at { not placed[i].takes_from(across, down) }

  claim frame.side(across) == room.side(across) and frame.side(down) == room.side(down)

  // Neither side had moved when this piece was cut.
  an_unused_side_stays(placed[..at], room, across)
  an_unused_side_stays(placed[..at], room, down)
}

pub proof fn a_squeeze_has_a_cause(
  placed: [Placed],
  room: Rect,
  obstructions: [Obstruction],
  at: Size,
) {
  spec left = room_left(room, placed[..at])

  require at < placed.size,
    are_stacked(placed, room),
    are_just_deep_enough(placed, room, obstructions)
  require placed[at].area.clears(obstructions, placed[at].piece.ignores)
  require not room_left(room, placed).is_empty()

  claim placed[at].has_its_thickness() or placed[at].is_reached_from_another_edge(obstructions)

  the_room_only_shrinks(placed, room, at + 1)
  a_whole_frame_holds_the_thickness(placed[at], left, obstructions)
}

proof fn the_room_only_shrinks(placed: [Placed], room: Rect, count: Size) {
  require count <= placed.size

  claim room_left(room, placed[..count]).contains(room_left(room, placed))

  if count < placed.size {
    the_room_only_shrinks(placed[..placed.size - 1], room, count)
  }
}

proof fn a_whole_frame_holds_the_thickness(one: Placed, room: Rect, obstructions: [Obstruction]) {
  spec frame = one.area.frame
  spec edge = one.piece.edge

  require one.lies_along_its_edge(room), one.is_just_deep_enough(room, obstructions)
  require one.area.clears(obstructions, one.piece.ignores)
  require not room.is_empty(), frame.far_side(edge) < room.far_side(edge)

  claim one.has_its_thickness() or one.is_reached_from_another_edge(obstructions)

  if one.piece.thickness > 0 and not one.is_reached_from_another_edge(obstructions) {
    spec avoided = obstructions.filter(obstruction => not one.piece.ignores.has(obstruction))
    spec contents = match edge {
      :top => Rect { ..frame, top: frame.bottom - one.piece.thickness }
      :bottom => Rect { ..frame, bottom: frame.top + one.piece.thickness }
      :left => Rect { ..frame, left: frame.right - one.piece.thickness }
      :right => Rect { ..frame, right: frame.left + one.piece.thickness }
    }

    // The inner end of the frame is past all that reaches it, so the padding leaves it alone.
    prove none_runs_through(avoided, frame) and is_safe(contents, frame, avoided)
  }
}
