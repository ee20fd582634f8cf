// Cuts each piece, in turn, off the room that the earlier ones left. That alone decides both how
// pieces stack on an edge and who gets a corner.

must only panic explicitly

import ./area { Area, Ignored }
import ./clearing { clear_part, is_safe, none_runs_through }
import ./geometry { Coordinate, Edge, Length, Rect }
import ./window { Kind, Obstruction }

// A piece either takes room away from the content, or floats above it.
pub type Mode = reserves | floats

pub data Piece {
  name: Text,
  edge: Edge,
  // What its contents need. Its frame is deeper by whatever obstructs its own edge.
  thickness: Length,
  // A higher one is nearer the window's edge, wins corners and is hidden later. In a tie, the piece
  // that was declared first is higher.
  priority: Int = 0,
  mode: Mode = :reserves,
  is_optional: Bool = false,
  ignores: Ignored = Ignored {},
}

pub data Placed { piece: Piece, area: Area }

// Whether its contents got less than the thickness that they need.
pub fn Placed.is_squeezed(self) -> Bool {
  claim result == not @has_its_thickness()

  usable = if @area.clear.is_empty() { 0 } else { @area.clear.depth(@piece.edge) }
  usable < @piece.thickness
}

// A line as long as the piece is thick can be drawn across it, inside its padding.
pub spec fn Placed.has_its_thickness(self) -> Bool {
  @piece.thickness == 0 or match @piece.edge {
    :top | :bottom => @area.clear.has_room_for(1, @piece.thickness)
    :left | :right => @area.clear.has_room_for(@piece.thickness, 1)
  }
}

// The piece, as something that other boxes have to stay clear of.
pub fn Placed.obstruction(self) -> Obstruction {
  claim result.rect == @area.frame and result.edge == @piece.edge
  claim result.kind == if @piece.mode == :floats { :overlay } else { :bar }

  kind: Kind = match @piece.mode {
    :reserves => :bar
    :floats => :overlay
  }

  Obstruction { kind, edge: @piece.edge, rect: @area.frame }
}

pub data Stack { placed: List<Placed>, rest: Rect }

pub spec fn are_apart(placed: [Placed]) -> Bool {
  every i in 0..placed.size {
    every j in 0..i { not placed[i].area.frame.overlaps(placed[j].area.frame) }
  }
}

pub spec fn Placed.avoids(self, obstructions: [Obstruction]) -> Bool {
  every obstruction in obstructions {
    @piece.ignores.has(obstruction) or not @area.clear.overlaps(obstruction.rect)
  }
}

// Seen from its own edge, each piece is outside all the later ones.
pub spec fn are_outermost_first(placed: [Placed]) -> Bool {
  every i in 0..placed.size {
    every j in 0..i {
      placed[i].area.frame.is_past(placed[j].area.frame, placed[j].piece.edge)
    }
  }
}

// Each piece lies along its own edge of the room that the ones before it left.
pub spec fn are_stacked(placed: [Placed], room: Rect) -> Bool {
  opaque

  every at, one in placed { one.lies_along_its_edge(room_left(room, placed[..at])) }
}

pub spec fn are_just_deep_enough(
  placed: [Placed],
  room: Rect,
  obstructions: [Obstruction],
) -> Bool {
  opaque

  every at, one in placed {
    one.is_just_deep_enough(room_left(room, placed[..at]), obstructions)
  }
}

// Each piece moves the side of the room that it's on to the end of its frame.
pub spec fn room_left(room: Rect, placed: [Placed]) -> Rect {
  last = placed.last() else return room
  before = room_left(room, placed[..placed.size - 1])
  frame = last.area.frame
  if not before.contains(frame) { return before }
  match last.piece.edge {
    :top => Rect { ..before, top: frame.bottom }
    :bottom => Rect { ..before, bottom: frame.top }
    :left => Rect { ..before, left: frame.right }
    :right => Rect { ..before, right: frame.left }
  }
}

// Its frame is against that side of the room, from end to end.
pub spec fn Placed.lies_along_its_edge(self, room: Rect) -> Bool {
  opaque

  frame = @area.frame
  room.contains(frame) and frame.side(@piece.edge) == room.side(@piece.edge) and match @piece.edge {
    :top | :bottom => frame.left == room.left and frame.right == room.right
    :left | :right => frame.top == room.top and frame.bottom == room.bottom
  }
}

// Its frame ends one thickness past the room's side and all that pushes it in, or sooner if the
// room ends there.
pub spec fn Placed.is_just_deep_enough(self, room: Rect, obstructions: [Obstruction]) -> Bool {
  opaque

  edge = @piece.edge
  start = @area.frame.far_side(edge) - @piece.thickness
  is_enough = start >= room.side(edge) and every one in obstructions {
    if @piece.is_pushed_in_by(one, room) { start >= one.rect.far_side(edge) }
  }

  is_needed = start <= room.side(edge) or any one in obstructions {
    @piece.is_pushed_in_by(one, room) and start <= one.rect.far_side(edge)
  }

  is_needed and (is_enough or @area.frame.far_side(edge) == room.far_side(edge))
}

pub spec fn Piece.is_pushed_in_by(self, obstruction: Obstruction, room: Rect) -> Bool {
  obstruction.edge == @edge and room.overlaps(obstruction.rect) and not @ignores.has(obstruction)
}

pub spec fn Placed.takes_from(self, edge: Edge, other_edge: Edge) -> Bool {
  not @area.frame.is_empty() and (@piece.edge == edge or @piece.edge == other_edge)
}

pub spec fn Placed.is_reached_from_another_edge(self, obstructions: [Obstruction]) -> Bool {
  any one in obstructions {
    one.edge != @piece.edge and @area.frame.overlaps(one.rect) and not @piece.ignores.has(one)
  }
}

pub fn stack(room: Rect, pieces: [Piece], obstructions: [Obstruction]) -> Stack {
  claim result.placed.map(one => one.piece) == pieces
  claim room.contains(result.rest) and are_apart(result.placed)
  claim every one in result.placed {
    room.contains(one.area.frame) and not one.area.frame.overlaps(result.rest)
  }

  claim every one in result.placed { one.avoids(obstructions) }
  claim every one in result.placed { one.area.clears(obstructions, one.piece.ignores) }
  claim are_stacked(result.placed, room) and are_just_deep_enough(result.placed, room, obstructions)
  claim are_outermost_first(result.placed)
  claim result.rest == room_left(room, result.placed)

  var placed = List<Placed>(), rest = room
  for piece in pieces {
    invariant are_stacked(placed, room) and are_just_deep_enough(placed, room, obstructions)
    invariant every one in placed { rest.is_past(one.area.frame, one.piece.edge) }
    invariant rest == room_left(room, placed)

    parts = rest.split(piece.edge, obstructed_depth(rest, piece, obstructions) + piece.thickness)
    next = Placed { piece, area: Area(parts.strip, obstructions, piece.ignores) }
    proof one_more_is_stacked(placed, next, room, obstructions)
    placed.push(next)
    rest = parts.rest
  }

  Stack { placed, rest }
}

// How far obstructions on the piece's own edge reach into the room. Those on other edges only
// shorten its contents.
fn obstructed_depth(room: Rect, piece: Piece, obstructions: [Obstruction]) -> u32 {
  spec start = room.side(piece.edge) + result

  claim every one in obstructions {
    if piece.is_pushed_in_by(one, room) { start >= one.rect.far_side(piece.edge) }
  }

  claim result == 0 or any one in obstructions {
    piece.is_pushed_in_by(one, room) and start == one.rect.far_side(piece.edge)
  }

  var deepest: u32 = 0
  for obstruction in obstructions {
    if obstruction.edge == piece.edge and not piece.ignores.has(obstruction) {
      deepest = max(deepest, u32(room.reach_of(obstruction.rect, piece.edge)))
    }
  }

  deepest
}

proof fn one_more_is_stacked(
  placed: [Placed],
  next: Placed,
  room: Rect,
  obstructions: [Obstruction],
) {
  spec left = room_left(room, placed)

  require are_stacked(placed, room) and are_just_deep_enough(placed, room, obstructions)
  require next.lies_along_its_edge(left), next.is_just_deep_enough(left, obstructions)

  claim are_stacked(placed + [next], room)
  claim are_just_deep_enough(placed + [next], room, obstructions)

  prove every at in 0..=placed.size { (placed + [next])[..at] == placed[..at] }
}

pub proof fn no_pixel_is_left_out(placed: [Placed], room: Rect, x: Coordinate, y: Coordinate) {
  require are_stacked(placed, room), room.has_pixel(x, y)

  claim room_left(room, placed).has_pixel(x, y)
    or any one in placed { one.area.frame.has_pixel(x, y) }

  if not placed.is_empty() {
    the_last_is_stacked_on_the_rest(placed, room)
    no_pixel_is_left_out(placed[..placed.size - 1], room, x, y)
  }
}

proof fn the_last_is_stacked_on_the_rest(placed: [Placed], room: Rect) {
  spec earlier = placed[..placed.size - 1]

  require not placed.is_empty(), are_stacked(placed, room)

  claim are_stacked(earlier, room)
  claim placed[placed.size - 1].lies_along_its_edge(room_left(room, earlier))

  prove every at in 0..placed.size { earlier[..at] == placed[..at] }
}

// A side of the room stays where it is until a piece takes some pixels from it.
proof fn an_unused_side_stays(placed: [Placed], room: Rect, edge: Edge) {
  require are_stacked(placed, room), not room_left(room, placed).is_empty()
  require every one in placed { one.piece.edge != edge or one.area.frame.is_empty() }

  claim room_left(room, placed).side(edge) == room.side(edge)

  if not placed.is_empty() {
    the_last_is_stacked_on_the_rest(placed, room)
    an_unused_side_stays(placed[..placed.size - 1], room, edge)
  }
}

// The first piece to take some pixels from either of two edges reaches the corner where they meet.
pub proof fn the_first_reaches_the_corner(
  placed: [Placed],
  room: Rect,
  at: Size,
  across: Edge,
  down: Edge,
) {
  spec frame = placed[at].area.frame

  require at < placed.size, are_stacked(placed, room)
  require across is :top | :bottom, down is :left | :right
  require placed[at].takes_from(across, down)
  require every i in 0..at { not placed[i].takes_from(across, down) }

  claim frame.side(across) == room.side(across) and frame.side(down) == room.side(down)

  prove every i in 0..at { placed[..at][..i] == placed[..i] }
  prove placed[at].lies_along_its_edge(room_left(room, placed[..at]))
  an_unused_side_stays(placed[..at], room, across)
  an_unused_side_stays(placed[..at], room, down)
}

pub proof fn a_squeeze_has_a_cause(
  placed: [Placed],
  room: Rect,
  obstructions: [Obstruction],
  at: Size,
) {
  spec left = room_left(room, placed[..at])

  require at < placed.size,
    are_stacked(placed, room),
    are_just_deep_enough(placed, room, obstructions)
  require placed[at].area.clears(obstructions, placed[at].piece.ignores)
  require not room_left(room, placed).is_empty()

  claim placed[at].has_its_thickness() or placed[at].is_reached_from_another_edge(obstructions)

  the_room_only_shrinks(placed, room, at + 1)
  prove placed[..at + 1][..at] == placed[..at]
  prove placed[at].lies_along_its_edge(left)
  a_whole_frame_holds_the_thickness(placed[at], left, obstructions)
}

proof fn the_room_only_shrinks(placed: [Placed], room: Rect, count: Size) {
  require count <= placed.size

  claim room_left(room, placed[..count]).contains(room_left(room, placed))

  if count < placed.size {
    the_room_only_shrinks(placed[..placed.size - 1], room, count)
    prove placed[..placed.size - 1][..count] == placed[..count]
  }
}

proof fn a_whole_frame_holds_the_thickness(one: Placed, room: Rect, obstructions: [Obstruction]) {
  spec frame = one.area.frame
  spec edge = one.piece.edge

  require one.lies_along_its_edge(room), one.is_just_deep_enough(room, obstructions)
  require one.area.clears(obstructions, one.piece.ignores)
  require not room.is_empty(), frame.far_side(edge) < room.far_side(edge)

  claim one.has_its_thickness() or one.is_reached_from_another_edge(obstructions)

  if one.piece.thickness > 0 and not one.is_reached_from_another_edge(obstructions) {
    spec avoided = obstructions.filter(obstruction => not one.piece.ignores.has(obstruction))
    spec contents = match edge {
      :top => Rect { ..frame, top: frame.bottom - one.piece.thickness }
      :bottom => Rect { ..frame, bottom: frame.top + one.piece.thickness }
      :left => Rect { ..frame, left: frame.right - one.piece.thickness }
      :right => Rect { ..frame, right: frame.left + one.piece.thickness }
    }

    prove every obstruction in avoided {
      if frame.overlaps(obstruction.rect) {
        obstruction.edge == edge and contents.is_past(obstruction.rect, edge)
      }
    }

    prove none_runs_through(avoided, frame) and is_safe(contents, frame, avoided)
    prove one.area.clear == clear_part(frame, avoided)
    prove one.area.clear.contains(contents)
  }
}
