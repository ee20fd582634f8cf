// Cuts each piece, in turn, off the room that the earlier ones left. That alone decides both how
// pieces stack on an edge and who gets a corner.

part proofs/stacking

must only panic explicitly

import ./area { Area, Ignored }
import ./clearing { is_free, is_tight }
import ./geometry { Coordinate, Edge, Length, Rect }
import ./window as windows { Kind, Obstruction, Window, is_hinge }

// A piece either takes room away from the content, or floats above it.
pub type Mode = reserves | floats

pub data Piece {
  name: Text,
  edge: Edge,
  // What its contents need. Its frame is deeper by whatever obstructs its own stretch of the edge,
  // except a hinge.
  thickness: Length,
  // How long its frame is along its edge, where it's centered on the window as far as the room
  // and the keyboard allow. With none, it runs along all that's left of the edge.
  length: Length? = none,
  // A higher one is nearer the window's edge, wins corners and is hidden later. In a tie, the piece
  // that was declared first is higher.
  priority: Int = 0,
  mode: Mode = :reserves,
  is_optional: Bool = false,
  ignores: Ignored = Ignored {},
  // Its other forms, in order of preference. The declaration is form 0, and these count from 1.
  fallbacks: List<Fallback> = [],
}

// Whatever it leaves out is as in the piece's declaration, and not as in the fallback before it.
pub data Fallback {
  edge: Edge? = none,
  thickness: Length? = none,
  length: NewLength? = none,
  mode: Mode? = none,
  ignores: Ignored? = none,
}

// A fallback gives a piece another length, or takes its length away.
pub type NewLength = pixels(Length) | whole_edge

// The piece as if it had been declared in that form, with no fallbacks.
pub fn Piece.in_form(self, form: Size) -> Piece {
  require form <= @fallbacks.size

  claim result == declared_as(self, form)

  // Building it field by field avoids copying the fallbacks.
  unchanged = Fallback {}
  fallback = if form == 0 { unchanged } else { @fallbacks[form - 1] }
  Piece {
    name: @name,
    edge: fallback.edge else @edge,
    thickness: fallback.thickness else @thickness,
    length: match fallback.length {
      some(:pixels(length)) => length
      some(:whole_edge) => none
      none => @length
    },
    priority: @priority,
    mode: fallback.mode else @mode,
    is_optional: @is_optional,
    ignores: fallback.ignores else @ignores,
  }
}

pub spec fn declared_as(piece: Piece, form: Int) -> Piece {
  changes = piece.fallbacks.get(form - 1) else Fallback {}
  Piece {
    name: piece.name,
    edge: changes.edge else piece.edge,
    thickness: changes.thickness else piece.thickness,
    length: match changes.length {
      some(:pixels(length)) => length
      some(:whole_edge) => none
      none => piece.length
    },
    priority: piece.priority,
    mode: changes.mode else piece.mode,
    is_optional: piece.is_optional,
    ignores: changes.ignores else piece.ignores,
  }
}

// A piece in the form that it takes, and that form's number.
pub data Choice { piece: Piece, form: Size }

// Its `piece` is as if it had been declared in the form that it takes.
pub data Placed { piece: Piece, area: Area, form: Size = 0 }

pub spec fn choice_of(placed: Placed) -> Choice {
  Choice { piece: placed.piece, form: placed.form }
}

pub spec fn Placed.is_form_of(self, declared: Piece) -> Bool {
  @form <= declared.fallbacks.size and @piece == declared_as(declared, @form)
}

// Whether its contents got less than the thickness that they need.
pub fn Placed.is_squeezed(self) -> Bool {
  claim result == not @has_its_thickness()

  usable = if @area.clear.is_empty() { 0 } else { @area.clear.depth(@piece.edge) }
  usable < @piece.thickness
}

// A line as long as the piece is thick can be drawn across it, inside its padding.
pub spec fn Placed.has_its_thickness(self) -> Bool {
  @piece.thickness == 0 or match @piece.edge {
    :top | :bottom => @area.clear.has_room_for(1, @piece.thickness)
    :left | :right => @area.clear.has_room_for(@piece.thickness, 1)
  }
}

// The piece, as something that other boxes have to stay clear of.
pub fn Placed.obstruction(self) -> Obstruction {
  claim result.rect == @area.frame and result.edge == @piece.edge
  claim result.kind == if @piece.mode == :floats { :overlay } else { :bar }

  kind: Kind = match @piece.mode {
    :reserves => :bar
    :floats => :overlay
  }

  Obstruction { kind, edge: @piece.edge, rect: @area.frame }
}

pub data Stack { placed: List<Placed>, rest: Rect }

pub spec fn are_apart(placed: [Placed]) -> Bool {
  every i in 0..placed.size {
    every j in 0..i { not placed[i].area.frame.overlaps(placed[j].area.frame) }
  }
}

pub spec fn Placed.avoids(self, obstructions: [Obstruction]) -> Bool {
  every obstruction in obstructions {
    @piece.ignores.has(obstruction) or not @area.clear.overlaps(obstruction.rect)
  }
}

// Seen from its own edge, each piece is outside all the later ones.
pub spec fn are_outermost_first(placed: [Placed]) -> Bool {
  every i in 0..placed.size {
    every j in 0..i {
      placed[i].area.frame.is_past(placed[j].area.frame, placed[j].piece.edge)
    }
  }
}

// Each piece lies along its own edge of the room that the ones before it left.
pub spec fn are_stacked(placed: [Placed], room: Rect) -> Bool {
  opaque

  every at, one in placed { one.lies_along_its_edge(room_left(room, placed[..at])) }
}

pub spec fn are_in_place(placed: [Placed], room: Rect, window: Window) -> Bool {
  opaque

  every at, one in placed { one.is_in_place(room_left(room, placed[..at]), window) }
}

pub spec fn are_just_deep_enough(
  placed: [Placed],
  room: Rect,
  obstructions: [Obstruction],
) -> Bool {
  opaque

  every at, one in placed {
    one.is_just_deep_enough(room_left(room, placed[..at]), obstructions)
  }
}

// Each piece moves the side of the room that it's on to the end of its frame.
pub spec fn room_left(room: Rect, placed: [Placed]) -> Rect {
  last = placed.last() else return room
  before = room_left(room, placed[..placed.size - 1])
  frame = last.area.frame
  if not before.contains(frame) { return before }
  match last.piece.edge {
    :top => Rect { ..before, top: frame.bottom }
    :bottom => Rect { ..before, bottom: frame.top }
    :left => Rect { ..before, left: frame.right }
    :right => Rect { ..before, right: frame.left }
  }
}

// Its frame is against that side of the room, and runs from end to end unless its length is less.
pub spec fn Placed.lies_along_its_edge(self, room: Rect) -> Bool {
  opaque

  frame = @area.frame
  edge = @piece.edge
  room.contains(frame)
    and frame.side(edge) == room.side(edge)
    and frame.length(edge)
      == if @piece.length is some(length) and length < room.length(edge) {
        length
      } else {
        room.length(edge)
      }
}

// The gap after it is as large as the gap before it, or a pixel larger. It's off center only if
// it's against the end of the room that keeps it from moving back.
pub spec fn Placed.is_centered(self, room: Rect, window: Rect) -> Bool {
  opaque

  frame = @area.frame
  edge = @piece.edge
  before = frame.start(edge) - window.start(edge)
  after = window.end(edge) - frame.end(edge)
  (before <= after or frame.start(edge) == room.start(edge))
    and (after <= before + 1 or frame.end(edge) == room.end(edge))
}

// It's centered, unless it's a side piece that heeds the keyboard and reaches it. That one is at
// the top of its room, or ends at the keyboard's top and is no lower than the center.
pub spec fn Placed.is_in_place(self, room: Rect, window: Window) -> Bool {
  opaque

  frame = @area.frame
  keyboard_top = window.height - window.keyboard_height
  heeds_keyboard = not @piece.ignores.kinds.has(:keyboard) and not @piece.ignores.edges.has(:bottom)
  if @piece.edge is :left | :right and heeds_keyboard and frame.bottom >= keyboard_top {
    frame.top == room.top
      or (frame.bottom == keyboard_top and frame.top <= window.height - frame.bottom)
  } else {
    @is_centered(room, window.frame())
  }
}

// Its frame ends one thickness past the room's side and all that pushes it in, or sooner if the
// room ends there.
pub spec fn Placed.is_just_deep_enough(self, room: Rect, obstructions: [Obstruction]) -> Bool {
  opaque

  edge = @piece.edge
  start = @area.frame.far_side(edge) - @piece.thickness
  is_enough = start >= room.side(edge) and every one in obstructions {
    if @piece.is_pushed_in_by(one, @stretch_of(room)) { start >= one.rect.far_side(edge) }
  }

  is_needed = start <= room.side(edge) or any one in obstructions {
    @piece.is_pushed_in_by(one, @stretch_of(room)) and start <= one.rect.far_side(edge)
  }

  is_needed and (is_enough or @area.frame.far_side(edge) == room.far_side(edge))
}

// The part of the room that's between the two ends of its frame.
pub spec fn Placed.stretch_of(self, room: Rect) -> Rect {
  match @piece.edge {
    :top | :bottom => Rect { ..room, left: @area.frame.left, right: @area.frame.right }
    :left | :right => Rect { ..room, top: @area.frame.top, bottom: @area.frame.bottom }
  }
}

pub spec fn Piece.is_pushed_in_by(self, obstruction: Obstruction, room: Rect) -> Bool {
  obstruction.edge == @edge and room.overlaps(obstruction.rect) and not @ignores.has(obstruction)
}

pub spec fn Placed.takes_from(self, edge: Edge, other_edge: Edge) -> Bool {
  @area.frame.depth(@piece.edge) > 0 and (@piece.edge == edge or @piece.edge == other_edge)
}

// Whether it has a length, and the pixel is in the rows or columns that it takes from its edge.
pub spec fn Placed.keeps_empty(self, x: Int, y: Int) -> Bool {
  @piece.length is not none and match @piece.edge {
    :top | :bottom => @area.frame.top <= y < @area.frame.bottom
    :left | :right => @area.frame.left <= x < @area.frame.right
  }
}

// Its frame is no deeper than its thickness, or ends within that of something that it touches.
pub spec fn Placed.grows_only_for_what_it_touches(self, obstructions: [Obstruction]) -> Bool {
  frame = @area.frame
  edge = @piece.edge
  frame.depth(edge) <= @piece.thickness or any one in obstructions {
    frame.overlaps(one.rect) and frame.far_side(edge) <= one.rect.far_side(edge) + @piece.thickness
  }
}

pub spec fn Placed.is_reached_from_another_edge(self, obstructions: [Obstruction]) -> Bool {
  any one in obstructions {
    one.edge != @piece.edge and @area.frame.overlaps(one.rect) and not @piece.ignores.has(one)
  }
}

pub spec fn Placed.is_lost_under_a_hinge(self, window: Window) -> Bool {
  @area.clear.is_empty() and any one in window.obstructions() {
    is_hinge(one) and @area.frame.overlaps(one.rect) and not @piece.ignores.has(one)
  }
}

// A piece's contents stay clear of all the obstructions, and its frame grows for the `deepening`
// ones.
pub fn stack(
  room: Rect,
  window: Window,
  choices: [Choice],
  obstructions: [Obstruction],
  deepening: [Obstruction],
) -> Stack {
  proved require window.frame().contains(room)

  claim result.placed.map(one => choice_of(one)) == choices
  claim room.contains(result.rest) and are_apart(result.placed)
  claim every one in result.placed {
    room.contains(one.area.frame) and not one.area.frame.overlaps(result.rest)
  }

  claim every one in result.placed { one.avoids(obstructions) }
  claim every one in result.placed { one.area.clears(obstructions, one.piece.ignores) }
  claim are_stacked(result.placed, room) and are_just_deep_enough(result.placed, room, deepening)
  claim are_outermost_first(result.placed) and are_in_place(result.placed, room, window)
  claim result.rest == room_left(room, result.placed)

  var placed = List<Placed>(), rest = room
  for choice in choices {
    invariant are_stacked(placed, room) and are_just_deep_enough(placed, room, deepening)
    invariant are_in_place(placed, room, window)
    invariant every one in placed { rest.is_past(one.area.frame, one.piece.edge) }
    invariant rest == room_left(room, placed)

    Choice { piece, form } = choice
    stretch = stretch_for(piece, rest, window)
    depth = obstructed_depth(stretch, piece, deepening) + piece.thickness
    frame = stretch.split(piece.edge, depth).strip
    next = Placed { piece, area: Area(frame, obstructions, piece.ignores), form }
    proof one_more_is_stacked(placed, next, room, window, deepening)
    placed.push(next)

    // A short piece takes its depth from the whole edge, so the room at its ends stays empty.
    rest = rest.split(piece.edge, depth).rest
  }

  Stack { placed, rest }
}

// The part of the room that the piece lies along. One with a length is centered on the window, and
// on a side it then moves up to clear the keyboard, as far as the room allows.
fn stretch_for(piece: Piece, room: Rect, window: Window) -> Rect {
  length = piece.length else return room
  centered = room.centered_stretch(piece.edge, length, window.frame())
  keyboard = window.keyboard()
  if piece.edge is :top | :bottom or piece.ignores.has(keyboard) { return centered }
  rise = (centered.bottom - keyboard.rect.top).clamp(0, centered.top - room.top)
  Rect { ..centered, top: centered.top - rise, bottom: centered.bottom - rise }
}

// How far obstructions on the piece's own edge reach into the room. Those on other edges only
// shorten its contents.
fn obstructed_depth(room: Rect, piece: Piece, obstructions: [Obstruction]) -> u32 {
  spec start = room.side(piece.edge) + result

  claim every one in obstructions {
    if piece.is_pushed_in_by(one, room) { start >= one.rect.far_side(piece.edge) }
  }

  claim result == 0 or any one in obstructions {
    piece.is_pushed_in_by(one, room) and start == one.rect.far_side(piece.edge)
  }

  var deepest: u32 = 0
  for obstruction in obstructions {
    if obstruction.edge == piece.edge and not piece.ignores.has(obstruction) {
      deepest = max(deepest, u32(room.reach_of(obstruction.rect, piece.edge)))
    }
  }

  deepest
}
