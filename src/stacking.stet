// Cuts each piece, in turn, off the room that the earlier ones left. That alone decides both how
// pieces stack on an edge and who gets a corner.

part specs/stacking, proofs/stacking

must only panic explicitly

import ./area { Area }
import ./clearing { deepest_reach, is_free, is_tight }
import ./declarations { Choice, Piece, declared_as }
import ./geometry { Coordinate, Edge, Length, Rect }
import ./surroundings { Surroundings, deepening }
import ./window as windows { Kind, Obstruction, Window, is_hinge }

pub data Stack { placed: List<Placed>, rest: Rect }

pub fn stack(room: Rect, choices: [Choice], around: Surroundings) -> Stack {
  proved require around.window.frame().contains(room)

  claim result.placed.map(one => choice_of(one)) == choices
  claim room.contains(result.rest) and are_apart(result.placed)
  claim every one in result.placed {
    room.contains(one.area.frame) and not one.area.frame.overlaps(result.rest)
  }

  claim every one in result.placed { one.avoids(around.obstructions) }
  claim every one in result.placed { one.area.clears(around.obstructions, one.piece.ignores) }
  claim are_stacked(result.placed, room)
    and are_just_deep_enough(result.placed, room, around.deepening)
  claim are_outermost_first(result.placed) and are_in_place(result.placed, room, around.window)
  claim result.rest == room_left(room, result.placed)

  var placed = List<Placed>(), rest = room
  for choice in choices {
    invariant are_stacked(placed, room) and are_just_deep_enough(placed, room, around.deepening)
    invariant are_in_place(placed, room, around.window)
    invariant every one in placed { rest.is_past(one.area.frame, one.piece.edge) }
    invariant rest == room_left(room, placed)

    Choice { piece, form } = choice
    stretch = place_along_edge(piece, rest, around.window)

    // Obstructions from other edges only shorten its contents.
    depth = deepest_reach(stretch, piece.edge, around.deepening, piece.ignores) + piece.thickness
    frame = stretch.split(piece.edge, depth).strip
    next = Placed { piece, area: Area(frame, around.obstructions, piece.ignores), form }
    proof one_more_is_stacked(placed, next, room, around.window, around.deepening)
    placed.push(next)

    // A short piece takes its depth from the whole edge, so the room at its ends stays empty.
    rest = rest.split(piece.edge, depth).rest
  }

  Stack { placed, rest }
}

// Decides where a piece goes along its edge, and returns that stretch of the room, at its whole
// depth. One with a length is as near the window's center as it can be within the room, and on a
// side, above the keyboard.
fn place_along_edge(piece: Piece, room: Rect, window: Window) -> Rect {
  proved require window.frame().contains(room)

  length = piece.length else return room
  match piece.edge {
    :top | :bottom => {
      width = min(length, room.width())
      left = start_near_center(width, window.width, room.left, room.right)
      Rect { ..room, left, right: left + width }
    }
    :left | :right => {
      height = min(length, room.height())
      keyboard = window.keyboard()
      end = if piece.ignores.has(keyboard) {
        room.bottom
      } else {
        min(room.bottom, keyboard.rect.top)
      }

      top = start_near_center(height, window.height, room.top, end)
      Rect { ..room, top, bottom: top + height }
    }
  }
}

// If the length doesn't fit between `start` and `end`, it runs on past `end`.
fn start_near_center(
  length: Size,
  window_length: Length,
  start: Coordinate,
  end: Coordinate,
) -> Int {
  proved require length <= window_length

  // It's off center only if it's against the end that keeps it from moving back.
  claim result == start
    or (result > start and result + length <= end and 2 * result + length <= window_length)
  claim result + length >= end or 2 * result + length + 1 >= window_length

  centered = (window_length - length) / 2
  max(min(centered, end - length), start)
}

// Its `piece` is as if it had been declared in the form that it takes.
pub data Placed { piece: Piece, area: Area, form: Size = 0 }

// Whether its contents got less than the thickness that they need.
pub fn Placed.is_squeezed(self) -> Bool {
  claim result == not @has_its_thickness()

  usable = if @area.clear.is_empty() { 0 } else { @area.clear.depth(@piece.edge) }
  usable < @piece.thickness
}

// The piece, as something that other boxes have to stay clear of.
pub fn Placed.obstruction(self) -> Obstruction {
  claim result.rect == @area.frame and result.edge == @piece.edge
  claim result.kind == if @piece.mode == :floats { :overlay } else { :bar }

  kind: Kind = match @piece.mode {
    :reserves => :bar
    :floats => :overlay
  }

  Obstruction { kind, edge: @piece.edge, rect: @area.frame }
}
