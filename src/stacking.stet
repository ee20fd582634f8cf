// Cuts each piece, in turn, off the room that the earlier ones left. That alone decides both how
// pieces stack on an edge and who gets a corner.

must only panic explicitly

import ./area { Area, Ignored }
import ./geometry { Edge, Length, Rect }
import ./window { Kind, Obstruction }

// A piece either takes room away from the content, or floats above it.
pub type Mode = reserves | floats

pub data Piece {
  name: Text,
  edge: Edge,
  // What its contents need. Its frame is deeper by whatever obstructs its own edge.
  thickness: Length,
  // A higher one is nearer the window's edge, wins corners and is hidden later. In a tie, the piece
  // that was declared first is higher.
  priority: Int = 0,
  mode: Mode = :reserves,
  is_optional: Bool = false,
  ignores: Ignored = Ignored {},
}

pub data Placed { piece: Piece, area: Area }

// Whether its contents got less than the thickness that they need.
pub fn Placed.is_squeezed(self) -> Bool {
  claim result == not @has_its_thickness()

  usable = if @area.clear.is_empty() { 0 } else { @area.clear.depth(@piece.edge) }
  usable < @piece.thickness
}

// A line as long as the piece is thick can be drawn across it, inside its padding.
pub spec fn Placed.has_its_thickness(self) -> Bool {
  @piece.thickness == 0 or match @piece.edge {
    :top | :bottom => @area.clear.has_room_for(1, @piece.thickness)
    :left | :right => @area.clear.has_room_for(@piece.thickness, 1)
  }
}

// The piece, as something that other boxes have to stay clear of.
pub fn Placed.obstruction(self) -> Obstruction {
  claim result.rect == @area.frame and result.edge == @piece.edge
  claim result.kind == if @piece.mode == :floats { :overlay } else { :bar }

  kind: Kind = match @piece.mode {
    :reserves => :bar
    :floats => :overlay
  }

  Obstruction { kind, edge: @piece.edge, rect: @area.frame }
}

pub data Stack { placed: List<Placed>, rest: Rect }

pub spec fn are_apart(placed: [Placed]) -> Bool {
  every i in 0..placed.size {
    every j in 0..i { not placed[i].area.frame.overlaps(placed[j].area.frame) }
  }
}

pub spec fn Placed.avoids(self, obstructions: [Obstruction]) -> Bool {
  every obstruction in obstructions {
    @piece.ignores.has(obstruction) or not @area.clear.overlaps(obstruction.rect)
  }
}

pub fn stack(room: Rect, pieces: [Piece], obstructions: [Obstruction]) -> Stack {
  claim result.placed.map(one => one.piece) == pieces
  claim room.contains(result.rest) and are_apart(result.placed)
  claim every one in result.placed {
    room.contains(one.area.frame) and not one.area.frame.overlaps(result.rest)
  }

  claim every one in result.placed { one.avoids(obstructions) }

  var placed = List<Placed>(), rest = room
  for piece in pieces {
    parts = rest.split(piece.edge, obstructed_depth(rest, piece, obstructions) + piece.thickness)
    placed.push(Placed { piece, area: Area(parts.strip, obstructions, piece.ignores) })
    rest = parts.rest
  }

  Stack { placed, rest }
}

// How far obstructions on the piece's own edge reach into the room. Those on other edges only
// shorten its contents.
fn obstructed_depth(room: Rect, piece: Piece, obstructions: [Obstruction]) -> u32 {
  var deepest: u32 = 0
  for obstruction in obstructions {
    if obstruction.edge == piece.edge and not piece.ignores.has(obstruction) {
      deepest = max(deepest, u32(room.reach_of(obstruction.rect, piece.edge)))
    }
  }

  deepest
}
