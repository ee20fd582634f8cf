// How a piece and its other forms are declared.

must only panic explicitly

import ./geometry { Edge, Length, Rect }
import ./window { Ignored, Obstruction }

// A piece either takes room away from the content, or floats above it.
pub type Mode = reserves | floats

pub data Piece {
  name: Text,
  edge: Edge,
  // What its contents need. Its frame is deeper by whatever obstructs its own stretch of the edge,
  // except a hinge.
  thickness: Length,
  // How long its frame is along its edge, where it's centered on the window as far as the room
  // and the keyboard allow. With none, it runs along all that's left of the edge.
  length: Length? = none,
  // A higher one is nearer the window's edge, wins corners and is hidden later. In a tie, the piece
  // that was declared first is higher.
  priority: Int = 0,
  mode: Mode = :reserves,
  is_optional: Bool = false,
  ignores: Ignored = Ignored {},
  // Its other forms, in order of preference. The declaration is form 0, and these count from 1.
  fallbacks: List<Fallback> = [],
}

// Whatever it leaves out is as in the piece's declaration, and not as in the fallback before it.
pub data Fallback {
  edge: Edge? = none,
  thickness: Length? = none,
  length: NewLength? = none,
  mode: Mode? = none,
  ignores: Ignored? = none,
}

// A fallback gives a piece another length, or takes its length away.
pub type NewLength = pixels(Length) | whole_edge

// The piece as if it had been declared in that form, with no fallbacks.
pub fn Piece.in_form(self, form: Size) -> Piece {
  require form <= @fallbacks.size

  claim result == declared_as(self, form)

  // Building it field by field avoids copying the fallbacks.
  unchanged = Fallback {}
  fallback = if form == 0 { unchanged } else { @fallbacks[form - 1] }
  Piece {
    name: @name,
    edge: fallback.edge else @edge,
    thickness: fallback.thickness else @thickness,
    length: match fallback.length {
      some(:pixels(length)) => length
      some(:whole_edge) => none
      none => @length
    },
    priority: @priority,
    mode: fallback.mode else @mode,
    is_optional: @is_optional,
    ignores: fallback.ignores else @ignores,
  }
}

pub spec fn declared_as(piece: Piece, form: Int) -> Piece {
  changes = piece.fallbacks.get(form - 1) else Fallback {}
  Piece {
    name: piece.name,
    edge: changes.edge else piece.edge,
    thickness: changes.thickness else piece.thickness,
    length: match changes.length {
      some(:pixels(length)) => length
      some(:whole_edge) => none
      none => piece.length
    },
    priority: piece.priority,
    mode: changes.mode else piece.mode,
    is_optional: piece.is_optional,
    ignores: changes.ignores else piece.ignores,
  }
}

// A piece in the form that it takes, and that form's number.
pub data Choice { piece: Piece, form: Size }

pub spec fn Piece.is_pushed_in_by(self, obstruction: Obstruction, room: Rect) -> Bool {
  obstruction.edge == @edge and room.overlaps(obstruction.rect) and not @ignores.has(obstruction)
}
