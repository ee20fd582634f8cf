// Describes a window, and turns whatever gets in the way on it into rectangles.

must only panic explicitly

import ./geometry { Coordinate, Edge, Length, Rect }

// A stretch of an edge, measured from the window's left or top.
pub data Span { start: Coordinate, end: Coordinate } where start <= end

// Something fixed that reaches in from an edge, such as a camera, a home indicator or a desktop's
// window buttons. With no span, it runs along the whole edge.
pub data Notch { edge: Edge, depth: Length, span: Span? = none }

pub data Radii {
  top_left: Length = 0,
  top_right: Length = 0,
  bottom_left: Length = 0,
  bottom_right: Length = 0,
}

pub fn Radii.new(radius: Length) -> Radii {
  Radii { top_left: radius, top_right: radius, bottom_left: radius, bottom_right: radius }
}

pub data Window {
  width: Length,
  height: Length,
  notches: List<Notch> = [],
  corner_radii: Radii = Radii {},
  keyboard_height: Length = 0,
}

// A piece is an obstruction too: a `bar` if it reserves room, and an `overlay` if it floats.
pub type Kind = notch | rounded_corner | keyboard | bar | overlay

pub data Obstruction { kind: Kind, edge: Edge, rect: Rect }

pub fn Window.frame(self) -> Rect { Rect(0, 0, @width, @height) }

pub fn Window.obstructions(self) -> List<Obstruction> {
  var found = @notches.map(notch => @notch_obstruction(notch))
  keyboard = @frame().split(:bottom, @keyboard_height).strip
  found.push(Obstruction { kind: :keyboard, edge: :bottom, rect: keyboard })
  found.extend(@corner_obstructions(:top, :left, @corner_radii.top_left))
  found.extend(@corner_obstructions(:top, :right, @corner_radii.top_right))
  found.extend(@corner_obstructions(:bottom, :left, @corner_radii.bottom_left))
  found.extend(@corner_obstructions(:bottom, :right, @corner_radii.bottom_right))
  found.retain(obstruction => not obstruction.rect.is_empty())
  found
}

fn Window.notch_obstruction(self, notch: Notch) -> Obstruction {
  var rect = @frame().split(notch.edge, notch.depth).strip
  if notch.span is some(span) {
    rect = match notch.edge {
      :top | :bottom => Rect { ..rect, left: span.start, right: span.end }
      :left | :right => Rect { ..rect, top: span.start, bottom: span.end }
    }
  }

  Obstruction { kind: :notch, edge: notch.edge, rect: rect.clipped_to(@frame()) }
}

// Covers what a rounded corner cuts off with an L: one arm along each edge, as long as the radius,
// and just thick enough for the two to meet at the middle of the arc.
fn Window.corner_obstructions(self, first: Edge, second: Edge, radius: Length) -> [Obstruction; 2] {
  square = @frame().split(first, radius).strip.split(second, radius).strip
  thickness = arc_inset(radius)
  [
    Obstruction { kind: :rounded_corner, edge: first, rect: square.split(first, thickness).strip },
    Obstruction {
      kind: :rounded_corner,
      edge: second,
      rect: square.split(second, thickness).strip,
    },
  ]
}

// How far the middle of a corner's arc is from either edge, rounded up. It's about 0.29 of the
// radius.
fn arc_inset(radius: Length) -> Size {
  claim result <= radius and is_within_arc(result, radius)
  claim not is_within_arc(result - 1, radius)

  radius - (radius * radius / 2).isqrt()
}

// Whether the point that's `inset` from both edges is on the screen.
spec fn is_within_arc(inset: Int, radius: Int) -> Bool {
  2 * (radius - inset) * (radius - inset) <= radius * radius
}
