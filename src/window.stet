// Describes a window, and turns whatever gets in the way on it into rectangles.

must only panic explicitly

import ./geometry { Coordinate, Edge, Length, Rect, max_length }

// A stretch of an edge, measured from the window's left or top.
pub data Span { start: Coordinate, end: Coordinate } where start <= end

// Something fixed that reaches in from an edge, such as a camera, a home indicator or a desktop's
// window buttons. With no span, it runs along the whole edge. One that's at least as deep as the
// window is a hinge, and goes on without end past the two borders that it joins.
pub data Notch { edge: Edge, depth: Length, span: Span? = none }

pub data Radii {
  top_left: Length = 0,
  top_right: Length = 0,
  bottom_left: Length = 0,
  bottom_right: Length = 0,
}

pub fn Radii.new(radius: Length) -> Radii {
  Radii { top_left: radius, top_right: radius, bottom_left: radius, bottom_right: radius }
}

pub data Window {
  width: Length,
  height: Length,
  notches: List<Notch> = [],
  corner_radii: Radii = Radii {},
  keyboard_height: Length = 0,
}

// A piece is an obstruction too: a `bar` if it reserves room, and an `overlay` if it floats.
pub type Kind = notch | rounded_corner | keyboard | bar | overlay

pub data Obstruction { kind: Kind, edge: Edge, rect: Rect }

// The obstructions that a box runs under, and leaves for its children to clear: those of any of
// these kinds, and those on any of these edges apart from hinges.
pub data Ignored { kinds: List<Kind> = [], edges: List<Edge> = [] }

pub fn Ignored.has(self, obstruction: Obstruction) -> Bool {
  spec by_kind = any kind in @kinds { kind == obstruction.kind }
  spec by_edge = any edge in @edges { edge == obstruction.edge }

  claim result == (by_kind or (by_edge and not is_hinge(obstruction)))

  @kinds.has(obstruction.kind) or (@edges.has(obstruction.edge) and not is_hinge(obstruction))
}

pub fn Window.frame(self) -> Rect {
  claim result.left == 0 and result.top == 0 and result.right == @width and result.bottom == @height

  Rect(0, 0, @width, @height)
}

// Whether something of this kind covers a pixel from this edge, going by the declaration alone.
spec fn Window.is_obstructed(self, kind: Kind, edge: Edge, x: Coordinate, y: Coordinate) -> Bool {
  match kind {
    :notch => any notch in @notches { notch.edge == edge and @is_under_notch(notch, x, y) }
    :keyboard => edge == :bottom and @has_pixel(x, y) and y >= @height - @keyboard_height
    :rounded_corner => @is_under_corner(edge, :top, :left, @corner_radii.top_left, x, y)
      or @is_under_corner(edge, :top, :right, @corner_radii.top_right, x, y)
      or @is_under_corner(edge, :bottom, :left, @corner_radii.bottom_left, x, y)
      or @is_under_corner(edge, :bottom, :right, @corner_radii.bottom_right, x, y)
    :bar | :overlay => false
  }
}

spec fn Window.is_under_notch(self, notch: Notch, x: Int, y: Int) -> Bool {
  opaque

  (along, across) = if notch.edge is :top | :bottom { (x, y) } else { (y, x) }
  if notch.span is some(span) and not (span.start <= along < span.end) { return false }
  if notch.depth >= @frame().depth(notch.edge) {
    // A hinge goes on as far as any rectangle can.
    0 <= along < @frame().length(notch.edge) and -max_length <= across < max_length
  } else {
    @has_pixel(x, y) and @distance_from(notch.edge, x, y) < notch.depth
  }
}

// Whether a pixel is under the arm that lies along `edge`, in the corner of `first` and `second`.
spec fn Window.is_under_corner(
  self,
  edge: Edge,
  first: Edge,
  second: Edge,
  radius: Int,
  x: Int,
  y: Int,
) -> Bool {
  opaque

  (edge == first or edge == second)
    and @has_pixel(x, y)
    and @distance_from(first, x, y) < radius
    and @distance_from(second, x, y) < radius
    and not is_within_arc(@distance_from(edge, x, y), radius)
}

spec fn Window.has_pixel(self, x: Int, y: Int) -> Bool { 0 <= x < @width and 0 <= y < @height }

spec fn Window.distance_from(self, edge: Edge, x: Int, y: Int) -> Int {
  match edge {
    :top => y
    :bottom => @height - 1 - y
    :left => x
    :right => @width - 1 - x
  }
}

spec fn Obstruction.covers(self, kind: Kind, edge: Edge, x: Coordinate, y: Coordinate) -> Bool {
  @kind == kind and @edge == edge and @rect.has_pixel(x, y)
}

pub spec fn Obstruction.starts_at_its_edge(self, frame: Rect) -> Bool {
  @rect.side(@edge) == frame.side(@edge)
}

pub fn Window.obstructions(self) -> List<Obstruction> {
  claim every one in result { one.kind != :bar and one.kind != :overlay }

  // They cover exactly the pixels that were declared.
  claim every kind: Kind, edge: Edge, x: Coordinate, y: Coordinate {
    @is_obstructed(kind, edge, x, y) == any one in result { one.covers(kind, edge, x, y) }
  }

  // The hinges are exactly the notches that were declared at least as deep as the window.
  claim every one in result {
    is_hinge(one) == any notch in @notches {
      one == @notch_obstruction(notch) and notch.depth >= @frame().depth(notch.edge)
    }
  }

  claim every one in result { is_hinge(one) or one.starts_at_its_edge(@frame()) }

  var found = @notches.map(notch => @notch_obstruction(notch))
  found.push(@keyboard())
  found.extend(@corner_obstructions(:top, :left, @corner_radii.top_left))
  found.extend(@corner_obstructions(:top, :right, @corner_radii.top_right))
  found.extend(@corner_obstructions(:bottom, :left, @corner_radii.bottom_left))
  found.extend(@corner_obstructions(:bottom, :right, @corner_radii.bottom_right))
  found.retain(obstruction => not obstruction.rect.is_empty())
  found
}

internal fn Window.keyboard(self) -> Obstruction {
  Obstruction {
    kind: :keyboard,
    edge: :bottom,
    rect: @frame().split(:bottom, @keyboard_height).strip,
  }
}

// A hinge is known by its rectangle, since another kind or field would break callers' patterns.
pub fn is_hinge(obstruction: Obstruction) -> Bool {
  obstruction.kind == :notch and obstruction.rect == obstruction.rect.without_end(obstruction.edge)
}

fn Window.notch_obstruction(self, notch: Notch) -> Obstruction {
  claim result.kind == :notch and result.edge == notch.edge
  claim is_hinge(result) or result.starts_at_its_edge(@frame())
  claim every x: Coordinate, y: Coordinate {
    result.rect.has_pixel(x, y) == @is_under_notch(notch, x, y)
  }

  var rect = @frame().split(notch.edge, notch.depth).strip
  if notch.span is some(span) {
    rect = match notch.edge {
      :top | :bottom => Rect { ..rect, left: span.start, right: span.end }
      :left | :right => Rect { ..rect, top: span.start, bottom: span.end }
    }
  }

  rect = rect.clipped_to(@frame())
  if notch.depth >= @frame().depth(notch.edge) { rect = rect.without_end(notch.edge) }
  Obstruction { kind: :notch, edge: notch.edge, rect }
}

// Covers what a rounded corner cuts off with an L: one arm along each edge, as long as the radius,
// and just thick enough for the two to meet at the middle of the arc.
fn Window.corner_obstructions(self, first: Edge, second: Edge, radius: Length) -> [Obstruction; 2] {
  proved require first is :top | :bottom, second is :left | :right

  claim result[0].kind == :rounded_corner and result[1].kind == :rounded_corner
  claim result[0].starts_at_its_edge(@frame()) and result[1].starts_at_its_edge(@frame())
  claim every edge: Edge, x: Coordinate, y: Coordinate {
    @is_under_corner(edge, first, second, radius, x, y)
      == (result[0].covers(:rounded_corner, edge, x, y)
        or result[1].covers(:rounded_corner, edge, x, y))
  }

  square = @frame().split(first, radius).strip.split(second, radius).strip
  thickness = arc_inset(radius)
  [
    Obstruction { kind: :rounded_corner, edge: first, rect: square.split(first, thickness).strip },
    Obstruction {
      kind: :rounded_corner,
      edge: second,
      rect: square.split(second, thickness).strip,
    },
  ]
}

// How far the middle of a corner's arc is from either edge, rounded up. It's about 0.29 of the
// radius.
fn arc_inset(radius: Length) -> Size {
  claim result <= radius and is_within_arc(result, radius)
  claim not is_within_arc(result - 1, radius)
  claim every inset in 0..radius { is_within_arc(inset, radius) == (inset >= result) }

  radius - (radius * radius / 2).isqrt()
}

// Whether the point that's `inset` from both edges is on the screen.
spec fn is_within_arc(inset: Int, radius: Int) -> Bool {
  2 * (radius - inset) * (radius - inset) <= radius * radius
}

// A pixel that the arc cuts into is under one of the two arms. `x` and `y` are its distances from
// the corner's edges.
pub proof fn the_arms_cover_the_arc(x: Length, y: Length, radius: Length) {
  require x < radius, y < radius
  require (radius - x) * (radius - x) + (radius - y) * (radius - y) > radius * radius

  claim not is_within_arc(x, radius) or not is_within_arc(y, radius)
}
