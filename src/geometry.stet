// Rectangles in whole pixels. The origin is the window's top left corner, and y grows downward.

must only panic explicitly

// Window systems keep their coordinates in 32 bits.
internal const max_length = 0x7fff_ffff

pub type Length = Int where 0 <= it <= max_length
pub type Coordinate = Int where -max_length <= it <= max_length

// How far apart two coordinates are.
pub type Distance = Int where 0 <= it <= 2 * max_length

pub type Edge = top | bottom | left | right

// How far in from each of a box's sides its contents have to stay.
pub data Insets { left: Int = 0, top: Int = 0, right: Int = 0, bottom: Int = 0 }

// Holds the pixels from left and top up to, but not including, right and bottom.
pub data Rect { left: Coordinate, top: Coordinate, right: Coordinate, bottom: Coordinate }
  where left <= right and top <= bottom

pub fn Rect.new(left: Coordinate, top: Coordinate, right: Coordinate, bottom: Coordinate) -> Rect {
  require left <= right and top <= bottom

  Rect { left, top, right, bottom }
}

pub fn Rect.width(self) -> Int { @right - @left }
pub fn Rect.height(self) -> Int { @bottom - @top }
pub fn Rect.is_empty(self) -> Bool { @left == @right or @top == @bottom }

pub fn Rect.has_pixel(self, x: Int, y: Int) -> Bool { @left <= x < @right and @top <= y < @bottom }

pub fn Rect.contains(self, inner: Rect) -> Bool {
  @left <= inner.left and inner.right <= @right and @top <= inner.top and inner.bottom <= @bottom
}

// Whether the two share a pixel. Rectangles that only touch don't, and an empty one never does.
pub fn Rect.overlaps(self, other: Rect) -> Bool {
  max(@left, other.left) < min(@right, other.right)
    and max(@top, other.top) < min(@bottom, other.bottom)
}

// What's within `bounds`. If there's none, it's an empty rectangle on their border.
pub fn Rect.clipped_to(self, bounds: Rect) -> Rect {
  claim bounds.contains(result)
  claim result.is_empty() or @contains(result)

  Rect {
    left: @left.clamp(bounds.left, bounds.right),
    top: @top.clamp(bounds.top, bounds.bottom),
    right: @right.clamp(bounds.left, bounds.right),
    bottom: @bottom.clamp(bounds.top, bounds.bottom),
  }
}

// The least room that the content needs inside its padding. It always needs at least one pixel.
pub data Minimum { width: Length = 0, height: Length = 0 }

// How many pixels of the minimum fit in the rectangle.
pub fn share_of_minimum(rect: Rect, minimum: Minimum) -> Int {
  spec width = max(minimum.width, 1)
  spec height = max(minimum.height, 1)

  claim 0 <= result <= width * height
  claim (result == width * height) == rect.has_room_for(width, height)
  claim (result == 0) == rect.is_empty()

  min(rect.width(), max(minimum.width, 1)) * min(rect.height(), max(minimum.height, 1))
}

// The distance from `edge` to the opposite side.
internal fn Rect.depth(self, edge: Edge) -> Int {
  match edge {
    :top | :bottom => @height()
    :left | :right => @width()
  }
}

// The same stretch along `edge`, going on past that edge and the opposite one as far as any
// rectangle can.
internal fn Rect.without_end(self, edge: Edge) -> Rect {
  match edge {
    :top | :bottom => Rect { ..self, top: -max_length, bottom: max_length }
    :left | :right => Rect { ..self, left: -max_length, right: max_length }
  }
}

// How far `other` reaches into this rectangle, measured from `edge`.
internal fn Rect.reach_of(self, other: Rect, edge: Edge) -> Distance {
  if not @overlaps(other) { return 0 }
  match edge {
    :top => other.bottom - @top
    :bottom => @bottom - other.top
    :left => other.right - @left
    :right => @right - other.left
  }
}

internal data Split { strip: Rect, rest: Rect }

// Cuts a strip off one side. A strip that would be deeper than the rectangle takes all of it.
internal fn Rect.split(self, edge: Edge, depth: Size) -> Split {
  claim @contains(result.strip) and @contains(result.rest)
  claim not result.strip.overlaps(result.rest)
  claim result.strip.depth(edge) == min(depth, @depth(edge))

  taken = min(depth, @depth(edge))
  match edge {
    :top => Split {
      strip: Rect { ..self, bottom: @top + taken },
      rest: Rect { ..self, top: @top + taken },
    }
    :bottom => Split {
      strip: Rect { ..self, top: @bottom - taken },
      rest: Rect { ..self, bottom: @bottom - taken },
    }
    :left => Split {
      strip: Rect { ..self, right: @left + taken },
      rest: Rect { ..self, left: @left + taken },
    }
    :right => Split {
      strip: Rect { ..self, left: @right - taken },
      rest: Rect { ..self, right: @right - taken },
    }
  }
}

// Whether something of this size can be drawn in it.
pub spec fn Rect.has_room_for(self, width: Int, height: Int) -> Bool {
  @left + width <= @right and @top + height <= @bottom
}

pub spec fn Rect.pixels(self) -> Int {
  opaque

  claim result >= 0 and (result == 0) == @is_empty()

  (@right - @left) * (@bottom - @top)
}

// Where the side at `edge` is, on an axis that grows inward from that edge.
pub spec fn Rect.side(self, edge: Edge) -> Int {
  match edge {
    :top => @top
    :bottom => -@bottom
    :left => @left
    :right => -@right
  }
}

// Where the opposite side is, on the same axis.
pub spec fn Rect.far_side(self, edge: Edge) -> Int {
  match edge {
    :top => @bottom
    :bottom => -@top
    :left => @right
    :right => -@left
  }
}

// Where it starts and ends along `edge`, measured from the window's left or top.
pub spec fn Rect.start(self, edge: Edge) -> Int {
  if edge is :top | :bottom { @left } else { @top }
}

pub spec fn Rect.end(self, edge: Edge) -> Int {
  if edge is :top | :bottom { @right } else { @bottom }
}

pub spec fn Rect.length(self, edge: Edge) -> Int { @end(edge) - @start(edge) }

// Whether it has the pixel of `outer` where two of its edges meet.
pub spec fn Rect.is_in_corner_of(self, outer: Rect, edge: Edge, other_edge: Edge) -> Bool {
  not @is_empty()
    and @side(edge) == outer.side(edge)
    and @side(other_edge) == outer.side(other_edge)
}

// Whether all of it is farther from `edge` than all of `other`.
pub spec fn Rect.is_past(self, other: Rect, edge: Edge) -> Bool {
  other.far_side(edge) <= @side(edge)
}

// Whether `other` lies against the outside of one side, along some of its length.
internal spec fn Rect.is_against(self, other: Rect, edge: Edge) -> Bool {
  shares_columns = max(@left, other.left) < min(@right, other.right)
  shares_rows = max(@top, other.top) < min(@bottom, other.bottom)
  not other.is_empty() and match edge {
    :top => shares_columns and other.bottom == @top
    :bottom => shares_columns and other.top == @bottom
    :left => shares_rows and other.right == @left
    :right => shares_rows and other.left == @right
  }
}

// The package's other claims use the same words as its code, so these lemmas tie each to pixels.
pub proof fn sizes_count_pixels(rect: Rect, x: Coordinate, y: Coordinate) {
  claim rect.has_pixel(x, y)
    == (0 <= x - rect.left < rect.width() and 0 <= y - rect.top < rect.height())
  claim rect.is_empty() == not rect.has_pixel(rect.left, rect.top)
}

pub proof fn containing_is_having_every_pixel(
  outer: Rect,
  inner: Rect,
  x: Coordinate,
  y: Coordinate,
) {
  spec has_first = outer.has_pixel(inner.left, inner.top)
  spec has_last = outer.has_pixel(inner.right - 1, inner.bottom - 1)

  claim if outer.contains(inner) and inner.has_pixel(x, y) { outer.has_pixel(x, y) }
  claim if has_first and has_last { outer.contains(inner) }
}

pub proof fn overlapping_is_sharing_a_pixel(a: Rect, b: Rect, x: Coordinate, y: Coordinate) {
  spec first_x = max(a.left, b.left)
  spec first_y = max(a.top, b.top)

  claim if a.has_pixel(x, y) and b.has_pixel(x, y) { a.overlaps(b) }
  claim if a.overlaps(b) {
    a.has_pixel(first_x, first_y) and b.has_pixel(first_x, first_y)
  }
}
