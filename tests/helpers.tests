// Short ways to declare pieces and to read a layout, for the other tests.

import edgebars { Area, Corner, Edge, Layout, Length, Piece, Placed, Rect }

pub fn bar(name: Str, edge: Edge, thickness: Length, priority: Int = 0) -> Piece {
  Piece { name, edge, thickness, priority }
}

pub fn overlay(name: Str, edge: Edge, thickness: Length, priority: Int = 0) -> Piece {
  Piece { name, edge, thickness, priority, mode: :floats }
}

pub fn optional(piece: Piece) -> Piece { Piece { ..piece, is_optional: true } }

pub fn all_required(pieces: [Piece]) -> List<Piece> {
  pieces.map(piece => Piece { ..piece, is_optional: false })
}

pub fn placed(layout: Layout, name: Str) -> Placed {
  layout.find(name) else panic("it isn't placed")
}

pub fn area_of(layout: Layout, name: Str) -> Area { placed(layout, name).area }

pub fn frame_of(layout: Layout, name: Str) -> Rect { area_of(layout, name).frame }

// The bar in each corner, in reading order, with a dash for none.
pub fn owners(layout: Layout) -> Text {
  Corner.all.map(corner => "{layout.corner_owner(corner) else "-"}").join(" ")
}

pub fn squeezed(pieces: [Placed]) -> List<Text> {
  pieces.filter(one => one.is_squeezed()).map(one => one.piece.name)
}

// The frame and the clear area of each piece, and then of the content.
pub fn rects(layout: Layout) -> List<(Rect, Rect)> {
  areas = (layout.bars + layout.overlays).map(one => one.area) + [layout.content]
  areas.map(area => (area.frame, area.clear))
}
