// What's proved about using a layout. Each of these follows from the claims of several calls.

part of edgebars

// Wherever the content's child is, it's padded only for overlays.
pub proof fn the_contents_child_never_pads_twice(
  window: Window,
  pieces: [Piece],
  minimum: Minimum,
  frame: Rect,
  ignored: Ignored,
) {
  spec layout = arrange(window, pieces, minimum)
  spec child = layout.content.nest(frame, ignored)

  require can_be_arranged(pieces)

  claim child.clears(layout.overlays.map(overlay => overlay.obstruction()), ignored)
  claim child.padding() == Insets {}
    or any overlay in layout.overlays { frame.overlaps(overlay.area.frame) }

  // These keep the search short.
  prove layout.clears_each_once(window.obstructions())
  prove layout.content.uncleared == layout.overlays.map(overlay => overlay.obstruction())
}

// Wherever a piece's child is, it's padded only for what the piece ignores.
pub proof fn a_pieces_child_never_pads_twice(
  window: Window,
  pieces: [Piece],
  minimum: Minimum,
  parent: Placed,
  frame: Rect,
  ignored: Ignored,
) {
  spec child = parent.area.nest(frame, ignored)
  spec left_to_child = window.obstructions().filter(one => parent.piece.ignores.has(one))

  require can_be_arranged(pieces), arrange(window, pieces, minimum).placed().has(parent)

  claim child.clears(left_to_child, ignored)
  claim child.padding() == Insets {} or any one in left_to_child { frame.overlaps(one.rect) }

  prove parent.area.clears(window.obstructions(), parent.piece.ignores)
  prove parent.area.uncleared == left_to_child
}

// `screen` is any of the parts that hinges divide the content's frame into.
pub proof fn the_content_fits_if_any_screen_would_do(
  window: Window,
  pieces: [Piece],
  minimum: Minimum,
  screen: Rect,
) {
  spec layout = arrange(window, pieces, minimum)
  spec alone = clear_area(screen, window.obstructions())

  require can_be_arranged(pieces), is_part(screen, layout.content.frame, window.obstructions())

  claim if alone.has_room_for(max(minimum.width, 1), max(minimum.height, 1)) {
    layout.content_fits()
  }

  prove layout.clears_each_once(window.obstructions())
  prove layout.content.clear == clear_area(layout.content.frame, window.obstructions(), minimum)
  clearing.a_part_is_undivided(screen, layout.content.frame, window.obstructions())
  prove clearing.is_as_good(layout.content.clear, alone, minimum)
}

// A bar loses thickness only if the bars use up the window, something reaches it from another edge,
// or a hinge or a length of 0 leaves it no pixels.
pub proof fn no_bar_is_squeezed_for_nothing(
  window: Window,
  pieces: [Piece],
  minimum: Minimum,
  at: Size,
) {
  spec layout = arrange(window, pieces, minimum)
  spec bar = layout.bars[at]

  require can_be_arranged(pieces), at < layout.bars.size

  claim if bar.is_squeezed() and not layout.content.frame.is_empty() and bar.piece.length != 0 {
    bar.is_reached_from_another_edge(window.obstructions()) or bar.is_lost_under_a_hinge(window)
  } by {
    stacking.a_squeeze_has_a_cause(layout.bars, window, at)
  }
}

pub proof fn only_what_touches_a_frame_deepens_it(
  window: Window,
  pieces: [Piece],
  minimum: Minimum,
  at: Size,
) {
  spec layout = arrange(window, pieces, minimum)

  require can_be_arranged(pieces), at < layout.placed().size

  claim layout.placed()[at].grows_only_for_what_it_touches(window.obstructions())

  if at < layout.bars.size {
    stacking.a_depth_has_a_cause(layout.bars, window.frame(), window, at)
  } else {
    stacking.a_depth_has_a_cause(
      layout.overlays,
      layout.content.frame,
      window,
      at - layout.bars.size,
    )
  }
}

// Its content is too small, or it squeezes a bar that can be cured: one that's optional, or isn't
// squeezed in some way of arranging the required pieces.
spec fn Layout.is_worth_giving_way_for(self, request: Request) -> Bool {
  opaque

  not @content_fits() or any bar in @bars {
    bar.is_squeezed() and (bar.piece.is_optional or not is_incurable(bar.piece.name, request))
  }
}

// A way's form for a piece is the one that it has in this layout.
spec fn Layout.gives(self, piece: Piece, form: Size?) -> Bool {
  if form is some(number) {
    any one in @placed() { one.piece.name == piece.name and one.form == number }
  } else {
    @hidden.has(piece.name)
  }
}

// `other` is any way that treats the higher pieces as the layout does, and shows one that it hides.
pub proof fn nothing_is_hidden_in_vain(
  window: Window,
  pieces: [Piece],
  minimum: Minimum,
  at: Size,
  other: Way,
) {
  spec layout = arrange(window, pieces, minimum)
  spec request = Request(window, pieces, minimum)
  spec instead = request.lay_out(other)

  require can_be_arranged(pieces), at < request.ranked.size, is_way(other, request.ranked)
  require every higher in 0..at { layout.gives(request.ranked[higher], other[higher]) }
  require layout.hidden.has(request.ranked[at].name), other[at] is not none

  claim instead.is_cramped()

  // A layout that isn't cramped has cured every squeeze already.
  claim if layout.is_cramped() { instead.is_worth_giving_way_for(request) }

  the_layout_passed_it_over(window, pieces, minimum, at, other)
  what_can_be_helped(instead, request)
}

// `other` is any way that treats the higher pieces as the layout does, and leaves this one as
// declared.
pub proof fn a_bar_keeps_its_form_while_it_can(
  window: Window,
  pieces: [Piece],
  minimum: Minimum,
  at: Size,
  other: Way,
) {
  spec layout = arrange(window, pieces, minimum)
  spec request = Request(window, pieces, minimum)
  spec instead = request.lay_out(other)

  require can_be_arranged(pieces), at < request.ranked.size, is_way(other, request.ranked)
  require every higher in 0..at { layout.gives(request.ranked[higher], other[higher]) }
  require request.ranked[at].mode == :reserves,
    other[at] == some(0),
    not layout.gives(request.ranked[at], some(0))

  claim instead.is_cramped()

  the_layout_passed_it_over(window, pieces, minimum, at, other)
}

// `arrange` claims that the first bar in the list is the highest. If that one has a length and
// stops short of the corner, no other bar gets it.
pub proof fn the_highest_bar_on_its_edges_owns_a_corner(layout: Layout, corner: Corner) {
  spec highest = layout.bars.find_where(bar => bar.takes_from(corner.across(), corner.down()))

  claim if highest is some(at)
      and not room_left(layout.window.frame(), layout.bars[..at]).is_empty() {
    bar = layout.bars[at]
    if bar.piece.length is none or layout.is_in_corner(bar.area.frame, corner) {
      layout.corner_owner(corner) is some(name) and name == bar.piece.name
    } else {
      layout.corner_owner(corner) is none
    }
  }

  if highest is some(at) and not room_left(layout.window.frame(), layout.bars[..at]).is_empty() {
    stacking.only_the_first_reaches_the_corner(
      layout.bars,
      layout.window.frame(),
      at,
      corner.across(),
      corner.down(),
    )
  }
}

// That's apart from the room at the ends of a bar that has a length.
pub proof fn bars_and_content_fill_the_window(layout: Layout, x: Length, y: Length) {
  require x < layout.window.width, y < layout.window.height

  claim layout.content.frame.has_pixel(x, y)
    or any bar in layout.bars { bar.area.frame.has_pixel(x, y) or bar.keeps_empty(x, y) }

  stacking.no_pixel_is_left_out(layout.bars, layout.window.frame(), x, y)
}
