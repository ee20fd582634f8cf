// Lemmas about the search for a way.

part of edgebars

spec fn are_the_incurable(
  names: Set<Text>,
  window: Window,
  ranked: [Piece],
  minimum: Minimum,
) -> Bool {
  opaque

  every name: Text {
    names.has(name) == is_incurable(name, window, ranked, minimum)
  }
}

spec fn Attempt.is_first_beyond_help(
  self,
  window: Window,
  ranked: [Piece],
  minimum: Minimum,
) -> Bool {
  opaque

  @layout.is_beyond_help(ranked) and every other: Way {
    if is_way(other, ranked) and is_better(other, @way) {
      tried = lay_out(window, select(ranked, other), minimum)
      lay_out(window, select(ranked, other), minimum) returns _ and not tried.is_beyond_help(ranked)
    }
  }
}

spec fn Attempt.is_roomiest_so_far(
  self,
  window: Window,
  ranked: [Piece],
  minimum: Minimum,
) -> Bool {
  opaque

  is_bare(@way, ranked) and every other: Way {
    if is_way(other, ranked) and is_bare(other, ranked) and is_better(other, @way) {
      tried = lay_out(window, select(ranked, other), minimum)
      lay_out(window, select(ranked, other), minimum) returns _
        and tried.share_of_minimum() < @layout.share_of_minimum()
    }
  }
}

proof fn what_is_beyond_help(layout: Layout, ranked: [Piece], names: Set<Text>) {
  require are_the_incurable(names, layout.window, ranked, layout.minimum)

  claim layout.fits_apart_from(names) == layout.is_beyond_help(ranked)
}

proof fn the_incurable_are_squeezed(window: Window, ranked: [Piece], minimum: Minimum, way: Way) {
  spec required = ranked.filter(piece => not piece.is_optional)
  spec layout = lay_out(window, select(required, way), minimum)

  require is_way(way, required), lay_out(window, select(required, way), minimum) returns _

  claim every name: Text {
    if is_incurable(name, window, ranked, minimum) { layout.squeezes(name) }
  }
}

proof fn an_overlay_floats(window: Window, ranked: [Piece], minimum: Minimum, way: Way, at: Size) {
  spec layout = lay_out(window, select(ranked, way), minimum)

  require have_distinct_names(ranked), is_way(way, ranked), at < ranked.size
  require layout.squeezes_overlay(ranked[at].name)

  claim floats(ranked[at], way[at])

  a_layout_shows_its_way(window, ranked, minimum, way)
  if layout.overlays.first_where(one => one.piece.name == ranked[at].name) is some(overlay) {
    prove way[at] == some(overlay.form) and overlay.is_form_of(ranked[at])
  }
}

proof fn overlays_move_no_bar(
  window: Window,
  ranked: [Piece],
  minimum: Minimum,
  way: Way,
  other: Way,
) {
  spec first = lay_out(window, select(ranked, way), minimum)
  spec second = lay_out(window, select(ranked, other), minimum)

  require is_way(way, ranked), is_way(other, ranked), differ_only_in_overlays(way, other, ranked)

  claim first.bars == second.bars
    and first.content.clear == second.content.clear
    and first.hidden == second.hidden
  claim first.is_cramped() == second.is_cramped()
  claim first.is_beyond_help(ranked) == second.is_beyond_help(ranked)

  ranking.overlays_select_the_same_bars(ranked, way, other)
}

spec fn Layout.shows(self, way: [Size?], ranked: [Piece]) -> Bool {
  opaque

  way.size == ranked.size
    and @placed().size + @hidden.size == ranked.size
    and every at, piece in ranked {
      @hidden.has(piece.name) == (way[at] is none)
        and (way[at] is none or any one in @placed() { one.is_form_of(piece) })
        and every one in @placed() {
          if one.piece.name == piece.name { way[at] == some(one.form) and one.is_form_of(piece) }
        }
    }
}

proof fn a_layout_shows_its_way(window: Window, ranked: [Piece], minimum: Minimum, way: Way) {
  spec layout = lay_out(window, select(ranked, way), minimum)

  require have_distinct_names(ranked), is_way(way, ranked)

  claim layout.shows(way, ranked)
  claim if is_bare(way, ranked) {
    every one in layout.placed() { not one.piece.is_optional }
  }

  ranking.what_a_way_selects(ranked, way)
  prove every at, piece in ranked { layout.hidden.has(piece.name) == (way[at] is none) }
  prove every at, piece in ranked {
    way[at] is none or any one in layout.placed() { one.is_form_of(piece) }
  }

  prove every at, piece in ranked {
    every one in layout.placed() {
      if one.piece.name == piece.name { way[at] == some(one.form) and one.is_form_of(piece) }
    }
  }
}

proof fn a_way_keeps_the_order(window: Window, pieces: [Piece], minimum: Minimum, way: Way) {
  spec ranked = ranking.highest_first(pieces)
  spec layout = lay_out(window, select(ranked, way), minimum)

  require have_distinct_names(pieces), is_way(way, ranked)

  claim layout.accounts_for(pieces) and layout.hides_in_order(pieces)
  claim are_shown_highest_first(layout.bars.map(bar => choice_of(bar)), pieces)
  claim are_shown_highest_first(layout.overlays.map(overlay => choice_of(overlay)), pieces)
  claim are_named_lowest_first(layout.hidden, pieces)
  claim if is_bare(way, ranked) {
    every one in layout.placed() { not one.piece.is_optional }
  }

  a_layout_shows_its_way(window, ranked, minimum, way)
  ranking.selecting_keeps_the_order(ranked, way, pieces)
  a_shown_way_accounts_for_all(layout, ranked, way, pieces)
}

proof fn a_shown_way_accounts_for_all(layout: Layout, ranked: [Piece], way: Way, pieces: [Piece]) {
  require is_way(way, ranked), layout.shows(way, ranked), ranked.size == pieces.size
  require ranking.are_highest_first(ranked, pieces), every piece in pieces { ranked.has(piece) }

  claim layout.accounts_for(pieces)
  claim layout.hides_in_order(pieces)
}

proof fn a_layout_gives_one_form(layout: Layout, ranked: [Piece], way: Way, other: Way, at: Size) {
  require layout.shows(way, ranked), other.size == ranked.size, at < ranked.size
  require every higher in 0..at { layout.gives(ranked[higher], other[higher]) }

  claim every higher in 0..at { way[higher] == other[higher] }
  claim layout.gives(ranked[at], way[at])
    and layout.hidden.has(ranked[at].name) == (way[at] is none)
}

// Had its higher overlays kept the forms that were first chosen, `other` would be a better way.
proof fn a_better_way_was_passed_over(
  window: Window,
  ranked: [Piece],
  minimum: Minimum,
  settled: Way,
  other: Way,
  at: Size,
) {
  spec chosen = choose_way(window, ranked, minimum)
  spec instead = lay_out(window, select(ranked, other), minimum)

  require is_way(other, ranked), at < ranked.size
  require differ_only_in_overlays(chosen.way, settled, ranked)
  require every higher in 0..at { settled[higher] == other[higher] }
  require is_preferred(other[at], chosen.way[at])

  claim instead.is_cramped()
  claim if chosen.layout.is_cramped() { not instead.is_beyond_help(ranked) }

  spec better = chosen.way[..at] + other[at..]
  ways.splicing_makes_a_better_way(chosen.way, settled, other, at, ranked)
  overlays_move_no_bar(window, ranked, minimum, better, other)
}

proof fn the_layout_passed_it_over(
  window: Window,
  pieces: [Piece],
  minimum: Minimum,
  at: Size,
  other: Way,
) {
  spec layout = arrange(window, pieces, minimum)
  spec ranked = ranking.highest_first(pieces)
  spec instead = lay_out(window, select(ranked, other), minimum)

  require can_be_arranged(pieces), at < ranked.size, is_way(other, ranked)
  require every higher in 0..at { layout.gives(ranked[higher], other[higher]) }
  require (layout.hidden.has(ranked[at].name) and other[at] is not none)
    or (ranked[at].mode == :reserves
      and other[at] == some(0)
      and not layout.gives(ranked[at], some(0)))

  claim instead.is_cramped()
  claim if layout.is_cramped() { not instead.is_beyond_help(ranked) }

  spec chosen = choose_way(window, ranked, minimum)
  spec settled = settle_overlays(window, ranked, minimum, chosen)
  a_layout_shows_its_way(window, ranked, minimum, settled.way)
  a_layout_gives_one_form(layout, ranked, settled.way, other, at)
  overlays_move_no_bar(window, ranked, minimum, chosen.way, settled.way)
  a_better_way_was_passed_over(window, ranked, minimum, settled.way, other, at)
}

proof fn what_can_be_helped(layout: Layout, ranked: [Piece]) {
  claim layout.is_beyond_help(ranked) or layout.is_worth_giving_way_for(ranked)
}
