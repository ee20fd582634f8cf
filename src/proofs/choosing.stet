// Lemmas about the search for a way.

part of edgebars

spec fn are_the_incurable(names: Set<Text>, request: Request) -> Bool {
  opaque

  every name: Text { names.has(name) == is_incurable(name, request) }
}

spec fn Cures.are_right_for(self, request: Request) -> Bool {
  if @incurable is some(names) { are_the_incurable(names, request) } else { true }
}

// These three say what `choose_way` knows for each of its rules, of the ways that are better than
// `next`.
spec fn all_are_cramped_before(next: Way, request: Request) -> Bool {
  every other: Way {
    if is_way(other, request.ranked) and is_better(other, next) {
      request.lay_out(other) returns _ and request.lay_out(other).is_cramped()
    }
  }
}

spec fn is_first_beyond_help_before(next: Way, first: Attempt?, request: Request) -> Bool {
  if first is some(found) {
    found.is_laid_out(request) and found.layout.is_cramped() and found.is_first_beyond_help(request)
  } else {
    every other: Way {
      if is_way(other, request.ranked) and is_better(other, next) {
        request.lay_out(other) returns _ and not request.lay_out(other).is_beyond_help(request)
      }
    }
  }
}

spec fn is_roomiest_before(next: Way, roomiest: Attempt?, request: Request) -> Bool {
  found = roomiest else return every other: Way {
    not (is_way(other, request.ranked)
      and is_bare(other, request.ranked)
      and is_better(other, next))
  }

  most = share_of_minimum(found.layout.content.clear, request.minimum)
  found.is_laid_out(request)
    and found.layout.is_cramped()
    and found.is_roomiest_so_far(request)
    and every other: Way {
      if is_way(other, request.ranked)
          and is_bare(other, request.ranked)
          and is_better(other, next) {
        request.lay_out(other) returns _
          and share_of_minimum(request.lay_out(other).content.clear, request.minimum) <= most
      }
    }
}

spec fn Attempt.is_first_beyond_help(self, request: Request) -> Bool {
  opaque

  @layout.is_beyond_help(request) and every other: Way {
    if is_way(other, request.ranked) and is_better(other, @way) {
      tried = request.lay_out(other)
      request.lay_out(other) returns _ and not tried.is_beyond_help(request)
    }
  }
}

spec fn Attempt.is_roomiest_so_far(self, request: Request) -> Bool {
  opaque

  is_bare(@way, request.ranked) and every other: Way {
    if is_way(other, request.ranked) and is_bare(other, request.ranked) and is_better(other, @way) {
      tried = request.lay_out(other)
      request.lay_out(other) returns _
        and share_of_minimum(tried.content.clear, request.minimum)
          < share_of_minimum(@layout.content.clear, request.minimum)
    }
  }
}

proof fn the_incurable_are_squeezed(request: Request, way: Way) {
  spec required = request.required_only()
  spec layout = required.lay_out(way)

  require is_way(way, required.ranked), required.lay_out(way) returns _

  claim every name: Text {
    if is_incurable(name, request) { layout.squeezes(name) }
  }
}

proof fn an_overlay_floats(request: Request, way: Way, at: Size) {
  spec layout = request.lay_out(way)

  require have_distinct_names(request.ranked), is_way(way, request.ranked), at < request.ranked.size
  require layout.squeezes_overlay(request.ranked[at].name)

  claim floats(request.ranked[at], way[at])

  a_layout_shows_its_way(request, way)
  if layout.overlays.first_where(one => one.piece.name == request.ranked[at].name)
      is some(overlay) {
    prove way[at] == some(overlay.form) and overlay.is_form_of(request.ranked[at])
  }
}

proof fn overlays_move_no_bar(request: Request, way: Way, other: Way) {
  spec first = request.lay_out(way)
  spec second = request.lay_out(other)

  require is_way(way, request.ranked),
    is_way(other, request.ranked),
    differ_only_in_overlays(way, other, request.ranked)

  claim first.bars == second.bars
    and first.content.clear == second.content.clear
    and first.hidden == second.hidden
  claim first.is_cramped() == second.is_cramped()
  claim first.is_beyond_help(request) == second.is_beyond_help(request)

  ranking.overlays_select_the_same_bars(request.ranked, way, other)
}

spec fn Layout.shows(self, way: [Size?], ranked: [Piece]) -> Bool {
  opaque

  way.size == ranked.size
    and @placed().size + @hidden.size == ranked.size
    and every at, piece in ranked {
      @hidden.has(piece.name) == (way[at] is none)
        and (way[at] is none or any one in @placed() { one.is_form_of(piece) })
        and every one in @placed() {
          if one.piece.name == piece.name { way[at] == some(one.form) and one.is_form_of(piece) }
        }
    }
}

proof fn a_layout_shows_its_way(request: Request, way: Way) {
  spec layout = request.lay_out(way)

  require have_distinct_names(request.ranked), is_way(way, request.ranked)

  claim layout.shows(way, request.ranked)
  claim if is_bare(way, request.ranked) {
    every one in layout.placed() { not one.piece.is_optional }
  }

  ranking.what_a_way_selects(request.ranked, way)
  prove every at, piece in request.ranked { layout.hidden.has(piece.name) == (way[at] is none) }
  prove every at, piece in request.ranked {
    way[at] is none or any one in layout.placed() { one.is_form_of(piece) }
  }

  prove every at, piece in request.ranked {
    every one in layout.placed() {
      if one.piece.name == piece.name { way[at] == some(one.form) and one.is_form_of(piece) }
    }
  }
}

proof fn a_way_keeps_the_order(window: Window, pieces: [Piece], minimum: Minimum, way: Way) {
  spec request = Request(window, pieces, minimum)
  spec layout = request.lay_out(way)

  require have_distinct_names(pieces), is_way(way, request.ranked)

  claim layout.accounts_for(pieces) and layout.hides_in_order(pieces)
  claim are_shown_highest_first(layout.bars.map(bar => choice_of(bar)), pieces)
  claim are_shown_highest_first(layout.overlays.map(overlay => choice_of(overlay)), pieces)
  claim are_named_lowest_first(layout.hidden, pieces)
  claim if is_bare(way, request.ranked) {
    every one in layout.placed() { not one.piece.is_optional }
  }

  a_layout_shows_its_way(request, way)
  ranking.selecting_keeps_the_order(request.ranked, way, pieces)
  a_shown_way_accounts_for_all(layout, request.ranked, way, pieces)
}

proof fn a_shown_way_accounts_for_all(layout: Layout, ranked: [Piece], way: Way, pieces: [Piece]) {
  require is_way(way, ranked), layout.shows(way, ranked), ranked.size == pieces.size
  require ranking.are_highest_first(ranked, pieces), every piece in pieces { ranked.has(piece) }

  claim layout.accounts_for(pieces)
  claim layout.hides_in_order(pieces)
}

proof fn a_layout_gives_one_form(layout: Layout, ranked: [Piece], way: Way, other: Way, at: Size) {
  require layout.shows(way, ranked), other.size == ranked.size, at < ranked.size
  require every higher in 0..at { layout.gives(ranked[higher], other[higher]) }

  claim every higher in 0..at { way[higher] == other[higher] }
  claim layout.gives(ranked[at], way[at])
    and layout.hidden.has(ranked[at].name) == (way[at] is none)
}

// Had its higher overlays kept the forms that were first chosen, `other` would be a better way.
proof fn a_better_way_was_passed_over(request: Request, settled: Way, other: Way, at: Size) {
  spec chosen = choose_way(request)
  spec instead = request.lay_out(other)

  require is_way(other, request.ranked), at < request.ranked.size
  require differ_only_in_overlays(chosen.way, settled, request.ranked)
  require every higher in 0..at { settled[higher] == other[higher] }
  require is_preferred(other[at], chosen.way[at])

  claim instead.is_cramped()
  claim if chosen.layout.is_cramped() { not instead.is_beyond_help(request) }

  spec better = chosen.way[..at] + other[at..]
  ways.splicing_makes_a_better_way(chosen.way, settled, other, at, request.ranked)
  overlays_move_no_bar(request, better, other)
}

proof fn the_layout_passed_it_over(
  window: Window,
  pieces: [Piece],
  minimum: Minimum,
  at: Size,
  other: Way,
) {
  spec layout = arrange(window, pieces, minimum)
  spec request = Request(window, pieces, minimum)
  spec instead = request.lay_out(other)

  require can_be_arranged(pieces), at < request.ranked.size, is_way(other, request.ranked)
  require every higher in 0..at { layout.gives(request.ranked[higher], other[higher]) }
  require (layout.hidden.has(request.ranked[at].name) and other[at] is not none)
    or (request.ranked[at].mode == :reserves
      and other[at] == some(0)
      and not layout.gives(request.ranked[at], some(0)))

  claim instead.is_cramped()
  claim if layout.is_cramped() { not instead.is_beyond_help(request) }

  spec chosen = choose_way(request)
  spec settled = settle_overlays(request, chosen)
  a_layout_shows_its_way(request, settled.way)
  a_layout_gives_one_form(layout, request.ranked, settled.way, other, at)
  overlays_move_no_bar(request, chosen.way, settled.way)
  a_better_way_was_passed_over(request, settled.way, other, at)
}

proof fn what_can_be_helped(layout: Layout, request: Request) {
  claim layout.is_beyond_help(request) or layout.is_worth_giving_way_for(request)
}

proof fn each_reserves_or_floats(shown: [Choice]) {
  claim shown.size
    == shown.filter(one => one.piece.mode == :reserves).size
      + shown.filter(one => one.piece.mode == :floats).size
}
