// Lays out the pieces in one given way.

part of edgebars

// What `arrange` was asked for, with the highest piece first.
data Request { window: read Window, ranked: List<Piece>, minimum: Minimum }

fn Request.new(window: Window, pieces: [Piece], minimum: Minimum) -> Request {
  claim result.window == window and result.minimum == minimum
  claim result.ranked == ranking.highest_first(pieces)

  Request { window, ranked: ranking.highest_first(pieces), minimum }
}

fn Request.lay_out(self, way: [Size?]) -> Layout {
  spec selection = select(@ranked, way)

  proved require is_way(way, @ranked)

  claim result.window == @window
    and result.minimum == @minimum
    and result.hidden == selection.hidden
  claim result.avoids(@window.obstructions())
  claim result.clears_each_once(@window.obstructions())
  claim result.has_exact_depths(deepening(@window.obstructions()))
  claim result.bars.map(bar => choice_of(bar))
    == selection.shown.filter(one => one.piece.mode == :reserves)
  claim result.overlays.map(overlay => choice_of(overlay))
    == selection.shown.filter(one => one.piece.mode == :floats)
  claim result.placed().size == selection.shown.size
  claim every one in result.placed() { selection.shown.has(choice_of(one)) }
  claim every choice in selection.shown {
    any one in result.placed() { choice_of(one) == choice }
  }

  Selection { shown, hidden } = select(@ranked, way)
  proof each_reserves_or_floats(shown)
  around = Surroundings(@window)
  bars = stack(@window.frame(), shown.filter(one => one.piece.mode == :reserves), around)
  overlays = stack(bars.rest, shown.filter(one => one.piece.mode == :floats), around).placed
  content = area.for_content(
    bars.rest,
    around.obstructions,
    @minimum,
    overlays.map(overlay => overlay.obstruction()),
  )
  Layout { window: @window, minimum: @minimum, bars: bars.placed, overlays, content, hidden }
}

data Attempt { way: Way, layout: Layout }

spec fn Attempt.is_laid_out(self, request: Request) -> Bool {
  is_way(@way, request.ranked)
    and request.lay_out(@way) returns _
    and identical(@layout, request.lay_out(@way))
}
