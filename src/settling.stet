// Has squeezed overlays fall back, once a way has been chosen. That moves no bar.

part of edgebars

// Gives each squeezed overlay, highest first, the first of its later floating forms that fits.
fn settle_overlays(request: Request, take chosen: Attempt) -> Attempt {
  proved require have_distinct_names(request.ranked) and chosen.is_laid_out(request)

  claim result.is_laid_out(request)
  claim differ_only_in_overlays((old chosen).way, result.way, request.ranked)

  var settled = chosen
  for at, piece in request.ranked {
    invariant settled.is_laid_out(request)

    // Each turn swaps one floating form for another.
    invariant differ_only_in_overlays((old chosen).way, settled.way, request.ranked)

    if not piece.fallbacks.is_empty() and settled.layout.squeezes_overlay(piece.name) {
      proof an_overlay_floats(request, settled.way, at)
      if unsqueeze(request, settled.way, at) is some(better) { settled = better }
    }
  }

  settled
}

fn unsqueeze(request: Request, way: [Size?], at: Size) -> Attempt? {
  proved require at < request.ranked.size and is_way(way, request.ranked)

  claim if result is some(better) {
    better.is_laid_out(request)
      and better.way == way.with_item_at(at, better.way[at])
      and floats(request.ranked[at], better.way[at])
      and is_preferred(way[at], better.way[at])
      and not better.layout.squeezes_overlay(request.ranked[at].name)
  }

  piece = request.ranked[at]
  form = try way[at]
  for later in form + 1..piece.fallbacks.size + 1 {
    if piece.in_form(later).mode == :reserves { continue }
    var other = copy way
    other[at] = later
    layout = request.lay_out(other)
    if not layout.squeezes_overlay(piece.name) { return Attempt { way: other, layout } }
  }

  none
}

fn Layout.squeezes_overlay(self, name: Str) -> Bool {
  @overlays.any(overlay => overlay.piece.name == name and overlay.is_squeezed())
}
