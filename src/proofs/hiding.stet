// Lemmas about the steps of hiding.

part of edgebars

proof fn a_step_keeps_the_order(window: Window, pieces: [Piece], minimum: Minimum, cutoff: Size) {
  spec ranked = ranking.highest_first(pieces)
  spec layout = lay_out(window, hide_from(ranked, cutoff), minimum)

  require have_distinct_names(pieces), cutoff <= ranked.size

  claim layout.accounts_for(pieces) and layout.hides_in_order(pieces)
  claim are_highest_first(layout.bars.map(bar => bar.piece), pieces)
  claim are_highest_first(layout.overlays.map(overlay => overlay.piece), pieces)
  claim ranking.are_named_lowest_first(layout.hidden, pieces)
  claim every at, piece in ranked {
    layout.hidden.has(piece.name) == (piece.is_optional and at >= cutoff)
  }

  claim cutoff > 0 or every one in layout.placed() { not one.piece.is_optional }

  ranking.hiding_keeps_the_order(ranked, cutoff, pieces)
}

proof fn what_is_beyond_help(layout: Layout, bare: Layout, incurable: Set<Text>) {
  require every name in incurable { bare.squeezes(name) }
  require every bar in bare.bars {
    if bar.is_squeezed() { incurable.has(bar.piece.name) }
  }

  claim layout.fits_apart_from(incurable) == layout.is_beyond_help(bare)
  claim if layout.is_cramped() and layout.is_beyond_help(bare) { bare.is_cramped() }
}

proof fn a_cramped_step_has_a_cause(before: Layout, layout: Layout, bare: Layout) {
  require before.is_cramped(), not (layout.is_cramped() and before.is_beyond_help(bare))

  claim before.is_worth_hiding_for(layout, bare)
}
