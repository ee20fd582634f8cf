// Lemmas about the pieces that a way shows and hides.

part of ranking

pub proof fn what_a_way_selects(ranked: [Piece], way: [Size?]) {
  spec shown = shown_by(ranked, way)
  spec hidden = hidden_by(ranked, way)

  require way.size == ranked.size

  claim shown.size + hidden.size == ranked.size
  claim every at, piece in ranked {
    if way[at] is some(form) {
      shown.has(Choice { piece: declared_as(piece, form), form })
    } else {
      hidden.has(piece.name)
    }
  }

  claim every one in shown {
    any at, piece in ranked {
      way[at] == some(one.form) and one.piece == declared_as(piece, one.form)
    }
  }

  claim every name in hidden {
    any at, piece in ranked { way[at] is none and piece.name == name }
  }

  if not ranked.is_empty() {
    what_a_way_selects(ranked[..ranked.size - 1], way[..way.size - 1])
  }
}

pub proof fn overlays_select_the_same_bars(ranked: [Piece], way: [Size?], other: [Size?]) {
  require differ_only_in_overlays(way, other, ranked)

  claim shown_by(ranked, way).filter(one => one.piece.mode == :reserves)
    == shown_by(ranked, other).filter(one => one.piece.mode == :reserves)
  claim hidden_by(ranked, way) == hidden_by(ranked, other)

  if not ranked.is_empty() {
    spec last = ranked.size - 1
    overlays_select_the_same_bars(ranked[..last], way[..last], other[..last])
  }
}

spec fn are_names_in_order(ranked: [Piece], declared: [Piece]) -> Bool {
  every i in 0..ranked.size {
    every j in 0..i { is_named_higher(ranked[j].name, ranked[i].name, declared) }
  }
}

proof fn selected_names_are_in_order(ranked: [Piece], way: [Size?], declared: [Piece]) {
  spec hidden = hidden_by(ranked, way)

  require way.size == ranked.size, are_names_in_order(ranked, declared)

  claim are_shown_highest_first(shown_by(ranked, way), declared)
  claim every i in 0..hidden.size {
    every j in 0..i { is_named_higher(hidden[j], hidden[i], declared) }
  }

  if not ranked.is_empty() {
    spec last = ranked.size - 1
    selected_names_are_in_order(ranked[..last], way[..last], declared)
    what_a_way_selects(ranked[..last], way[..last])
  }
}

pub proof fn selecting_keeps_the_order(ranked: [Piece], way: [Size?], declared: [Piece]) {
  spec shown = shown_by(ranked, way)

  require way.size == ranked.size, have_distinct_names(ranked)
  require are_highest_first(ranked, declared), every piece in declared { ranked.has(piece) }

  claim are_shown_highest_first(shown.filter(one => one.piece.mode == :reserves), declared)
  claim are_shown_highest_first(shown.filter(one => one.piece.mode == :floats), declared)
  claim are_named_lowest_first(hidden_by(ranked, way).reversed(), declared)

  selected_names_are_in_order(ranked, way, declared)
}
