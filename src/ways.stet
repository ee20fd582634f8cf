// A way gives each piece one of its forms, or hides it.

must only panic explicitly

import ./declarations { Piece, declared_as }

const max_combinations = 1024

// The pieces' numbers of forms, multiplied together, come to more than 1,024.
pub data TooManyForms {}

TooManyForms is Shown {
  fn text(self) -> Text {
    "too many forms: the pieces' forms make more than {max_combinations.with_commas()} combinations"
  }
}

pub spec fn combinations(pieces: [Piece]) -> Int {
  claim result >= 1

  last = pieces.last() else return 1
  combinations(pieces[..pieces.size - 1]) * (last.fallbacks.size + 1)
}

pub fn check_forms(pieces: [Piece]) {
  claim fails == (combinations(pieces) > 1024)

  var count = 1
  for at, piece in pieces {
    invariant count == combinations(pieces[..at]) and count <= max_combinations

    forms = piece.fallbacks.size + 1
    if forms > max_combinations or count * forms > max_combinations { fail TooManyForms {} }
    count *= forms
  }
}

// Each piece's form, highest piece first, or none if it's hidden.
pub type Way = List<Size?>

// Only optional pieces are hidden, and none while a lower optional piece is shown.
pub spec fn is_way(way: [Size?], ranked: [Piece]) -> Bool {
  way.size == ranked.size and every at, piece in ranked {
    if way[at] is some(form) {
      form <= piece.fallbacks.size and (not piece.is_optional or not way[..at].has(none))
    } else {
      piece.is_optional
    }
  }
}

// At the highest piece that they treat differently, it has the earlier form, or the other hides it.
pub spec fn is_better(way: [Size?], other: [Size?]) -> Bool {
  at = first_difference(way, other)
  at < min(way.size, other.size) and is_preferred(way[at], other[at])
}

pub spec fn first_difference(way: [Size?], other: [Size?]) -> Int {
  opaque

  spec size = min(way.size, other.size)

  claim 0 <= result <= size and every at in 0..result { way[at] == other[at] }
  claim result == size or way[result] != other[result]

  for at in 0..min(way.size, other.size) {
    if way[at] != other[at] { return at }
  }

  min(way.size, other.size)
}

pub spec fn is_preferred(form: Size?, other: Size?) -> Bool {
  form is some(number) and (if other is some(later) { number < later } else { true })
}

pub spec fn floats(piece: Piece, form: Size?) -> Bool {
  form is some(number) and declared_as(piece, number).mode == :floats
}

pub spec fn differ_only_in_overlays(way: [Size?], other: [Size?], ranked: [Piece]) -> Bool {
  way.size == ranked.size and other.size == ranked.size and every at, piece in ranked {
    way[at] == other[at] or (floats(piece, way[at]) and floats(piece, other[at]))
  }
}

pub spec fn is_bare(way: [Size?], ranked: [Piece]) -> Bool {
  way.size == ranked.size and every at, piece in ranked { not piece.is_optional or way[at] is none }
}

pub fn hides_all_optional(way: [Size?], ranked: [Piece]) -> Bool {
  proved require is_way(way, ranked)

  claim result == is_bare(way, ranked)

  highest = ranked.find_where(piece => piece.is_optional) else return true
  way[highest] is none
}

pub fn best_way(ranked: [Piece]) -> Way {
  claim is_way(result, ranked)
  claim every other: Way { not is_better(other, result) }

  List.filled(ranked.size, some(0))
}

pub fn has_one_way(ranked: [Piece]) -> Bool {
  ranked.all(piece => not piece.is_optional and piece.fallbacks.is_empty())
}

// Counts like an odometer: the lowest piece that can still give way does, and those below it start
// again. Returns none after the worst way.
pub fn next_way(way: [Size?], ranked: [Piece]) -> Way? {
  require way.size == ranked.size
  proved require is_way(way, ranked)

  claim if result is some(next) { is_way(next, ranked) and is_better(way, next) }
  claim if result is none { is_bare(way, ranked) }

  // No way is skipped.
  claim every other: Way {
    if is_way(other, ranked)
        and (if result is some(next) { is_better(other, next) } else { true }) {
      other == way or is_better(other, way)
    }
  }

  for at, piece in reverse ranked {
    // None of the lower pieces can give way any further.
    invariant every lower in at..ranked.size {
      if way[lower] is some(form) {
        form == ranked[lower].fallbacks.size and not ranked[lower].is_optional
      }
    }

    form = way[at] else continue
    has_later_form = form < piece.fallbacks.size
    if not has_later_form and not piece.is_optional { continue }

    var next = copy way[..at]
    next.push(if has_later_form { form + 1 } else { none })
    is_hiding = next.has(none)
    next.append(ranked[at + 1..].map(lower => if is_hiding and lower.is_optional {
      none
    } else {
      some(0)
    }))

    return next
  }

  none
}

pub proof fn splicing_makes_a_better_way(
  chosen: Way,
  settled: Way,
  other: Way,
  at: Size,
  ranked: [Piece],
) {
  spec spliced = chosen[..at] + other[at..]

  require is_way(chosen, ranked), is_way(other, ranked), at < ranked.size
  require differ_only_in_overlays(chosen, settled, ranked)
  require every higher in 0..at { settled[higher] == other[higher] }
  require is_preferred(other[at], chosen[at])

  claim is_way(spliced, ranked) and is_better(spliced, chosen)
  claim differ_only_in_overlays(spliced, other, ranked)
}
