// Puts pieces in order of priority, and splits them into the shown and the hidden.

must only panic explicitly

import ./stacking { Piece }

// Pieces are looked up by name, so two can't share one.
pub data DuplicateName { name: Text }

DuplicateName is Shown {
  fn text(self) -> Text { "two pieces are named {@name}" }
}

pub spec fn have_distinct_names(pieces: [Piece]) -> Bool {
  every i in 0..pieces.size {
    every j in 0..i { pieces[i].name != pieces[j].name }
  }
}

pub spec fn is_used_twice(name: Str, pieces: [Piece]) -> Bool {
  any i in 0..pieces.size {
    any j in 0..i { pieces[i].name == name and pieces[j].name == name }
  }
}

pub fn check_names(pieces: [Piece]) {
  claim fails == not have_distinct_names(pieces)
  claim if fails DuplicateName { name } { is_used_twice(name, pieces) }

  var seen = Set<Text>()
  for at, piece in pieces {
    invariant every name in seen {
      any i in 0..at { pieces[i].name == name }
    }

    if seen.has(piece.name) { fail DuplicateName { name: piece.name } }
    seen.add(piece.name)
  }
}

pub spec fn is_ranked(pieces: [Piece]) -> Bool {
  every i in 0..pieces.size {
    every j in 0..i { pieces[i].priority <= pieces[j].priority }
  }
}

// It has a higher priority, or the same one and was declared first.
pub spec fn outranks(piece: Piece, other: Piece, declared: [Piece]) -> Bool {
  opaque

  piece.priority > other.priority
    or (piece.priority == other.priority and appears_before(declared, piece, other))
}

pub spec fn are_highest_first(pieces: [Piece], declared: [Piece]) -> Bool {
  opaque

  every i in 0..pieces.size {
    every j in 0..i { outranks(pieces[j], pieces[i], declared) }
  }
}

pub spec fn are_named_lowest_first(names: [Text], declared: [Piece]) -> Bool {
  opaque

  every i in 0..names.size {
    every j in 0..i {
      every higher in declared {
        every lower in declared {
          if higher.name == names[i] and lower.name == names[j] {
            outranks(higher, lower, declared)
          }
        }
      }
    }
  }
}

pub fn highest_first(pieces: [Piece]) -> List<Piece> {
  claim is_ranked(result) and result.size == pieces.size
  claim every piece in pieces { result.has(piece) }
  claim if have_distinct_names(pieces) { have_distinct_names(result) }
  claim are_highest_first(result, pieces)

  var ranked = copy pieces
  ranked.sort_with((a, b) => a.priority > b.priority)
  ranked
}

pub data Selection { shown: List<Piece>, hidden: List<Text> }

// Hides the optional pieces whose rank is `cutoff` or later, and names the last of them first.
pub fn hide_from(ranked: [Piece], cutoff: Size) -> Selection {
  require cutoff <= ranked.size
  proved require is_ranked(ranked) and have_distinct_names(ranked)

  claim result.shown.size + result.hidden.size == ranked.size
  claim every at, piece in ranked {
    result.hidden.has(piece.name) == (piece.is_optional and at >= cutoff)
  }

  claim every piece in ranked { result.shown.has(piece) != result.hidden.has(piece.name) }
  claim every piece in ranked {
    every shown in result.shown {
      if result.hidden.has(piece.name) and shown.is_optional { piece.priority <= shown.priority }
    }
  }

  claim result.shown == ranked[..cutoff] + ranked[cutoff..].filter(piece => not piece.is_optional)
  claim result.hidden
    == ranked[cutoff..].filter(piece => piece.is_optional).map(piece => piece.name).reversed()
  claim if cutoff == 0 {
    every piece in result.shown { not piece.is_optional }
  }

  lower = ranked[cutoff..]
  Selection {
    shown: ranked[..cutoff] + lower.filter(piece => not piece.is_optional),
    hidden: lower.filter(piece => piece.is_optional).map(piece => piece.name).reversed(),
  }
}

pub proof fn hiding_keeps_the_order(ranked: [Piece], cutoff: Size, declared: [Piece]) {
  spec selection = hide_from(ranked, cutoff)

  require cutoff <= ranked.size, is_ranked(ranked), have_distinct_names(ranked)
  require are_highest_first(ranked, declared), every piece in declared { ranked.has(piece) }

  claim are_highest_first(selection.shown, declared)
  claim are_named_lowest_first(selection.hidden, declared)
  claim every piece in declared {
    every shown in selection.shown {
      if selection.hidden.has(piece.name) and shown.is_optional { outranks(shown, piece, declared) }
    }
  }

  prove are_highest_first(ranked[cutoff..].filter(piece => piece.is_optional), declared)
}
