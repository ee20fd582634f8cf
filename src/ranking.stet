// Puts pieces in order of priority, and splits them into the shown and the hidden.

part proofs/ranking

must only panic explicitly

import ./declarations { Choice, Piece, declared_as }
import ./ways { differ_only_in_overlays, is_way }

// Pieces are looked up by name, so two can't share one.
pub data DuplicateName { name: Text }

DuplicateName is Shown {
  fn text(self) -> Text { "two pieces are named {@name}" }
}

pub spec fn have_distinct_names(pieces: [Piece]) -> Bool {
  every i in 0..pieces.size {
    every j in 0..i { pieces[i].name != pieces[j].name }
  }
}

pub spec fn is_used_twice(name: Str, pieces: [Piece]) -> Bool {
  any i in 0..pieces.size {
    any j in 0..i { pieces[i].name == name and pieces[j].name == name }
  }
}

pub fn check_names(pieces: [Piece]) {
  claim fails == not have_distinct_names(pieces)
  claim if fails DuplicateName { name } { is_used_twice(name, pieces) }

  var seen = Set<Text>()
  for at, piece in pieces {
    invariant every name in seen {
      any i in 0..at { pieces[i].name == name }
    }

    if seen.has(piece.name) { fail DuplicateName { name: piece.name } }
    seen.add(piece.name)
  }
}

// It has a higher priority, or the same one and was declared first.
pub spec fn outranks(piece: Piece, other: Piece, declared: [Piece]) -> Bool {
  opaque

  piece.priority > other.priority
    or (piece.priority == other.priority and appears_before(declared, piece, other))
}

pub spec fn are_highest_first(pieces: [Piece], declared: [Piece]) -> Bool {
  opaque

  every i in 0..pieces.size {
    every j in 0..i { outranks(pieces[j], pieces[i], declared) }
  }
}

pub spec fn is_named_higher(name: Str, other: Str, declared: [Piece]) -> Bool {
  opaque

  every higher in declared {
    every lower in declared {
      if higher.name == name and lower.name == other { outranks(higher, lower, declared) }
    }
  }
}

pub spec fn are_shown_highest_first(shown: [Choice], declared: [Piece]) -> Bool {
  opaque

  every i in 0..shown.size {
    every j in 0..i {
      is_named_higher(shown[j].piece.name, shown[i].piece.name, declared)
    }
  }
}

pub spec fn are_named_lowest_first(names: [Text], declared: [Piece]) -> Bool {
  opaque

  every i in 0..names.size {
    every j in 0..i { is_named_higher(names[i], names[j], declared) }
  }
}

pub fn highest_first(pieces: [Piece]) -> List<Piece> {
  claim result.size == pieces.size
  claim every piece in pieces { result.has(piece) }
  claim if have_distinct_names(pieces) { have_distinct_names(result) }
  claim are_highest_first(result, pieces)

  var ranked = copy pieces
  ranked.sort_with((a, b) => a.priority > b.priority)
  ranked
}

pub data Selection { shown: List<Choice>, hidden: List<Text> }

pub spec fn shown_by(ranked: [Piece], way: [Size?]) -> [Choice] {
  if ranked.is_empty() or way.is_empty() { return [] }
  higher = shown_by(ranked[..ranked.size - 1], way[..way.size - 1])
  form = way[way.size - 1] else return higher
  higher + [Choice { piece: declared_as(ranked[ranked.size - 1], form), form }]
}

pub spec fn hidden_by(ranked: [Piece], way: [Size?]) -> [Text] {
  if ranked.is_empty() or way.is_empty() { return [] }
  higher = hidden_by(ranked[..ranked.size - 1], way[..way.size - 1])
  if way[way.size - 1] is none { higher + [ranked[ranked.size - 1].name] } else { higher }
}

// Puts each shown piece in its form, and names the lowest of the hidden ones first.
pub fn select(ranked: [Piece], way: [Size?]) -> Selection {
  proved require is_way(way, ranked)

  claim result.shown == shown_by(ranked, way) and result.hidden == hidden_by(ranked, way).reversed()

  var shown = List<Choice>(), hidden = List<Text>()
  shown.reserve(ranked.size)
  for at, piece in ranked {
    invariant shown == shown_by(ranked[..at], way[..at])
    invariant hidden == hidden_by(ranked[..at], way[..at])

    if way[at] is some(form) {
      shown.push(Choice { piece: piece.in_form(form), form })
    } else {
      hidden.push(piece.name)
    }
  }

  hidden.reverse()
  Selection { shown, hidden }
}
