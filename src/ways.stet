// A way gives each piece one of its forms, or hides it.

must only panic explicitly

import ./stacking { Piece }

const max_combinations = 1024

// The pieces' numbers of forms, multiplied together, come to more than 1,024.
pub data TooManyForms {}

TooManyForms is Shown {
  fn text(self) -> Text {
    "too many forms: the pieces' forms make more than {max_combinations.with_commas()} combinations"
  }
}

pub spec fn combinations(pieces: [Piece]) -> Int {
  claim result >= 1

  last = pieces.last() else return 1
  combinations(pieces[..pieces.size - 1]) * (last.fallbacks.size + 1)
}

pub fn check_forms(pieces: [Piece]) {
  claim fails == (combinations(pieces) > 1024)

  var count = 1
  for at, piece in pieces {
    invariant count == combinations(pieces[..at]) and count <= max_combinations

    forms = piece.fallbacks.size + 1
    if forms > max_combinations or count * forms > max_combinations { fail TooManyForms {} }
    count *= forms
  }
}
