// Tries pieces that have fallbacks, as a user would.

import edgebars { DuplicateName, Fallback, Ignored, Piece, TooManyForms, Window, arrange }

const nav = Piece {
  name: "nav",
  edge: :left,
  thickness: 240,
  priority: 5,
  fallbacks: [
    Fallback { thickness: 72 },
    Fallback { edge: :bottom, thickness: 50, ignores: Ignored { kinds: [:keyboard] } },
  ],
}

const desktop = Window { width: 800, height: 600 }

test "what a fallback leaves out is as declared, and not as in the fallback before it" {
  plain = Piece { ..nav, is_optional: true, ignores: Ignored { edges: [:top] }, fallbacks: [] }
  piece = Piece {
    ..plain,
    fallbacks: [
      Fallback { edge: :top, thickness: 0, mode: :floats, ignores: Ignored {} },
      Fallback { thickness: 72 },
      Fallback {},
    ],
  }

  expect piece.in_form(0) == plain and piece.in_form(3) == plain
  expect piece.in_form(1)
    == Piece { ..plain, edge: :top, thickness: 0, mode: :floats, ignores: Ignored {} }
  expect piece.in_form(2) == Piece { ..plain, thickness: 72 }
}

fn toolbars(count: Size) -> List<Piece> {
  List.filled_by(count, at => Piece {
    name: "{at}",
    edge: :top,
    thickness: 40,
    fallbacks: [Fallback { thickness: 20 }],
  })
}

test "more than 1,024 combinations of forms are refused, whatever the window" {
  window = each(desktop, Window { width: 0, height: 0 }, Window { width: 9000, height: 9000 })
  expect arrange(window, toolbars(each(11, 100))) fails TooManyForms {}
}

test "a piece alone may have 1,024 forms, and being optional isn't one" {
  piece = Piece { ..nav, is_optional: true, fallbacks: List.filled(1023, Fallback {}) }
  expect arrange(desktop, [piece]).hidden == []
  expect arrange(desktop, [
    Piece { ..piece, fallbacks: List.filled(1024, Fallback {}) },
  ]) fails TooManyForms {}
  expect "{TooManyForms {}}"
    == "too many forms: the pieces' forms make more than 1,024 combinations"
}

test "a name that's used twice is reported before too many forms" {
  var pieces = toolbars(11)
  pieces[10].name = "3"
  expect arrange(desktop, pieces) fails DuplicateName { name: "3" }
}
