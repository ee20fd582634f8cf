// Tries pieces that have fallbacks, as a user would.

import edgebars {
  Corner, DuplicateName, Fallback, Ignored, Layout, Minimum, Notch, Piece, Rect, TooManyForms,
  Window, arrange,
}
import ./helpers { frame_of, overlay, owners, placed }

const nav = Piece {
  name: "nav",
  edge: :left,
  thickness: 240,
  priority: 5,
  fallbacks: [
    Fallback { thickness: 72 },
    Fallback { edge: :bottom, thickness: 50, ignores: Ignored { kinds: [:keyboard] } },
  ],
}

const banner = Piece { name: "banner", edge: :top, thickness: 30, priority: 1, is_optional: true }
const minimum = Minimum { width: 320, height: 200 }
const desktop = Window { width: 800, height: 600 }

fn form_and_frame(layout: Layout, name: Str) -> (Size, Rect) {
  (placed(layout, name).form, frame_of(layout, name))
}

test "what a fallback leaves out is as declared, and not as in the fallback before it" {
  plain = Piece { ..nav, is_optional: true, ignores: Ignored { edges: [:top] }, fallbacks: [] }
  piece = Piece {
    ..plain,
    fallbacks: [
      Fallback { edge: :top, thickness: 0, mode: :floats, ignores: Ignored {} },
      Fallback { thickness: 72 },
      Fallback {},
    ],
  }

  expect piece.in_form(0) == plain and piece.in_form(3) == plain
  expect piece.in_form(1)
    == Piece { ..plain, edge: :top, thickness: 0, mode: :floats, ignores: Ignored {} }
  expect piece.in_form(2) == Piece { ..plain, thickness: 72 }
}

fn toolbars(count: Size) -> List<Piece> {
  List.filled_by(count, at => Piece {
    name: "{at}",
    edge: :top,
    thickness: 40,
    fallbacks: [Fallback { thickness: 20 }],
  })
}

test "more than 1,024 combinations of forms are refused, whatever the window" {
  window = each(desktop, Window { width: 0, height: 0 }, Window { width: 9000, height: 9000 })
  expect arrange(window, toolbars(each(11, 100))) fails TooManyForms {}
}

test "a piece alone may have 1,024 forms, and being optional isn't one" {
  piece = Piece { ..nav, is_optional: true, fallbacks: List.filled(1023, Fallback {}) }
  expect arrange(desktop, [piece]).hidden == []
  expect arrange(desktop, [
    Piece { ..piece, fallbacks: List.filled(1024, Fallback {}) },
  ]) fails TooManyForms {}
  expect "{TooManyForms {}}"
    == "too many forms: the pieces' forms make more than 1,024 combinations"
}

test "a name that's used twice is reported before too many forms" {
  var pieces = toolbars(11)
  pieces[10].name = "3"
  expect arrange(desktop, pieces) fails DuplicateName { name: "3" }
}

test "a side bar shrinks to a rail, and then becomes tabs, before a banner is lost" {
  (width, form, frame) = each(
    (560, 0, Rect(0, 0, 240, 800)),
    (559, 1, Rect(0, 0, 72, 800)),
    (392, 1, Rect(0, 0, 72, 800)),
    (391, 2, Rect(0, 750, 391, 800)),
  )

  layout = arrange(Window { width, height: 800 }, [nav, banner], minimum)
  expect form_and_frame(layout, "nav") == (form, frame)
  expect layout.hidden == [] and not layout.is_cramped()
}

test "a piece has the edge, thickness and corners of the form that it takes" {
  layout = arrange(Window { width: 391, height: 800 }, [nav, banner], minimum)
  tabs = placed(layout, "nav").piece
  expect tabs.edge == :bottom and tabs.thickness == 50 and tabs.mode == :reserves
  expect owners(layout) == "banner banner nav nav"
  expect layout.content.clear == Rect(0, 30, 391, 750)
}

test "a piece ignores what its form does" {
  notches = [Notch { edge: :bottom, depth: 34 }]
  window = Window { width: 390, height: 844, notches, keyboard_height: 300 }
  reply = Piece { name: "reply", edge: :bottom, thickness: 48, priority: 2 }
  layout = arrange(window, [nav, reply], minimum)
  expect form_and_frame(layout, "nav") == (2, Rect(0, 760, 390, 844))
  expect frame_of(layout, "reply") == Rect(0, 496, 390, 760)
  expect layout.content.clear == Rect(0, 0, 390, 496)
}

test "lower pieces give way first" {
  window = Window { width: 700, height: 600 }
  details = Piece { name: "details", edge: :right, thickness: 300, priority: 1, is_optional: true }
  hiding = arrange(window, [nav, details], minimum)
  expect placed(hiding, "nav").form == 0 and hiding.hidden == ["details"]

  shrinking =
    arrange(window, [nav, Piece { ..details, fallbacks: [Fallback { thickness: 140 }] }], minimum)
  expect placed(shrinking, "nav").form == 0
  expect form_and_frame(shrinking, "details") == (1, Rect(560, 0, 700, 600))

  firm = each(Piece { ..details, is_optional: false }, Piece { ..details, priority: 9 })
  layout = arrange(window, [nav, firm], minimum)
  expect placed(layout, "nav").form == 1 and layout.content.clear == Rect(72, 0, 400, 600)
}

test "a bar may fall back to an overlay, and is hidden if no form fits" {
  window = Window { width: 390, height: 844 }
  list = Piece { name: "list", edge: :left, thickness: 240, priority: 3, is_optional: true }
  layout =
    arrange(window, [Piece { ..list, fallbacks: [Fallback { mode: :floats }] }, banner], minimum)
  expect form_and_frame(layout, "list") == (1, Rect(0, 30, 240, 844)) and layout.hidden == []
  expect layout.overlays.map(one => (one.piece.name, one.piece.mode)) == [("list", :floats)]
  expect Corner.all.all(corner => (layout.corner_owner(corner) else "-") != "list")

  rail = Piece { ..list, fallbacks: [Fallback { thickness: 72 }] }
  expect arrange(window, [rail, banner], minimum).hidden == ["banner", "list"]
}

test "if nothing helps, the content gets the most of its minimum" {
  (window, form, clear) = each(
    (Window { width: 844, height: 180 }, 0, Rect(240, 0, 844, 180)),
    (Window { width: 500, height: 180 }, 1, Rect(72, 0, 500, 180)),
    (Window { width: 300, height: 180 }, 1, Rect(72, 0, 300, 180)),
    (Window { width: 300, height: 390, keyboard_height: 250 }, 2, Rect(0, 0, 300, 140)),
  )

  layout = arrange(window, [nav, banner], minimum)
  expect placed(layout, "nav").form == form and layout.content.clear == clear
  expect layout.is_cramped() and layout.hidden == ["banner"]
}

test "a minimum of 0 counts as 1, so that the other side still matters" {
  layout = arrange(Window { width: 300, height: 600 }, [nav], Minimum { width: 320 })
  expect placed(layout, "nav").form == 2
}

test "of ten bars with two forms each, just the lowest three fall back" {
  layout = arrange(desktop, toolbars(10), Minimum { height: 260 })
  expect layout.bars.map(bar => bar.form) == [0, 0, 0, 0, 0, 0, 0, 1, 1, 1]
  expect layout.content.clear == Rect(0, 340, 800, 600)
}

test "a squeezed side sheet becomes a bottom sheet if that fits, and hides nothing" {
  (window, form, frame, is_squeezed) = each(
    (Window { width: 460, height: 600 }, 0, Rect(60, 0, 460, 600), false),
    (Window { width: 459, height: 600 }, 1, Rect(60, 300, 459, 600), false),
    (Window { width: 459, height: 299 }, 0, Rect(60, 0, 459, 299), true),
  )

  layout = arrange(window, [
    Piece {
      ..overlay("sheet", :right, 400),
      fallbacks: [Fallback { edge: :bottom, thickness: 300 }],
    },
    Piece { name: "tools", edge: :left, thickness: 60, priority: -1, is_optional: true },
  ])

  expect form_and_frame(layout, "sheet") == (form, frame)
  expect placed(layout, "sheet").is_squeezed() == is_squeezed
  expect layout.hidden == [] and not layout.is_cramped()
}

test "a squeezed overlay passes over bars, and floating forms that are squeezed too" {
  fallbacks = [
    Fallback { thickness: 10, mode: :reserves },
    Fallback { thickness: 801 },
    Fallback { thickness: 800 },
    Fallback { thickness: 10 },
  ]

  sheet = Piece { ..overlay("sheet", :right, 900), fallbacks }
  expect placed(arrange(desktop, [sheet]), "sheet").form == 3
}

test "a bar that fell back to a squeezed overlay goes on to a later one" {
  fallbacks = [Fallback { mode: :floats }, Fallback { mode: :floats, thickness: 700 }]
  list = Piece { name: "list", edge: :left, thickness: 900, fallbacks }
  expect form_and_frame(arrange(desktop, [list]), "list") == (2, Rect(0, 0, 700, 600))
}

test "an overlay is judged in the room that the higher ones leave once they've fallen back" {
  smaller = [Fallback { thickness: 100 }]
  (thickness, form) = each((700, 0), (701, 1))
  layout = arrange(desktop, [
    Piece { ..overlay("high", :left, 900), fallbacks: smaller },
    Piece { ..overlay("low", :right, thickness), fallbacks: smaller },
  ])
  expect layout.overlays.map(one => one.form) == [1, form]
}
