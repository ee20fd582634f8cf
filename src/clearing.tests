import ./window { Notch, Radii, Span, Window }

const phone = Window {
  width: 400,
  height: 800,
  notches: [Notch { edge: :top, depth: 50, span: Span { start: 120, end: 280 } }],
  corner_radii: Radii(40),
}

fn on_phone(box: Rect) -> Rect { clear_part(box, phone.obstructions()) }

test "a box is padded only for what it reaches" {
  expect on_phone(Rect(100, 100, 300, 300)) == Rect(100, 100, 300, 300)
  expect on_phone(Rect(100, 30, 300, 300)) == Rect(100, 50, 300, 300)
  expect on_phone(Rect(40, 0, 120, 300)) == Rect(40, 0, 120, 300)
  expect on_phone(phone.frame()) == Rect(12, 50, 388, 788)
}

test "an obstruction is cleared from its own edge, even if that leaves one pixel" {
  (edge, left_over) = each(
    (Edge.top, Rect(0, 99, 100, 100)),
    (Edge.bottom, Rect(0, 0, 100, 1)),
    (Edge.left, Rect(99, 0, 100, 100)),
    (Edge.right, Rect(0, 0, 1, 100)),
  )

  needle = Notch { edge, depth: 99, span: Span { start: 0, end: 1 } }
  window = Window { width: 100, height: 100, notches: [needle] }
  expect clear_part(window.frame(), window.obstructions()) == left_over
}

test "a box that's thinner than an obstruction steps around it" {
  expect on_phone(Rect(394, 0, 400, 800)) == Rect(394, 40, 400, 760)
  expect on_phone(Rect(0, 0, 400, 50)) == Rect(12, 12, 120, 50)
  expect on_phone(Rect(100, 0, 400, 50)) == Rect(280, 12, 388, 50)
}

test "a tie keeps the upper or the left part" {
  (edge, left_over) = each(
    (Edge.top, Rect(0, 0, 40, 100)),
    (Edge.bottom, Rect(0, 0, 40, 100)),
    (Edge.left, Rect(0, 0, 100, 40)),
    (Edge.right, Rect(0, 0, 100, 40)),
  )

  hinge = Notch { edge, depth: 100, span: Span { start: 40, end: 60 } }
  window = Window { width: 100, height: 100, notches: [hinge] }
  expect clear_part(window.frame(), window.obstructions()) == left_over
}

test "a box doesn't step around a notch and under the keyboard" {
  sideways = Window {
    width: 800,
    height: 400,
    notches: [Notch { edge: :left, depth: 50, span: Span { start: 100, end: 250 } }],
    keyboard_height: 200,
  }

  expect clear_part(Rect(0, 0, 30, 400), sideways.obstructions()) == Rect(0, 0, 30, 100)
}

test "a box that's wholly covered is used up from the obstruction's edge" {
  typing = Window { width: 400, height: 800, keyboard_height: 300 }
  expect clear_part(Rect(0, 600, 400, 700), typing.obstructions()) == Rect(0, 600, 400, 600)
}

test "a corner that's behind a banner needs no padding" {
  banner = Obstruction { kind: :overlay, edge: :bottom, rect: Rect(0, 740, 400, 800) }
  expect clear_part(phone.frame(), phone.obstructions() + [banner]) == Rect(0, 50, 400, 740)
}
