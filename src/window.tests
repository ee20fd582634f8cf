fn rects(window: Window) -> List<Rect> { window.obstructions().map(found => found.rect) }

expect rects(Window { width: 100, height: 200 }) == []

test "a notch covers its span, or else its whole edge" {
  notches: List<Notch> = [
    Notch { edge: :top, depth: 20, span: Span { start: 30, end: 70 } },
    Notch { edge: :right, depth: 5, span: Span { start: 150, end: 900 } },
    Notch { edge: :bottom, depth: 10 },
  ]

  expect rects(Window { width: 100, height: 200, notches })
    == [Rect(30, 0, 70, 20), Rect(95, 150, 100, 200), Rect(0, 190, 100, 200)]
}

test "the keyboard rises from the bottom, as far as the window goes" {
  expect rects(Window { width: 100, height: 200, keyboard_height: 80 }) == [Rect(0, 120, 100, 200)]
  expect rects(Window { width: 100, height: 200, keyboard_height: 999 }) == [Rect(0, 0, 100, 200)]
}

test "a rounded corner becomes an L" {
  window = Window { width: 100, height: 200, corner_radii: Radii { top_right: 40 } }
  expect rects(window) == [Rect(60, 0, 100, 12), Rect(88, 0, 100, 40)]
}

// Whether any of a pixel is outside the arc, given its distance from the corner's two edges.
fn is_cut_off(x: Int, y: Int, radius: Int) -> Bool {
  x < radius and y < radius and (radius - x).pow(2) + (radius - y).pow(2) > radius.pow(2)
}

test "every pixel that a rounded corner cuts into is obstructed" {
  radius = each(0, 1, 2, 7, 12, 50)
  radii = each(
    Radii { top_left: radius },
    Radii { top_right: radius },
    Radii { bottom_left: radius },
    Radii { bottom_right: radius },
    Radii(radius),
  )

  covered = rects(Window { width: 24, height: 30, corner_radii: radii })
  for x in 0..24 {
    for y in 0..30 {
      is_lost = is_cut_off(x, y, radii.top_left)
        or is_cut_off(23 - x, y, radii.top_right)
        or is_cut_off(x, 29 - y, radii.bottom_left)
        or is_cut_off(23 - x, 29 - y, radii.bottom_right)
      if is_lost { expect covered.any(rect => rect.has_pixel(x, y)) }
    }
  }
}
