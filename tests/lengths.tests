// Tries pieces that have a length, as a user would.

import edgebars {
  Edge, Fallback, Ignored, Insets, Length, Minimum, Mode, Notch, Piece, Radii, Rect, Span, Window,
  arrange,
}
import ./helpers { area_of, frame_of, owners, placed }

const desktop = Window { width: 1200, height: 800 }
const side = Piece { name: "side", edge: :left, thickness: 240 }
const snack = Piece { name: "snack", edge: :bottom, thickness: 48, length: 400, mode: :floats }
const dock = Piece { name: "dock", edge: :bottom, thickness: 60, length: 500 }

test "a short piece is centered on the window, with or without a side bar" {
  window = Window { ..desktop, width: each(1200, 1201) }
  expect frame_of(arrange(window, [side, snack]), "snack") == Rect(400, 752, 800, 800)
  expect frame_of(arrange(window, [snack]), "snack") == Rect(400, 752, 800, 800)
}

test "the spare pixel goes to the right of it, or below it" {
  longer = Piece { ..snack, length: 401 }
  expect frame_of(arrange(desktop, [side, longer]), "snack") == Rect(399, 752, 800, 800)
  expect frame_of(arrange(desktop, [Piece { ..longer, edge: :right }]), "snack")
    == Rect(1152, 199, 1200, 600)
}

test "a box is padded for a short overlay only if it overlaps it" {
  (frame, padding) = each(
    (Rect(1100, 720, 1180, 790), Insets {}),
    (Rect(800, 720, 900, 790), Insets {}),
    (Rect(799, 720, 900, 790), Insets { bottom: 38 }),
  )

  layout = arrange(desktop, [side, snack])
  expect layout.content.nest(frame).padding() == padding
  expect layout.nest(frame).padding() == padding
}

test "a lower overlay starts past a short one" {
  hint = Piece { name: "hint", edge: :bottom, thickness: 30, length: 200, mode: :floats }
  expect frame_of(arrange(desktop, [side, snack, hint]), "hint") == Rect(500, 722, 700, 752)
}

test "the room at the ends of a short bar stays empty" {
  layout = arrange(desktop, [dock, side])
  expect frame_of(layout, "dock") == Rect(350, 740, 850, 800)
  expect frame_of(layout, "side") == Rect(0, 0, 240, 740)
  expect layout.content.frame == Rect(240, 0, 1200, 740)
  expect layout.nest(Rect(850, 700, 1200, 800)).padding() == Insets {}
}

fn owners_with_a_dock_of(length: Length) -> Text {
  owners(arrange(desktop, [Piece { ..dock, length }, side]))
}

test owners_with_a_dock_of {
  0    => "side - - -"
  500  => "side - - -"
  1199 => "side - dock -"
  1200 => "side - dock dock"
}

const notched = Window {
  ..desktop,
  notches: [Notch { edge: :top, depth: 28, span: Span { start: 0, end: 78 } }],
}

const search = Piece { name: "search", edge: :top, thickness: 38, length: 1044 }

test "only a notch along its stretch makes a short bar deeper" {
  (length, frame, padding) = each(
    (1044, Rect(78, 0, 1122, 38), Insets {}),
    (1046, Rect(77, 0, 1123, 66), Insets { top: 28 }),
  )

  area = area_of(arrange(notched, [Piece { ..search, length }]), "search")
  expect area.frame == frame and area.padding() == padding
}

test "a notch beside a short bar is left for the content, or the next bar, to clear" {
  thin = Piece { ..search, thickness: 20 }
  content = arrange(notched, [thin]).content
  expect content.frame == Rect(0, 20, 1200, 800) and content.clear == Rect(0, 28, 1200, 800)

  tabs = Piece { name: "tabs", edge: :top, thickness: 30 }
  expect frame_of(arrange(notched, [thin, tabs]), "tabs") == Rect(0, 20, 1200, 58)
}

test "rounded corners don't deepen a dock that stops short of them" {
  area = area_of(arrange(Window { ..desktop, corner_radii: Radii(47) }, [dock]), "dock")
  expect area.frame == Rect(350, 740, 850, 800) and area.padding() == Insets {}
}

const typing = Window { width: 390, height: 844, keyboard_height: 300 }

test "a short piece rides on the keyboard" {
  area = area_of(arrange(typing, [Piece { ..snack, length: 358 }]), "snack")
  expect area.frame == Rect(16, 496, 374, 844) and area.clear == Rect(16, 496, 374, 544)
}

const sideways = Window { width: 844, height: 390, keyboard_height: 250 }
const rail = Piece { name: "rail", edge: :left, thickness: 72, length: 100, is_optional: true }
const banner = Piece { name: "banner", edge: :top, thickness: 30, is_optional: true }

test "a short rail moves up to clear the keyboard, so nothing is hidden" {
  layout = arrange(sideways, [rail, banner])
  expect layout.hidden == [] and not layout.is_cramped()
  expect frame_of(layout, "rail") == Rect(0, 40, 72, 140)
  expect frame_of(layout, "banner") == Rect(72, 0, 844, 30)
}

test "a short rail keeps its length, and moves no higher than the top of its room" {
  long = placed(arrange(sideways, [Piece { ..rail, length: 200 }, banner]), "rail")
  expect long.area.frame == Rect(0, 0, 72, 200) and long.area.clear == Rect(0, 0, 72, 140)

  title = Piece { name: "title", edge: :top, thickness: 44 }
  lower = placed(arrange(sideways, [title, rail, banner]), "rail")
  expect lower.area.frame == Rect(0, 44, 72, 144) and lower.area.clear == Rect(0, 44, 72, 140)
  expect not lower.is_squeezed()
}

test "a short rail is squeezed only once the keyboard has all of its room" {
  (keyboard_height, is_squeezed) = each((521, false), (522, false), (843, false), (844, true))
  required = Piece { ..rail, length: 200, is_optional: false }
  expect placed(arrange(Window { ..typing, keyboard_height }, [required]), "rail").is_squeezed()
    == is_squeezed
}

test "a side overlay moves up just as far as the keyboard makes it, unless it ignores that" {
  (keyboard_height, top) = each((322, 322), (323, 321), (400, 244))
  window = Window { ..typing, keyboard_height }
  tools = Piece { name: "tools", edge: :right, thickness: 56, length: 200, mode: :floats }
  expect frame_of(arrange(window, [tools]), "tools") == Rect(334, top, 390, top + 200)

  ignores = each(Ignored { kinds: [:keyboard] }, Ignored { edges: [:bottom] })
  expect frame_of(arrange(window, [Piece { ..tools, ignores }]), "tools")
    == Rect(334, 322, 390, 522)
}

test "a rail that moves up is deepened by what's along the stretch where it ends up" {
  (start, right) = each((50, 92), (200, 72))
  notches = [Notch { edge: :left, depth: 20, span: Span { start, end: start + 20 } }]
  expect frame_of(arrange(Window { ..sideways, notches }, [rail]), "rail")
    == Rect(0, 40, right, 140)
}

test "a short rail doesn't move for any other obstruction" {
  window = Window { width: 844, height: 390, notches: [Notch { edge: :bottom, depth: 200 }] }
  expect frame_of(arrange(window, [rail]), "rail") == Rect(0, 145, 72, 245)
}

test "a length of 0 gives no pixels, which squeezes any thickness but 0" {
  thickness = each(0, 60)
  layout = arrange(typing, [Piece { ..dock, length: 0, thickness }])
  expect frame_of(layout, "dock") == Rect(195, 844 - thickness, 195, 844)
  expect layout.content.frame == Rect(0, 0, 390, 844 - thickness)
  expect placed(layout, "dock").is_squeezed() == (thickness > 0)
}

test "an optional bar of length 0 is hidden in any window, and so are the lower pieces" {
  layout = arrange(desktop, [Piece { ..dock, length: 0, is_optional: true }, banner])
  expect layout.hidden == ["banner", "dock"] and not layout.is_cramped()
}

test "a short overlay is moved and cut by a higher one that's nowhere near it" {
  tools = Piece { name: "tools", edge: :right, thickness: 56, length: 200, mode: :floats }
  layout = arrange(Window { width: 390, height: 844 }, [tools, Piece { ..snack, length: 358 }])
  expect frame_of(layout, "tools") == Rect(334, 322, 390, 522)
  expect frame_of(layout, "snack") == Rect(0, 796, 334, 844)
  expect not placed(layout, "snack").is_squeezed()
}

test "a short piece moves off center, and then shrinks, only as far as a higher bar forces it" {
  (edge, thickness, left, right) = each(
    (Edge.left, 400, 400, 800),
    (Edge.left, 401, 401, 801),
    (Edge.left, 800, 800, 1200),
    (Edge.left, 801, 801, 1200),
    (Edge.right, 401, 399, 799),
    (Edge.right, 1199, 0, 1),
  )

  short = Piece { ..snack, mode: each(Mode.all) }
  layout = arrange(desktop, [Piece { ..side, edge, thickness }, short])
  expect frame_of(layout, "snack") == Rect(left, 752, right, 800)
  expect not placed(layout, "snack").is_squeezed() and not layout.is_cramped()
}

test "a piece that's moved off center is deepened by what's along the stretch where it ends up" {
  (start, top) = each((400, 740), (1000, 720))
  notches = [Notch { edge: :bottom, depth: 20, span: Span { start, end: start + 50 } }]
  layout = arrange(Window { ..desktop, notches }, [Piece { ..side, thickness: 600 }, dock])
  expect frame_of(layout, "dock") == Rect(600, top, 1100, 800)
}

test "a piece that's longer than the window stays in it" {
  long = Piece { ..dock, length: each(1201, 0x7fff_ffff), mode: each(Mode.all) }
  expect frame_of(arrange(desktop, [long]), "dock") == Rect(0, 740, 1200, 800)
}

test "a fallback keeps the declared length, takes it away or gives another" {
  tabs = Fallback { edge: :bottom, thickness: 50 }
  (width, fallback, form, frame) = each(
    (392, tabs, 0, Rect(0, 250, 72, 550)),
    (391, tabs, 1, Rect(45, 750, 345, 800)),
    (391, Fallback { ..tabs, length: :whole_edge }, 1, Rect(0, 750, 391, 800)),
    (391, Fallback { ..tabs, length: :pixels(191) }, 1, Rect(100, 750, 291, 800)),
  )

  tools = Piece { name: "tools", edge: :left, thickness: 72, length: 300, fallbacks: [fallback] }
  layout = arrange(Window { width, height: 800 }, [tools], Minimum { width: 320 })
  expect placed(layout, "tools").form == form and frame_of(layout, "tools") == frame
}

test "a length that's left out is as declared, and not as in the fallback before it" {
  fallbacks = [Fallback { length: :pixels(0) }, Fallback { length: :whole_edge }, Fallback {}]
  piece = Piece { ..each(dock, side), fallbacks }
  expect piece.in_form(0).length == piece.length and piece.in_form(3).length == piece.length
  expect piece.in_form(1).length == 0 and piece.in_form(2).length is none
}
