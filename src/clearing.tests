import random
import ./window { Notch, Radii, Span, Window }

const phone = Window {
  width: 400,
  height: 800,
  notches: [Notch { edge: :top, depth: 50, span: Span { start: 120, end: 280 } }],
  corner_radii: Radii(40),
}

fn on_phone(box: Rect) -> Rect { clear_area(box, phone.obstructions()) }

test "a box is padded only for what it reaches" {
  expect on_phone(Rect(100, 100, 300, 300)) == Rect(100, 100, 300, 300)
  expect on_phone(Rect(100, 30, 300, 300)) == Rect(100, 50, 300, 300)
  expect on_phone(Rect(40, 0, 120, 300)) == Rect(40, 0, 120, 300)
  expect on_phone(phone.frame()) == Rect(12, 50, 388, 788)
}

test "an obstruction is cleared from its own edge, even if that leaves one pixel" {
  (edge, left_over) = each(
    (Edge.top, Rect(0, 99, 100, 100)),
    (Edge.bottom, Rect(0, 0, 100, 1)),
    (Edge.left, Rect(99, 0, 100, 100)),
    (Edge.right, Rect(0, 0, 1, 100)),
  )

  needle = Notch { edge, depth: 99, span: Span { start: 0, end: 1 } }
  window = Window { width: 100, height: 100, notches: [needle] }
  expect clear_area(window.frame(), window.obstructions()) == left_over
}

test "a box that's thinner than an obstruction steps around it" {
  expect on_phone(Rect(394, 0, 400, 800)) == Rect(394, 40, 400, 760)
  expect on_phone(Rect(0, 0, 400, 50)) == Rect(12, 12, 120, 50)
  expect on_phone(Rect(100, 0, 400, 50)) == Rect(280, 12, 388, 50)
}

test "a box doesn't step around a notch and under the keyboard" {
  sideways = Window {
    width: 800,
    height: 400,
    notches: [Notch { edge: :left, depth: 50, span: Span { start: 100, end: 250 } }],
    keyboard_height: 200,
  }

  expect clear_area(Rect(0, 0, 30, 400), sideways.obstructions()) == Rect(0, 0, 30, 100)
}

test "a box that's wholly covered is used up from the obstruction's edge" {
  typing = Window { width: 400, height: 800, keyboard_height: 300 }
  expect clear_area(Rect(0, 600, 400, 700), typing.obstructions()) == Rect(0, 600, 400, 600)
}

test "a corner that's behind a banner needs no padding" {
  banner = Obstruction { kind: :overlay, edge: :bottom, rect: Rect(0, 740, 400, 800) }
  expect clear_area(phone.frame(), phone.obstructions() + [banner]) == Rect(0, 50, 400, 740)
}

test "needless padding is given back at the sides before the top" {
  obstructions = [
    Obstruction { kind: :notch, edge: :right, rect: Rect(80, 0, 100, 10) },
    Obstruction { kind: :notch, edge: :top, rect: Rect(0, 0, 10, 20) },
    Obstruction { kind: :overlay, edge: :left, rect: Rect(0, 0, 20, 100) },
  ]

  expect clear_area(Rect(0, 0, 100, 100), obstructions) == Rect(20, 10, 100, 100)
}

test "a box goes to the other side of a notch if a second one leaves little or none of the first" {
  camera = Obstruction { kind: :notch, edge: :top, rect: Rect(120, 0, 280, 50) }
  buttons = Obstruction { kind: :notch, edge: :top, rect: Rect(0, 0, each(120, 119), 50) }
  obstructions = each([camera, buttons], [buttons, camera])
  expect clear_area(Rect(0, 0, 400, 50), obstructions) == Rect(280, 0, 400, 50)
}

test "a box goes below the window's buttons if a drawer leaves no room beside them" {
  buttons = Obstruction { kind: :notch, edge: :left, rect: Rect(0, 0, 80, 30) }
  drawer = Obstruction { kind: :overlay, edge: :right, rect: Rect(70, 0, 400, 600) }
  expect clear_area(Rect(0, 0, 400, 600), [buttons, drawer]) == Rect(0, 30, 70, 600)
}

// A slow model of the clear area of a box that no hinge divides, on lists of pixels.

data Pixel { x: Int, y: Int }

fn pixels_of(rect: Rect) -> List<Pixel> {
  var pixels = List<Pixel>()
  for x in rect.left..rect.right {
    for y in rect.top..rect.bottom { pixels.push(Pixel { x, y }) }
  }

  pixels
}

fn touches(pixels: [Pixel], rect: Rect) -> Bool {
  pixels.any(pixel => rect.left <= pixel.x < rect.right and rect.top <= pixel.y < rect.bottom)
}

fn pixels_past(pixels: [Pixel], rect: Rect, edge: Edge) -> List<Pixel> {
  pixels.filter(pixel => match edge {
    :top => pixel.y >= rect.bottom
    :bottom => pixel.y < rect.top
    :left => pixel.x >= rect.right
    :right => pixel.x < rect.left
  })
}

// Every rectangle in the box that has pixels, with the winner of a tie first.
fn rects_in(box: Rect) -> List<Rect> {
  var rects = List<Rect>()
  for first in pixels_of(box) {
    for bottom in first.y + 1..=box.bottom {
      for right in first.x + 1..=box.right { rects.push(Rect(first.x, first.y, right, bottom)) }
    }
  }

  rects
}

fn clear_pixels(box: Rect, obstructions: [Obstruction]) -> List<Pixel> {
  whole = pixels_of(box)
  var padded = whole
  for one in obstructions {
    is_shallow = not pixels_past(whole, one.rect, one.edge).is_empty()
    if touches(whole, one.rect) and is_shallow { padded = pixels_past(padded, one.rect, one.edge) }
  }

  free = rects_in(box).filter(rect => not obstructions.any(one => rect.overlaps(one.rect)))
  preferred = free.filter(rect => pixels_of(rect).all(pixel => padded.has(pixel)))
  places = if preferred.is_empty() { free } else { preferred }
  finalists = places
    .filter(place => not places.any(other => other != place and other.contains(place)))
    .map(place => grown_pixels(place, box, obstructions))

  in_tie_order = free.map(rect => pixels_of(rect)).filter(pixels => finalists.has(pixels))
  in_tie_order.max_by(pixels => pixels.size) else []
}

// Gives back a line at a time, to the left, the right, the top and the bottom.
fn grown_pixels(place: Rect, box: Rect, obstructions: [Obstruction]) -> List<Pixel> {
  var kept = pixels_of(place)
  for (dx, dy) in [(1, 0), (-1, 0), (0, 1), (0, -1)] {
    loop {
      grown = pixels_of(box)
        .filter(pixel => kept.has(pixel) or kept.has(Pixel { x: pixel.x + dx, y: pixel.y + dy }))

      if grown == kept or obstructions.any(one => touches(grown, one.rect)) { break }
      kept = grown
    }
  }

  kept
}

fn small_obstruction(edit rng: random.Rng) -> Obstruction {
  (left, top) = (rng.below(8) - 1, rng.below(8) - 1)
  rect = Rect(left, top, left + rng.below(5), top + rng.below(5))
  Obstruction { kind: :notch, edge: Edge.all[rng.below(4)], rect }
}

fn small_obstructions(edit rng: random.Rng) -> List<Obstruction> {
  var obstructions = List<Obstruction>()
  for _ in 0..=rng.below(6) { obstructions.push(small_obstruction(edit rng)) }
  obstructions
}

fn small_box(edit rng: random.Rng) -> Rect { Rect(0, 0, 1 + rng.below(7), 1 + rng.below(7)) }

// These are drawn from a seed, since generated rectangles are mostly empty or far apart.
test "several obstructions leave the pixels that the model does" (seed: u32) {
  var rng = random.new(seed)
  for _ in 0..20 {
    box = small_box(edit rng)
    obstructions = small_obstructions(edit rng)
    expect pixels_of(clear_area(box, obstructions)) == clear_pixels(box, obstructions)
  }
}

test "the order of the obstructions never matters" (seed: u32) {
  var rng = random.new(seed)
  for _ in 0..20 {
    box = small_box(edit rng)
    var obstructions = small_obstructions(edit rng)
    as_drawn = clear_area(box, obstructions)
    rng.shuffle(edit obstructions)
    expect clear_area(box, obstructions) == as_drawn
  }
}

test "a diagonal of obstructions doesn't double the search at each one" {
  obstructions = List.filled_by(100, at => Obstruction {
    kind: :notch,
    edge: Edge.all[at % 4],
    rect: Rect(at, at, at + 1, at + 1),
  })

  expect clear_area(Rect(0, 0, 1000, 1000), obstructions) == Rect(0, 100, 1000, 1000)
}
