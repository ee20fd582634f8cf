// Tries folding screens, as a user would.

import edgebars {
  Area, Edge, Fallback, Ignored, Insets, Kind, Layout, Length, Minimum, Mode, Notch, Obstruction,
  Piece, Radii, Rect, Span, Window, arrange,
}
import random
import ./choosing { expect_the_models_way }
import ./folding_scenes {
  any_box, any_edge, any_folding_window, any_ignored, any_minimum, any_pieces,
  any_pieces_across_hinges, side,
}
import ./helpers {
  all_required, area_of, bar, frame_of, optional, overlay, placed, rects, squeezed,
}
import ./padding { is_under_hinge }
import ./scenes { Scene, pixels, without_hinges }

const desktop = Window { width: 1000, height: 600 }

fn hinge_at(start: Length) -> Notch {
  Notch { edge: :top, depth: 600, span: Span { start, end: start + 20 } }
}

// Every test that uses this runs with the hinge declared from each of the edges that it joins.
fn folding(start: Length = 490) -> Window {
  Window { ..desktop, notches: [Notch { ..hinge_at(start), edge: each(Edge.top, Edge.bottom) }] }
}

// Where a box's contents go.

test "a box stays beside the hinge where it sticks out of the window" {
  (top, bottom) = each((100, 601), (100, 3000), (-1, 500), (700, 750), (-0x7fff_ffff, 0x7fff_ffff))
  layout = arrange(folding(), [])
  expect layout.nest(Rect(0, top, 1000, bottom)).clear == Rect(0, top, 490, bottom)
  expect layout.nest(Rect(0, top, 490, bottom)).padding() == Insets {}
}

const title = Piece { name: "title", edge: :top, thickness: 40 }

test "a box that scrolls under the title stays beside the hinge" {
  window = folding()
  box = arrange(window, [title]).nest(window.frame(), Ignored { edges: [:top] })
  expect box.clear == Rect(0, 0, 490, 600)
  expect box.nest(box.clear).clear == Rect(0, 40, 490, 600)
}

test "a box that ignores notches ignores the hinge" {
  window = folding()
  layout = arrange(window, [title])
  expect layout.nest(window.frame(), Ignored { kinds: [:notch] }).clear == Rect(0, 40, 1000, 600)
  expect layout.nest(window.frame(), Ignored { kinds: [:notch], edges: [:top] }).padding()
    == Insets {}
}

test "a piece that ignores its edge stays beside the hinge" {
  layout = arrange(folding(), [Piece { ..title, ignores: Ignored { edges: [:top] } }])
  expect area_of(layout, "title").clear == Rect(0, 0, 490, 40)
}

test "a child isn't divided by a hinge that its parent cleared" {
  window = folding()
  tools = Piece { name: "tools", edge: :right, thickness: 100, length: 200, mode: :floats }
  layout = arrange(window, [tools])
  expect layout.content.nest(window.frame()).clear == Rect(0, 0, 900, 600)
  expect layout.nest(window.frame()).clear == Rect(0, 0, 490, 600)
}

test "a tie keeps the upper or the left part" {
  (edge, left_over) = each(
    (Edge.top, Rect(0, 0, 40, 100)),
    (Edge.bottom, Rect(0, 0, 40, 100)),
    (Edge.left, Rect(0, 0, 100, 40)),
    (Edge.right, Rect(0, 0, 100, 40)),
  )

  hinge = Notch { edge, depth: 100, span: Span { start: 40, end: 60 } }
  window = Window { width: 100, height: 100, notches: [hinge] }
  expect Area(window.frame(), window.obstructions(), Ignored {}).clear == left_over
}

// Which screen the content takes.

test "the content takes the half of a folding screen that has no camera" {
  (start, free_half) = each((100, Rect(510, 0, 1000, 580)), (850, Rect(0, 0, 490, 580)))
  camera = Notch { edge: :top, depth: 50, span: Span { start, end: start + 50 } }
  window = Window { ..desktop, notches: [camera, hinge_at(490)] }
  layout = arrange(window, [optional(bar("status", :bottom, 20))], Minimum { height: 560 })
  expect layout.hidden == [] and layout.content.clear == free_half
}

fn with_camera(window: Window, depth: Length) -> Window {
  camera = Notch { edge: :top, depth, span: Span { start: 740, end: 780 } }
  Window { ..window, notches: window.notches + [camera] }
}

const tabs = Piece { name: "tabs", edge: :bottom, thickness: 50, is_optional: true }

test "a camera on the right screen takes no room from the left one" {
  rounded = Window { ..folding(), corner_radii: Radii(30) }
  layout = arrange(each(rounded, with_camera(rounded, 40)), [tabs], Minimum { height: 520 })
  expect layout.hidden == [] and not layout.is_cramped()
  expect frame_of(layout, "tabs") == Rect(0, 541, 1000, 600)
  expect layout.content.clear == Rect(9, 9, 490, 541)
}

test "the content takes the narrower screen if that has more pixels by itself" {
  window = with_camera(Window { ..folding(start: 485), corner_radii: Radii(30) }, 40)
  expect arrange(window, [tabs]).content.clear == Rect(9, 9, 485, 541)
}

const rail = Piece { name: "rail", edge: :left, thickness: 20 }
const left_screen = Rect(20, 0, 490, 600)
const right_screen = Rect(510, 28, 1000, 600)

test "the content takes the screen that gives it its minimum, or else the roomier one" {
  (width, clear) =
    each((480, right_screen), (471, right_screen), (470, left_screen), (0, left_screen))
  layout =
    arrange(with_camera(folding(), 28), [Piece { ..rail, is_optional: true }], Minimum { width })
  expect layout.hidden == [] and not layout.is_cramped()
  expect layout.content.clear == clear
}

test "a piece is still hidden if neither screen has room beside it" {
  pieces = [Piece { ..rail, is_optional: true }]
  layout = arrange(with_camera(folding(), 28), pieces, Minimum { width: 480, height: 580 })
  expect layout.hidden == ["rail"] and layout.content.clear == Rect(0, 0, 490, 600)
}

test "cramped content takes the screen that gives it the most of its minimum" {
  (minimum, clear) =
    each((Minimum { width: 500 }, right_screen), (Minimum { width: 480, height: 600 }, left_screen))
  layout = arrange(with_camera(folding(), 28), [rail], minimum)
  expect layout.is_cramped() and layout.content.clear == clear
}

test "a nested box takes no notice of the minimum" {
  window = with_camera(folding(), 28)
  expect arrange(window, [rail], Minimum { width: 480 }).nest(window.frame()).clear == left_screen
}

// How deep frames are.

test "a hinge doesn't deepen a title bar, whichever edge it's declared from" {
  layout = arrange(folding(), [title])
  expect frame_of(layout, "title") == Rect(0, 0, 1000, 40)
  expect area_of(layout, "title").clear == Rect(0, 0, 490, 40)
  expect layout.content.clear == Rect(0, 40, 490, 600) and not layout.is_cramped()
}

test "a hinge doesn't deepen an overlay" {
  hinge = Notch { edge: :left, depth: 2000, span: Span { start: 290, end: 310 } }
  layout = arrange(Window { ..desktop, notches: [hinge] }, [overlay("drawer", :left, 80)])
  expect frame_of(layout, "drawer") == Rect(0, 0, 80, 600)
  expect area_of(layout, "drawer").clear == Rect(0, 0, 80, 290)
}

const dock = Piece { name: "dock", edge: :bottom, thickness: 60, length: 400 }

test "a hinge doesn't deepen a short bar, whichever edge it's declared from" {
  layout = arrange(folding(), [dock])
  expect frame_of(layout, "dock") == Rect(300, 540, 700, 600)
  expect area_of(layout, "dock").clear == Rect(300, 540, 490, 600) and not layout.is_cramped()
}

test "a camera on one screen makes a title deeper on both" {
  layout = arrange(with_camera(folding(), 28), [title])
  expect frame_of(layout, "title") == Rect(0, 0, 1000, 68)
  expect area_of(layout, "title").clear == Rect(0, 0, 490, 68)
  expect layout.content.clear == Rect(0, 68, 490, 600)
}

test "a notch that stops a pixel short of the opposite edge still deepens a bar" {
  window = Window { ..desktop, notches: [Notch { ..hinge_at(490), depth: 599 }] }
  layout = arrange(window, [bar("title", :top, 40)])
  expect frame_of(layout, "title") == window.frame() and layout.bars[0].is_squeezed()

  // It's measured against the window, and not the room that other bars leave.
  pieces = [bar("tabs", :bottom, 50), Piece { ..title, mode: each(Mode.all) }]
  expect frame_of(arrange(window, pieces), "title") == Rect(0, 0, 1000, 550)
}

test "a keyboard or a rounded corner deepens a bar even if it reaches the opposite edge" {
  window = each(
    Window { width: 1000, height: 50, keyboard_height: 50 },
    Window { width: 1000, height: 50, corner_radii: Radii { bottom_left: 200 } },
  )

  expect frame_of(arrange(window, [bar("reply", :bottom, 10)]), "reply") == window.frame()
}

// Bars that a hinge squeezes.

test "a bar that's all under a hinge is squeezed, and no deeper" {
  pieces = [bar("list", :left, 490), bar("page", :right, 490), bar("title", :top, 40)]
  layout = arrange(folding(), pieces)
  expect frame_of(layout, "title") == Rect(490, 0, 510, 40)
  expect layout.bars.map(one => one.is_squeezed()) == [false, false, true]
}

test "a short bar that's all under a hinge is squeezed" {
  layout = arrange(folding(), [Piece { ..dock, length: each(20, 0) }])
  expect placed(layout, "dock").is_squeezed() and layout.is_cramped()
}

test "a bar that rides on the keyboard lands on a hinge, unless the keyboard's height counts it" {
  (keyboard_height, clear, is_squeezed) =
    each((490, Rect(0, 462, 600, 490), true), (510, Rect(0, 442, 600, 490), false))
  hinge = Notch { edge: :left, depth: 600, span: Span { start: 490, end: 510 } }
  window = Window { width: 600, height: 1000, notches: [hinge], keyboard_height }
  layout = arrange(window, [Piece { name: "reply", edge: :bottom, thickness: 48 }])
  expect area_of(layout, "reply").clear == clear
  expect placed(layout, "reply").is_squeezed() == is_squeezed and layout.is_cramped() == is_squeezed
}

test "a longer form cures a squeeze, and the result gives its length" {
  fallbacks = [Fallback { length: :pixels(400) }]
  layout = arrange(folding(), [Piece { ..dock, length: 20, mode: each(Mode.all), fallbacks }])
  longer = placed(layout, "dock")
  expect longer.form == 1 and longer.piece.length == 400
  expect not longer.is_squeezed() and not layout.is_cramped()
}

test "an overlay becomes a bar if that's what pushes another off a hinge" {
  pieces = [
    Piece {
      name: "list",
      edge: :left,
      thickness: 510,
      mode: :floats,
      fallbacks: [Fallback { mode: :reserves, ignores: Ignored { kinds: [:notch] } }],
    },
    Piece { name: "page", edge: :left, thickness: 20 },
  ]

  layout = arrange(folding(start: 0), pieces)
  expect layout.bars.map(bar => bar.form) == [1, 0] and not layout.is_cramped()
}

test "hiding goes on while it can cure a required bar's squeeze" {
  pieces = [
    optional(bar("rail", :left, 100, 2)),
    bar("list", :left, 450, 1),
    optional(bar("status", :bottom, 20)),
  ]

  layout = arrange(folding(), pieces)
  expect layout.hidden == ["status", "rail"] and not layout.is_cramped()
  expect frame_of(layout, "list") == Rect(0, 0, 450, 600)
}

test "a way that isn't cramped wins, though hiding everything would squeeze the same bar again" {
  window = Window { ..desktop, notches: [hinge_at(490), hinge_at(690)] }
  pieces = [
    bar("list", :left, 490, 3),
    Piece { ..optional(bar("files", :left, 100, 2)), ignores: Ignored { kinds: [:notch] } },
    optional(bar("outline", :left, 100, 1)),
    bar("divider", :left, 20),
  ]

  layout = arrange(window, pieces)
  expect layout.hidden == ["outline"] and not layout.is_cramped()
}

// In the folding window, the divider is all under the hinge.
fn with_divider(others: [Piece], fallbacks: List<Fallback> = []) -> List<Piece> {
  [bar("list", :left, 490), Piece { ..bar("divider", :left, 20), fallbacks }] + others
}

test "nothing is hidden for a required bar that can't be helped" {
  pieces = with_divider([optional(bar("status", :top, 20))])
  layout = arrange(folding(), pieces)
  expect layout.hidden == [] and layout.is_cramped() and squeezed(layout.bars) == ["divider"]
  expect frame_of(layout, "status") == Rect(510, 0, 1000, 20)
  expect layout.content.clear == Rect(510, 20, 1000, 600)
  expect arrange(folding(), pieces, Minimum { height: 601 }).hidden == ["status"]
}

test "beside a bar that can't be helped, hiding stops once the content is large enough" {
  pieces =
    with_divider([optional(bar("outline", :right, 200, -1)), optional(bar("map", :right, 200, -2))])
  layout = arrange(folding(), pieces, Minimum { width: 200 })
  expect layout.hidden == ["map"] and layout.is_cramped()
  expect layout.content.clear == Rect(510, 0, 800, 600)
}

test "beside a bar that can't be helped, hiding goes on until no optional bar is squeezed" {
  pieces = [
    optional(bar("status", :top, 20, 3)),
    bar("list", :left, 490, 2),
    bar("divider", :left, 10, 2),
    optional(bar("grip", :left, 10, 1)),
    optional(overlay("tip", :top, 20)),
  ]

  layout = arrange(folding(), pieces)
  expect layout.hidden == ["tip", "grip"] and squeezed(layout.bars) == ["divider"]
}

const outline = Piece {
  ..optional(bar("outline", :right, 300, -1)),
  fallbacks: [Fallback { thickness: 200 }],
}

test "beside a bar that can't be helped, a piece falls back until the content is large enough" {
  layout = arrange(folding(), with_divider([outline]), Minimum { width: 200 })
  expect placed(layout, "outline").form == 1
  expect frame_of(layout, "outline") == Rect(800, 0, 1000, 600)
  expect placed(layout, "divider").is_squeezed() and layout.is_cramped()
}

test "a squeeze that a fallback can cure is cured" {
  pieces = with_divider([outline], [Fallback { edge: :right }])
  layout = arrange(folding(), pieces, Minimum { width: 200 })
  expect placed(layout, "divider").form == 1 and not layout.is_cramped()
  expect frame_of(layout, "outline") == Rect(780, 0, 980, 600)
}

test "a squeeze counts as curable even if its cure leaves the content too small" {
  pieces = with_divider([outline], [Fallback { edge: :right, thickness: 400 }])
  layout = arrange(folding(), pieces, Minimum { width: 200 })
  expect placed(layout, "divider").form == 0
    and layout.is_cramped()
    and layout.hidden == ["outline"]
}

test "a divider that ignores notches isn't squeezed, so nothing is hidden for it" {
  var pieces = with_divider([outline], [Fallback { edge: :right, thickness: 400 }])
  pieces[1].ignores = Ignored { kinds: [:notch] }
  layout = arrange(folding(), pieces, Minimum { width: 200 })
  expect layout.hidden == [] and not layout.is_cramped()
}

// Generated scenes.

table opposite(edge: Edge) -> Edge {
  :top    => :bottom
  :bottom => :top
  :left   => :right
  :right  => :left
}

fn drawn_in(area: Area) -> Rect? {
  if area.clear.is_empty() { none } else { area.clear }
}

// The clear areas of the pieces, the content, a box and its child.
fn where_to_draw(layout: Layout, box: Rect, ignored: Ignored) -> List<Rect?> {
  parent = layout.nest(box, ignored)
  areas = (layout.bars + layout.overlays).map(one => one.area)
    + [layout.content, parent, parent.nest(box)]
  areas.map(area => drawn_in(area))
}

test "declaring a hinge from the opposite edge never changes where I may draw" (seed: u32) {
  var rng = random.new(seed)
  for _ in 0..20 {
    window = any_folding_window(edit rng)
    var turned = copy window
    turned.notches[0].edge = opposite(window.notches[0].edge)
    (pieces, minimum) = (any_pieces(edit rng), any_minimum(edit rng))
    (box, ignored) = (any_box(edit rng), any_ignored(edit rng))
    (first, second) = (arrange(window, pieces, minimum), arrange(turned, pieces, minimum))
    expect first.hidden == second.hidden and first.is_cramped() == second.is_cramped()
    expect where_to_draw(first, box, ignored) == where_to_draw(second, box, ignored)
  }
}

test "every frame is where it would be with no hinges" (scene: Scene) {
  window = scene.window()
  layout = arrange(window, all_required(scene.pieces()))
  pieces = (layout.bars + layout.overlays).map(one => one.piece)
  expect rects(layout).map(((frame, _)) => frame)
    == rects(arrange(without_hinges(window), pieces)).map(((frame, _)) => frame)
}

test "outside the window, a pixel is obstructed only if it's in line with a hinge" (scene: Scene) {
  window = scene.window()
  layout = arrange(window, [])
  for (x, y) in pixels(Rect(-2, -2, window.width + 2, window.height + 2)) {
    if window.frame().has_pixel(x, y) { continue }
    expect layout.nest(Rect(x, y, x + 1, y + 1)).clear.is_empty() == is_under_hinge(window, x, y)
  }
}

// A slow model of dividing. It gives the runs from `first` to `last` that no hinge from one of
// these edges crosses.
fn runs(window: Window, edges: [Edge], first: Int, last: Int) -> List<(Int, Int)> {
  hinges = window.notches.filter(notch => notch.depth >= side and edges.has(notch.edge))
  var found = List<(Int, Int)>(), start = first
  for at in first..=last {
    is_crossed = 0 <= at < side
      and hinges.any(hinge => hinge.span is some(span) and span.start <= at < span.end)
    if at < last and not is_crossed { continue }
    if start < at { found.push((start, at)) }
    start = at + 1
  }

  found
}

fn parts_of(box: Rect, window: Window, ignored: Ignored = Ignored {}) -> List<Rect> {
  if ignored.kinds.has(:notch) { return [box] }
  var parts = List<Rect>()
  for (left, right) in runs(window, [:top, :bottom], box.left, box.right) {
    for (top, bottom) in runs(window, [:left, :right], box.top, box.bottom) {
      parts.push(Rect(left, top, right, bottom))
    }
  }

  parts
}

// In a tie, it's the one that starts farthest left, and then the upper one.
fn roomiest(clears: [Rect]) -> Rect? {
  clears
    .filter(clear => not clear.is_empty())
    .min_by(clear => (-clear.width() * clear.height(), clear.left, clear.top))
}

test "a box or a piece has the roomiest clear area that one of its parts has by itself" (
  seed: u32,
) {
  var rng = random.new(seed)
  for _ in 0..20 {
    window = any_folding_window(edit rng)
    layout = arrange(window, any_pieces(edit rng), any_minimum(edit rng))
    (box, ignored) = (any_box(edit rng), any_ignored(edit rng))
    expect drawn_in(layout.nest(box, ignored))
      == roomiest(parts_of(box, window, ignored).map(part => layout.nest(part, ignored).clear))

    for one in layout.bars + layout.overlays {
      parts = parts_of(one.area.frame, window, one.piece.ignores)
      expect drawn_in(one.area)
        == roomiest(parts.map(part => Area(part, window.obstructions(), one.piece.ignores).clear))
    }
  }
}

test "what lies wholly on one screen never changes a box's clear area on another" (seed: u32) {
  var rng = random.new(seed)
  for _ in 0..20 {
    window = any_folding_window(edit rng)
    box = any_box(edit rng).clipped_to(window.frame())
    before = Area(box, window.obstructions(), Ignored {})
    for screen in parts_of(window.frame(), window) {
      added = Obstruction {
        kind: Kind.all[rng.below(5)],
        edge: any_edge(edit rng),
        rect: any_box(edit rng).clipped_to(screen),
      }

      after = Area(box, window.obstructions() + [added], Ignored {})
      if not screen.overlaps(before.clear) and not screen.overlaps(after.clear) {
        expect drawn_in(after) == drawn_in(before)
      }
    }
  }
}

// The clear area that each part of the content's frame has by itself.
fn Layout.clears_by_part(self) -> List<Rect> {
  parts = parts_of(@content.frame, @window)
  parts.map(part => Area(part, @window.obstructions(), Ignored {}).clear)
}

fn pixels_of_minimum(clear: Rect, minimum: Minimum) -> Int {
  min(clear.width(), max(minimum.width, 1)) * min(clear.height(), max(minimum.height, 1))
}

test "the content has the roomiest of the screens that give it the most of its minimum" (
  seed: u32,
) {
  var rng = random.new(seed)
  for _ in 0..20 {
    minimum = any_minimum(edit rng)
    layout = arrange(any_folding_window(edit rng), any_pieces(edit rng), minimum)
    most = layout.clears_by_part().map(clear => pixels_of_minimum(clear, minimum)).max()
    expect drawn_in(layout.content) == roomiest(
      layout.clears_by_part().filter(clear => pixels_of_minimum(clear, minimum) == most)
    )
  }
}

test "nothing is hidden or cramped while some screen has room beside all the pieces" (seed: u32) {
  var rng = random.new(seed)
  for _ in 0..20 {
    (window, pieces) = (any_folding_window(edit rng), any_pieces(edit rng))
    whole = arrange(window, all_required(pieces))
    if whole.bars.any(bar => bar.is_squeezed()) { continue }
    for clear in whole.clears_by_part().filter(clear => not clear.is_empty()) {
      layout = arrange(window, pieces, Minimum { width: clear.width(), height: clear.height() })
      expect layout.hidden == [] and not layout.is_cramped()
    }
  }
}

fn expect_the_models_way_across_hinges(seed: u32, most_fallbacks: Size, has_lengths: Bool = false) {
  var rng = random.new(seed)
  for _ in 0..20 {
    (window, pieces) = any_pieces_across_hinges(edit rng, most_fallbacks, has_lengths)
    expect_the_models_way(window, pieces, Minimum { width: rng.below(12), height: rng.below(7) })
  }
}

test "pieces are hidden as in the model's way where bars lie across hinges" (seed: u32) {
  expect_the_models_way_across_hinges(seed, most_fallbacks: 0)
}

test "pieces take the model's forms where bars lie across hinges" (seed: u32) {
  expect_the_models_way_across_hinges(seed, most_fallbacks: 5)
}

test "short pieces take the model's forms where bars lie across hinges" (seed: u32) {
  expect_the_models_way_across_hinges(seed, most_fallbacks: 5, has_lengths: true)
}
