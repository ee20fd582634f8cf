import ./tests/helpers { area_of, bar, frame_of, optional, overlay, owners }

const desktop = Window { width: 1000, height: 600 }

const phone = Window {
  width: 400,
  height: 800,
  notches: [
    Notch { edge: :top, depth: 50, span: Span { start: 120, end: 280 } },
    Notch { edge: :bottom, depth: 30 },
  ],
}

const typing = Window { ..phone, keyboard_height: 300 }

test "with no pieces, the content has the whole window" {
  layout = arrange(phone, [])
  expect layout.content.frame == phone.frame()
  expect layout.content.padding() == Insets { top: 50, bottom: 30 }
  expect owners(layout) == "- - - -"
}

test "a radius isn't shrunk to fit the window" {
  round = arrange(Window { width: 400, height: 400, corner_radii: Radii(200) }, [])
  expect round.content.clear == Rect(59, 59, 341, 341) and not round.is_cramped()

  covered = arrange(Window { width: 400, height: 400, corner_radii: Radii(9999) }, [])
  expect covered.content.clear.is_empty() and covered.is_cramped()
}

test "the higher priority owns the corner" {
  wide_title = arrange(desktop, [bar("rail", :left, 80, 1), bar("title", :top, 40, 2)])
  expect owners(wide_title) == "title title rail -"
  expect frame_of(wide_title, "rail") == Rect(0, 40, 80, 600)

  tall_rail = arrange(desktop, [bar("rail", :left, 80, 3), bar("title", :top, 40, 2)])
  expect owners(tall_rail) == "rail title rail -"
  expect frame_of(tall_rail, "title") == Rect(80, 0, 1000, 40)
  expect tall_rail.content.frame == wide_title.content.frame
}

test "pieces stack inward by priority, and then as they were declared" {
  layout = arrange(desktop, [
    bar("inner", :right, 1, Int.min_value()),
    bar("first", :right, 20),
    bar("second", :right, 30),
    bar("outer", :right, 10, Int.max_value()),
  ])

  expect layout.bars.map(one => (one.piece.name, one.area.frame.left))
    == [("outer", 990), ("first", 970), ("second", 940), ("inner", 939)]
}

test "only the outermost bar grows to clear the notch" {
  layout = arrange(phone, [bar("title", :top, 44), bar("search", :top, 36)])
  expect frame_of(layout, "title") == Rect(0, 0, 400, 94)
  expect area_of(layout, "title").padding() == Insets { top: 50 }
  expect frame_of(layout, "search") == Rect(0, 94, 400, 130)
  expect layout.content.padding() == Insets { bottom: 30 }
}

test "a bar rides on the keyboard, unless it ignores it" {
  tabs = Piece { ..bar("tabs", :bottom, 50), ignores: Ignored { kinds: [:keyboard] } }
  layout = arrange(typing, [tabs, bar("reply", :bottom, 40)])
  expect area_of(layout, "tabs").clear == Rect(0, 720, 400, 770)
  expect area_of(layout, "reply").clear == Rect(0, 460, 400, 500)
  expect layout.content.padding() == Insets { top: 50 }
}

test "a rail's contents stop at the keyboard" {
  expect area_of(arrange(typing, [bar("rail", :left, 60)]), "rail").clear == Rect(0, 0, 60, 500)
}

test "when bars don't fit, the lowest priority is squeezed" {
  layout = arrange(desktop, [bar("low", :left, 700, 1), bar("high", :right, 700, 2)])
  expect frame_of(layout, "low") == Rect(0, 0, 300, 600)
  expect layout.bars.map(one => one.is_squeezed()) == [false, true]
  expect layout.content.frame.is_empty()
}

test "a name can't be used twice" {
  pieces = [bar("a", :top, 1), bar("b", :top, 1), bar("a", :left, 2)]
  expect arrange(desktop, pieces) fails DuplicateName { name: "a" }
}

test "overlays stack above the content, and take no room or corner" {
  tabs = bar("tabs", :bottom, 50)
  layout = arrange(desktop, [
    overlay("drawer", :left, 200, 9),
    overlay("undo", :bottom, 30, 1),
    overlay("player", :bottom, 60, 2),
    tabs,
  ])

  expect frame_of(layout, "drawer") == Rect(0, 0, 200, 550)
  expect frame_of(layout, "player") == Rect(200, 490, 1000, 550)
  expect frame_of(layout, "undo") == Rect(200, 460, 1000, 490)
  expect layout.content.clear == arrange(desktop, [tabs]).content.clear
  expect owners(layout) == "- - tabs tabs"
}

test "an overlay stays inside the bars, even if it ignores them" {
  ignores = each(Ignored {}, Ignored { kinds: [:bar] })
  drawer = Piece { ..overlay("drawer", :left, 200), ignores }
  area = area_of(arrange(desktop, [bar("title", :top, 40), drawer]), "drawer")
  expect area.frame == Rect(0, 40, 200, 600) and area.clear == area.frame
}

test "the content leaves an overlay for its children to clear" {
  layout = arrange(typing, [overlay("undo", :bottom, 40)])
  expect area_of(layout, "undo").clear == Rect(0, 460, 400, 500)
  expect layout.content.padding() == Insets { top: 50, bottom: 300 }
  list = layout.content.nest(layout.content.clear)
  expect list.padding() == Insets { bottom: 40 }
  expect list.nest(list.frame).padding() == Insets {}
}

test "the content's child isn't padded again, even where it sticks out" {
  layout = arrange(typing, [bar("title", :top, 44), overlay("drawer", :right, 100)])
  expect layout.content.nest(typing.frame()).padding() == Insets { right: 100 }
}

test "a piece's child pads only for what the piece ignored" {
  ignores = Ignored { kinds: [:keyboard] }
  panel = Piece { name: "panel", edge: :left, thickness: 300, mode: each(Mode.all), ignores }
  parent = area_of(arrange(typing, [panel]), "panel")
  expect parent.padding() == Insets { top: 50, bottom: 30 }
  expect parent.nest(parent.frame).padding() == Insets { bottom: 300 }
}

test "a box that's nested in the layout clears bars and overlays too" {
  layout = arrange(phone, [bar("title", :top, 44), overlay("drawer", :right, 100)])
  expect layout.nest(phone.frame()).padding() == Insets { top: 94, right: 100, bottom: 30 }
  expect layout.nest(phone.frame(), Ignored { kinds: [:bar, :overlay] }).padding()
    == Insets { top: 50, bottom: 30 }
}

fn hidden_at_width(width: Length) -> (Text, Bool) {
  pieces = [
    optional(bar("outline", :right, 100, 2)),
    optional(bar("files", :left, 200, 3)),
    optional(bar("map", :right, 50, 2)),
    bar("tools", :left, 40, 1),
  ]

  layout = arrange(Window { width, height: 600 }, pieces, Minimum { width: 300 })
  (layout.hidden.join(" "), layout.is_cramped())
}

test hidden_at_width {
  690 => ("", false)
  689 => ("map", false)
  640 => ("map", false)
  639 => ("map outline", false)
  539 => ("map outline files", false)
  340 => ("map outline files", false)
  339 => ("map outline files", true)
  0   => ("map outline files", true)
}

test "the content needs exactly its minimum, inside its padding" {
  edge = each(Edge.all)
  window = Window { width: 500, height: 500, notches: [Notch { edge, depth: 50 }] }
  pieces = [optional(overlay("tip", :top, 10))]
  (exact, too_much) = match edge {
    :top | :bottom => (Minimum { width: 500, height: 450 }, Minimum { height: 451 })
    :left | :right => (Minimum { width: 450, height: 500 }, Minimum { width: 451 })
  }

  fitting = arrange(window, pieces, exact)
  expect fitting.hidden == [] and not fitting.is_cramped()
  cramped = arrange(window, pieces, too_much)
  expect cramped.hidden == ["tip"] and cramped.is_cramped()
}

test "a bar is squeezed by a keyboard that reaches its contents, though its frame is whole" {
  panel = bar("panel", :top, 200)
  touching = arrange(Window { ..desktop, keyboard_height: 400 }, [panel])
  expect not touching.bars[0].is_squeezed() and touching.content.clear.is_empty()

  window = Window { ..desktop, keyboard_height: 401 }
  layout = arrange(window, [panel])
  expect frame_of(layout, "panel") == Rect(0, 0, 1000, 200)
  expect layout.bars[0].is_squeezed() and layout.is_cramped()
  expect arrange(window, [optional(panel)]).hidden == ["panel"]
}

test "a bar that has none of its edge left is squeezed, unless it needs no thickness" {
  pieces = [bar("wall", :left, 1000), bar("title", :top, 40), bar("backdrop", :top, 0)]
  expect arrange(desktop, pieces).bars.map(one => one.is_squeezed()) == [false, true, false]
}

test "the keyboard can hide a piece, which gives up its corner" {
  pieces = [optional(bar("banner", :top, 100, 1)), bar("rail", :left, 60)]
  expect owners(arrange(phone, pieces, Minimum { height: 400 })) == "banner banner rail -"

  layout = arrange(typing, pieces, Minimum { height: 400 })
  expect layout.hidden == ["banner"] and layout.find("banner") is none
  expect owners(layout) == "rail - rail -"
}

test "an optional bar is hidden before a required one is squeezed" {
  layout = arrange(desktop, [optional(bar("files", :left, 700, 9)), bar("tools", :right, 400)])
  expect layout.hidden == ["files"] and not layout.is_cramped()
}

test "the order is strict, even for a piece whose hiding doesn't help" {
  pieces = [
    optional(overlay("alert", :top, 20, 4)),
    optional(bar("files", :left, 200, 3)),
    optional(bar("status", :bottom, 20, 2)),
    optional(overlay("tip", :top, 20, 1)),
  ]

  expect arrange(desktop, pieces, Minimum { width: 900 }).hidden == ["tip", "status", "files"]
}

test "an overlay that's too thick is squeezed, and hides nothing" {
  layout = arrange(desktop, [optional(overlay("drawer", :left, 2000))], Minimum { width: 900 })
  expect layout.hidden == [] and layout.overlays[0].is_squeezed()
}

test "hiding stops at the first fit, though hiding more would leave less room" {
  buttons = Notch { edge: :left, depth: 80, span: Span { start: 0, end: 30 } }
  window = Window { ..desktop, notches: [buttons] }
  rail = bar("rail", :left, 50, 1)
  pieces = [optional(bar("title", :top, 30, 2)), rail, optional(bar("map", :right, 100))]
  expect arrange(window, pieces, Minimum { width: 900 }).hidden == ["map"]
  expect arrange(window, [rail], Minimum { width: 900 }).is_cramped()
}

test "the order in which notches are declared doesn't decide what's hidden" {
  buttons = Notch { edge: :left, depth: 80, span: Span { start: 0, end: 30 } }
  camera = Notch { edge: :top, depth: 40, span: Span { start: 0, end: 50 } }
  window = Window { ..desktop, notches: each([buttons, camera], [camera, buttons]) }
  layout = arrange(window, [optional(bar("status", :bottom, 20))], Minimum { width: 960 })
  expect layout.hidden == [] and not layout.is_cramped()
  expect layout.content.padding() == Insets { top: 40 }
}

test "content with no width is too small with no minimum, and one pixel is enough" {
  (thickness, hidden, clear) =
    each((150, "outline", Rect(240, 0, 390, 844)), (149, "", Rect(240, 0, 241, 844)))

  pieces = [optional(bar("files", :left, 240, 2)), optional(bar("outline", :right, thickness, 1))]
  layout = arrange(Window { width: 390, height: 844 }, pieces)
  expect layout.hidden.join(" ") == hidden and not layout.is_cramped()
  expect layout.content.clear == clear
  expect layout.minimum == Minimum { width: 0, height: 0 }
}

test "content with no height is too small, though the minimum is only a width" {
  window = Window { width: 844, height: 390, keyboard_height: 250 }
  pieces = [
    bar("title", :top, 44, 9),
    bar("reply", :bottom, 48, 8),
    optional(bar("banner", :top, 48, 1)),
  ]

  layout = arrange(window, pieces, Minimum { width: 320 })
  expect layout.hidden == ["banner"] and not layout.is_cramped()
  expect layout.content.clear == Rect(0, 44, 844, 92)
}

test "content whose frame is all under the keyboard is too small" {
  layout = arrange(typing, [optional(bar("banner", :top, 450))], Minimum { width: 320 })
  expect layout.hidden == ["banner"] and not layout.is_cramped()
}

test "a required bar that leaves the content nothing makes the layout cramped" {
  pieces = [bar("wall", :left, 390), optional(overlay("tip", :top, 30))]
  layout = arrange(Window { width: 390, height: 844 }, pieces)
  expect layout.hidden == ["tip"] and layout.is_cramped()
  expect not layout.bars[0].is_squeezed()
}

test "a child that escapes its parent isn't padded for what never reached the parent" {
  layout = arrange(typing, [])
  menu = Rect(0, 450, 400, 700)
  expect layout.nest(Rect(0, 400, 400, 450)).nest(menu).padding() == Insets {}
  expect layout.nest(menu).padding() == Insets { bottom: 200 }
}

test "the part of a box that's outside the window counts as free" {
  expect arrange(typing, []).nest(Rect(0, 600, 400, 900)).clear == Rect(0, 800, 400, 900)
}
