import ./window { Notch, Window }

const typing = Window {
  width: 400,
  height: 800,
  notches: [Notch { edge: :top, depth: 50 }, Notch { edge: :bottom, depth: 30 }],
  keyboard_height: 300,
}

const screen = typing.frame()

fn root(ignored: Ignored) -> Area { Area(screen, typing.obstructions(), ignored) }

test "obstructions on one edge share their padding" {
  expect root(Ignored {}).padding() == Insets { top: 50, bottom: 300 }
}

test "a child pads only for what its parent ignored" {
  parent = root(Ignored { edges: [:bottom] })
  expect parent.padding() == Insets { top: 50 }
  expect parent.nest(each(parent.clear, parent.frame)).padding() == Insets { bottom: 300 }
}

test "a child pads for just the part of the keyboard that reaches it" {
  parent = root(Ignored { kinds: [:keyboard] })
  expect parent.padding() == Insets { top: 50, bottom: 30 }
  expect parent.nest(parent.clear).padding() == Insets { bottom: 270 }
}

test "a long list isn't padded again where it sticks out of its parent" {
  expect root(Ignored {}).nest(Rect(0, -2000, 400, 5000)).padding() == Insets {}
}

test "ignoring what an ancestor cleared doesn't bring it back" {
  middle = root(Ignored { edges: [:top] }).nest(screen, Ignored { edges: [:top, :bottom] })
  expect middle.padding() == Insets {}
  expect middle.nest(screen).padding() == Insets { top: 50 }
}

test "a floating keyboard is cleared from the edge that it's declared from" {
  (edge, clear) = each(
    (Edge.bottom, Rect(0, 0, 1000, 20)),
    (Edge.top, Rect(0, 280, 1000, 600)),
    (Edge.right, Rect(0, 0, 600, 600)),
  )

  keyboard = Obstruction { kind: :keyboard, edge, rect: Rect(600, 20, 920, 280) }
  expect Area(Rect(0, 0, 1000, 600), [keyboard], Ignored {}).clear == clear
}

test "the largest box is padded without overflow" {
  far = 0x7fff_ffff
  box = root(Ignored { edges: [:top] }).nest(Rect(-far, -far, far, far))
  expect box.padding() == Insets { top: far + 50 }
}
