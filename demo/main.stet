// Arranges one chat app on four windows, and draws each in the terminal.

import edgebars { Corner, Fallback, Ignored, Layout, Minimum, Notch, Piece, Radii, Span, Window }

const pieces: List<Piece> = [
  Piece { name: "title", edge: :top, thickness: 44, priority: 9 },
  // A side bar, which shrinks to a rail, and then becomes tabs that stay behind the keyboard.
  Piece {
    name: "nav",
    edge: :left,
    thickness: 240,
    priority: 8,
    fallbacks: [
      Fallback { thickness: 72 },
      Fallback { edge: :bottom, thickness: 50, ignores: Ignored { kinds: [:keyboard] } },
    ],
  },
  Piece { name: "banner", edge: :top, thickness: 60, priority: 3, is_optional: true },
  Piece { name: "chats", edge: :left, thickness: 200, priority: 2, is_optional: true },
  Piece { name: "reply", edge: :bottom, thickness: 48, priority: 1 },
  Piece { name: "undo", edge: :bottom, thickness: 40, length: 240, mode: :floats },
]

const phone = Window {
  width: 390,
  height: 840,
  notches: [
    Notch { edge: :top, depth: 47, span: Span { start: 115, end: 275 } },
    Notch { edge: :bottom, depth: 34, span: Span { start: 125, end: 265 } },
  ],
  corner_radii: Radii(47),
}

// How many pixels one character stands for.
const cell_width = 15
const cell_height = 30

fn main() {
  Console.print(
    "# is an obstruction, a dot is the message list, and a letter is a piece's initial."
  )
  Console.print("Capitals are a piece's contents, and small letters are its padding.")
  show("A desktop window", Window { width: 900, height: 540 })
  show("A narrow window", Window { width: 540, height: 540 })
  show("A phone", phone)
  show("The phone with its keyboard up", Window { ..phone, keyboard_height: 360 })
}

fn show(title: Str, window: Window) {
  layout = edgebars.arrange(window, pieces, Minimum { width: 320, height: 300 })

  // The content has already cleared the window's obstructions, so this pads only for the overlay.
  messages = layout.content.nest(layout.content.clear)

  Console.print("\n{title}")
  for y in cell_height / 2..window.height by cell_height {
    var row = ""
    for x in cell_width / 2..window.width by cell_width {
      row.add(if messages.clear.has_pixel(x, y) { "." } else { symbol_at(layout, x, y) })
    }

    Console.print("|{row}|")
  }

  owners = Corner.all.map(corner => "{corner.name}={layout.corner_owner(corner) else "content"}")
  Console.print("corners: {owners.join(" ")}")
  if layout.find("nav") is some(nav) {
    Console.print("nav: form {nav.form}, {nav.piece.thickness} thick at the {nav.piece.edge.name}")
  }

  Console.print("hidden: {layout.hidden}")
  Console.print("the list's padding: {messages.padding()}")
}

fn symbol_at(layout: Layout, x: Int, y: Int) -> Text {
  if layout.window.obstructions().any(found => found.rect.has_pixel(x, y)) { return "#" }
  for placed in layout.bars + layout.overlays {
    initial = placed.piece.name.first_bytes(1)
    if placed.area.clear.has_pixel(x, y) { return initial.upper_ascii() }
    if placed.area.frame.has_pixel(x, y) { return initial }
  }

  " "
}
