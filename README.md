# edgebars
A Stet package that arranges bars, drawers and overlays along a window's edges. It settles who owns each corner, hides optional pieces when the center gets too small, and gives any nested box the padding that keeps it clear of notches, rounded corners and the keyboard. It only computes rectangles, so draw them with whatever you like.

Add it with `stet add PATH/TO/THIS/FOLDER ui/edgebars`. demo/main.stet draws a larger example in the terminal.

```stet
import ui/edgebars { Ignored, Minimum, Notch, Piece, Window }

fn main() {
  window = Window {
    width: 390,
    height: 840,
    notches: [Notch { edge: :top, depth: 47 }],
    keyboard_height: 300,
  }

  pieces = [
    Piece { name: "title", edge: :top, thickness: 44, priority: 2 },
    Piece { name: "rail", edge: :left, thickness: 80, priority: 1, is_optional: true },
    Piece { name: "undo", edge: :bottom, thickness: 40, mode: :floats },
  ]

  layout = edgebars.arrange(window, pieces, Minimum { width: 320 })
  Console.print("{layout.hidden}")  // ["rail"]
  Console.print(layout.corner_owner(:top_left) else "the content")  // title

  if layout.find("title") is some(title) {
    Console.print("{title.area.frame}")  // Rect { left: 0, top: 0, right: 390, bottom: 91 }
    Console.print("{title.area.padding().top}")  // 47
  }

  // The list scrolls under "undo", so its footer clears that. Neither pads for the keyboard again.
  list = layout.content.nest(layout.content.clear, Ignored { edges: [:bottom] })
  footer = list.nest(list.clear)
  Console.print("{list.padding().bottom} {footer.padding().bottom}")  // 0 40
}
```

## How to use it
Lengths are whole pixels, from 0 to 2^31 - 1. Every `Rect(left, top, right, bottom)` is measured from the window's top left corner.

**Describe the `Window`.** It may have `notches`, a `keyboard_height` and `corner_radii`, such as `Radii(47)` or `Radii { top_left: 10 }`. A `Notch` is anything fixed that reaches in from an edge. It runs along the whole edge unless you give it a `span: Span { start: 115, end: 275 }`. A notch that's at least as deep as the window is a *hinge*. Frames run across it, and contents stay beside it.

**Declare each `Piece`.**

| Field | Meaning |
|-|-|
| `name` | `arrange` fails with `DuplicateName` if two pieces share one. That's its only failure. |
| `edge` | `:top`, `:bottom`, `:left` or `:right`. |
| `thickness` | What its contents need. Its frame is deeper by whatever obstructs its edge, except a hinge, so a bottom bar rides on the keyboard. |
| `priority` | A higher one is nearer the edge, wins corners and is hidden later. In a tie, the piece that's declared first is higher. The default is 0. |
| `mode` | `:reserves`, the default, makes a *bar*, which takes room from the content. `:floats` makes an *overlay*, which stacks above the content, inside the bars. |
| `is_optional` | Whether it may be hidden. The default is false. |
| `ignores` | What it may lie under. Tabs that stay behind the keyboard have `Ignored { kinds: [:keyboard] }`. The other kinds are `:notch`, `:rounded_corner`, `:bar` and `:overlay`. |

**Call `arrange` whenever something changes.** The `Layout` has the `bars`, the `overlays`, the `content` and the names that are `hidden`. It hides optional pieces, lowest first, until the content has your `Minimum` inside its padding and each bar has its thickness. Content with no pixels is always too small, even for a minimum of 0.

If no step of hiding is enough, `is_cramped()` is true, and a piece that lost thickness `is_squeezed()`. Hiding then stops at the first step that's *beyond help*: the content is large enough, and each squeezed bar is a required one that would still be squeezed with every optional piece hidden, like a divider under a hinge. If there's no such step, they're all hidden. Ten pieces take about 10 µs, and the time grows with the number of pieces times the number hidden. A cramped layout tries every step, so there it's times the number that are optional.

**Draw each `Area`.** Paint its background over `frame`, and keep its contents in `clear`, which is the frame less its `padding()`. `clear` is empty if none of the frame is free. What's outside the window counts as free. `area.nest(frame, ignored)` makes a child, which pads only for what all its ancestors ignored, even if it sticks out of them. For a box that escapes its parent, such as a popover, use `layout.nest(frame, ignored)`, which starts afresh and clears the pieces too. A box that has to search for room among obstructions takes about 40 µs for ten scattered ones, 10 ms for a hundred, and seconds or more for a thousand.

## What's proved
These hold for every window and list of pieces. The claims are on the functions and types that they're about, and those that span several calls are in guarantees.stet.

**Placing**
- `arrange` fails exactly when two pieces share a name, and its failure gives such a name.
- Bars stay in the window, and never overlap one another or the content. With the content, they fill it. Overlays stay in the content's frame, and never overlap one another.
- Each piece lies against its own edge, along all that the higher pieces of its mode left of it. Its frame is as deep as its thickness plus what obstructs that edge and is neither ignored nor a hinge, or else ends where the room does.
- Among bars, and among overlays, the higher piece is listed first and is outermost. In a tie, that's the one that was declared first.
- A corner goes to the highest bar that takes any pixels from either of its edges. `corner_owner` names the bar that covers the corner, and is none only if no bar does. `find` returns the piece with that name whenever it's placed.

**Hiding**
- A piece is squeezed exactly when its `clear` doesn't hold its thickness. A layout is cramped exactly when a bar is squeezed, or the content's `clear` is empty, or is narrower or shorter than the minimum.
- If the content has no pixels, the layout is cramped, and no optional piece is shown.
- A bar is squeezed only if the bars use up the window, an obstruction that it doesn't ignore reaches it from another edge, or it lies across a hinge that it doesn't ignore and its `clear` is empty.
- Each piece is either placed or named as hidden, and only optional ones are hidden. None is hidden while a lower optional piece is shown, and `hidden` names the lowest first.
- A piece is hidden only if the layout was still cramped without the optional pieces below it. The content was then too small, or a bar was squeezed that hiding can cure.
- A layout is cramped only if every step of hiding is. It's then the first step that's beyond help, or has no optional piece left if there's no such step.

**What a box pads for**
- `window.obstructions()` covers exactly the declared notches, the keyboard and an L in each rounded corner, each with its own kind and edge. The L covers every pixel that the arc cuts into. The hinges are exactly the notches that are at least as deep as the window.
- The content clears all of those, and its children pad only for overlays. A piece clears those that it doesn't ignore, and its children pad only for the rest.
- A box from `layout.nest` clears those and all the placed pieces, and one from `area.nest` clears what its parent left to it, apart from what each ignores. Each leaves its children just what it ignored, so nothing that was cleared is padded for again.

**How it pads.** An obstruction *runs through* a box if clearing it from its own edge would leave nothing of the box, as a notch does with a status bar that's no taller than it.
- A box that nothing reaches has no padding. Unless `clear` is empty, no side's padding could be a pixel less.
- If clearing each obstruction from its own edge leaves any room, `clear` has all of that room. A side is then padded only if something reaches the box from that edge, and by no more than it reaches.
- However many obstructions run through the box, `clear` is at least as large as any rectangle beside those which clears the others from their own edges. If there's no such rectangle, it's as large as any that's free.
- `clear` is empty only if every pixel of the box is under something that it pads for.

Nothing overflows.

## What's checked at run time
A length that's out of range, or a rectangle or span that ends before it starts, is checked where you make it, and panics.

## What's only tested
- Which rectangle `clear` is where the rules above leave a choice: when two places tie, when giving back needless padding makes another one the roomiest, and when only some of it can be given back. It's compared with a slow model on pixels.
- That the order of the notches, or of any obstructions, never matters.
- That a roomy window squeezes no overlay, and no bar that's reached from another edge, as by a rounded corner.
