# edgebars
A Stet package that arranges bars, drawers and overlays along a window's edges. It settles who owns each corner, has pieces fall back to other forms or hide when the center gets too small, and gives any nested box the padding that keeps it clear of notches, rounded corners and the keyboard. It only computes rectangles, so draw them with whatever you like.

Add it with `stet add PATH/TO/THIS/FOLDER ui/edgebars`. demo/main.stet draws a larger example in the terminal.

```stet
import ui/edgebars { Ignored, Minimum, Notch, Piece, Window }

fn main() {
  window = Window {
    width: 390,
    height: 840,
    notches: [Notch { edge: :top, depth: 47 }],
    keyboard_height: 300,
  }

  pieces = [
    Piece { name: "title", edge: :top, thickness: 44, priority: 2 },
    Piece { name: "rail", edge: :left, thickness: 80, priority: 1, is_optional: true },
    Piece { name: "undo", edge: :bottom, thickness: 40, mode: :floats },
  ]

  layout = edgebars.arrange(window, pieces, Minimum { width: 320 })
  Console.print("{layout.hidden}")  // ["rail"]
  Console.print(layout.corner_owner(:top_left) else "the content")  // title

  if layout.find("title") is some(title) {
    Console.print("{title.area.frame}")  // Rect { left: 0, top: 0, right: 390, bottom: 91 }
    Console.print("{title.area.padding().top}")  // 47
  }

  // The list scrolls under "undo", so its footer clears that. Neither pads for the keyboard again.
  list = layout.content.nest(layout.content.clear, Ignored { edges: [:bottom] })
  footer = list.nest(list.clear)
  Console.print("{list.padding().bottom} {footer.padding().bottom}")  // 0 40
}
```

## How to use it
Sizes are whole pixels, from 0 to 2^31 - 1. Every `Rect(left, top, right, bottom)` is measured from the window's top left corner.

**Describe the `Window`.** It may have `notches`, a `keyboard_height` and `corner_radii`, such as `Radii(47)` or `Radii { top_left: 10 }`. A `Notch` is anything fixed that reaches in from an edge. It runs along the whole edge unless you give it a `span: Span { start: 115, end: 275 }`. A notch that's at least as deep as the window is a *hinge*. Frames run across it, and contents stay beside it. It goes on without end past the two borders that it joins, so a long list stays beside it too. In `window.obstructions()`, its rectangle runs from -(2^31 - 1) to 2^31 - 1, so use `clipped_to(window.frame())` before you paint it.

**Declare each `Piece`.**

| Field | Meaning |
|-|-|
| `name` | `arrange` fails with `DuplicateName` if two pieces share one. |
| `edge` | `:top`, `:bottom`, `:left` or `:right`. |
| `thickness` | What its contents need. Its frame is deeper by whatever obstructs its stretch of the edge, except a hinge, so a bottom bar rides on the keyboard. |
| `length` | How long its frame is along its edge. The default is none, and it then runs along all that's left of the edge. |
| `priority` | A higher one is nearer the edge, wins corners and is hidden later. In a tie, the piece that's declared first is higher. The default is 0. |
| `mode` | `:reserves`, the default, makes a *bar*, which takes room from the content. `:floats` makes an *overlay*, which stacks above the content, inside the bars. |
| `is_optional` | Whether it may be hidden. The default is false. |
| `ignores` | What it may lie under. Tabs that stay behind the keyboard have `Ignored { kinds: [:keyboard] }`. The other kinds are `:notch`, `:rounded_corner`, `:bar` and `:overlay`. It may also name `edges`, but that never ignores a hinge. Only `:notch` does. |
| `fallbacks` | Its other forms, in order of preference. The default is none. |

**Give a piece a length** to make a snackbar, a dock or a short rail, as in `Piece { name: "dock", edge: :bottom, thickness: 60, length: 500 }`.

- It's centered on the window, so it doesn't jump when a side bar opens. A spare pixel goes to the right of it, or below it.
- If other pieces have taken part of that stretch, it moves off center by as little as it can. If less than its length is left of the edge, it takes all that's left, and isn't squeezed for that.
- On the left or right, if it would end below the keyboard's top, it moves up until it ends there, or until it starts at the top of its room. It keeps its length, and its depth and padding go by where it ends up. It stays put if it ignores the keyboard or the bottom edge.
- It stacks like any other piece. Lower pieces of its mode start past its whole depth, and so does the content if it's a bar. The room at its ends stays empty, so a bar that stops short of a corner leaves it with no owner.
- Its padding, whether it's squeezed and what other boxes pad for all go by the shorter frame. A length of 0 gives a frame with no pixels, which is squeezed unless its thickness is 0.

**Give a piece other forms.** A `Fallback` may change the `edge`, `thickness`, `length`, `mode` and `ignores`. Write `length: :pixels(191)` to give another length, or `length: :whole_edge` to take it away. Whatever it leaves out is as in the declaration, even a length on another edge, and not as in the fallback before it. The declaration is form 0, and the fallbacks count from 1. A required piece may fall back too.

```stet
nav = Piece {
  name: "nav",
  edge: :left,
  thickness: 240,
  fallbacks: [
    Fallback { thickness: 72 },
    Fallback { edge: :bottom, thickness: 50, ignores: Ignored { kinds: [:keyboard] } },
  ],
}
```

Each `Placed` has the number of its `form`, and its `piece` is `nav.in_form(form)`: the piece as if it had been declared that way, with no fallbacks. If the pieces' numbers of forms, multiplied together, come to more than 1,024, `arrange` fails with `TooManyForms`, whatever the window. Its only other failure is `DuplicateName`, which comes first.

**Call `arrange` whenever something changes.** The `Layout` has the `bars`, the `overlays`, the `content` and the names that are `hidden`. It `is_cramped()` unless the content has your `Minimum` inside its padding and no bar `is_squeezed()`, which means that it lost thickness. Content with no pixels is always too small, even for a minimum of 0.

A *way* gives each piece one of its forms, or hides it. Only optional pieces are hidden, and none while a lower optional piece is shown. Two ways are compared at the highest piece that they treat differently, where an earlier form is better, and any form is better than being hidden. So lower pieces give way first, and one is hidden before a higher one falls back.

1. You get the best way that isn't cramped.
2. If there's none, you get the best that's *beyond help*: the content is large enough, and each squeezed bar is a required one that's a squeezed bar in every way with no optional pieces, like a divider under a hinge.
3. If there's none of those, all optional pieces are hidden, and the rest take the forms that give the content the most of its minimum. That's its width times its height, each counted only up to the minimum, or up to 1 for a minimum of 0. A tie goes to the better way.

After that, highest first, an overlay that's squeezed takes the first of its later floating forms that wouldn't be, if it has one.

**What it costs.** `arrange` lays out one way after another, best first, until one fits. Each takes about 5 µs for ten pieces, and grows with their number. So fallbacks cost next to nothing while everything fits as declared, and most when the layout is cramped, since that tries every way. There are up to (the numbers of forms, multiplied together) × (1 + the number of optional pieces) of them. Looking for a bar that's beyond help can double that, and a squeezed overlay adds one for each form that it tries.

| A cramped layout of | Ways | Time |
|-|-:|-:|
| 10 pieces, of which 5 are optional | 6 | 25 µs |
| The same, with three forms for the highest | 18 | 70 µs |
| 10 required pieces with two forms each | 1,024 | 4 ms |
| Those 10, and 10 lower optional pieces | 11,264 | 80 ms |
| Those 10, and 90 lower optional pieces | 93,184 | 2.5 s |

**On a folding screen,** the hinges that a box doesn't ignore divide it into *parts*. Each part has the `clear` that it would have as a box by itself, and the box takes the one with the most pixels. A tie goes to the one that starts farthest left, and then to the upper one. The content first keeps to the parts whose `clear` gives it the most of its minimum, counted as in rule 3 above, and every way is judged by that. Pieces and nested boxes take no notice of the minimum.

**Draw each `Area`.** Paint its background over `frame`, and keep its contents in `clear`, which is the frame less its `padding()`. `clear` is empty if none of the frame is free. What's outside the window counts as free, apart from hinges. `area.nest(frame, ignored)` makes a child, which pads only for what all its ancestors ignored, even if it sticks out of them. For a box that escapes its parent, such as a popover, use `layout.nest(frame, ignored)`, which starts afresh and clears the pieces too. A box that has to search for room among obstructions takes about 40 µs for ten scattered ones, 10 ms for a hundred, and seconds or more for a thousand.

## What's proved
These hold for every window and list of pieces, and for each piece in the form that it takes. The claims are on the functions and types that they're about, and those that span several calls are in guarantees.stet.

**Placing**
- `arrange` fails exactly when two pieces share a name, or their numbers of forms multiply to more than 1,024. If they share a name, its failure gives such a name.
- Bars stay in the window, and never overlap one another or the content. With the content, they fill it, apart from the room at the ends of bars that have a length. Overlays stay in the content's frame, and never overlap one another.
- A bar's *room* is what the higher bars leave, and an overlay's is what all the bars and the higher overlays leave. Even a short piece takes its depth from a whole side of the room.
- Each piece lies along its own edge of its room, from end to end, or for just its length if that's less. It's as near the window's center as the room allows, and a spare pixel goes to its right or below it. The exception is a left or right piece that would end below the keyboard's top, and ignores neither the keyboard nor the bottom edge. That one ends there, or starts at the top of its room if it's too long for that.
- A frame is as deep as its thickness plus what obstructs its stretch of the edge, unless the room ends first. It's never deeper for a hinge, for what it ignores or for what doesn't touch it.
- Among bars, and among overlays, the higher piece is listed first and is outermost. In a tie, that's the one that was declared first.
- A corner goes to the highest bar that takes any room from either of its edges. If that bar has a length and stops short of the corner, no bar gets it. `corner_owner` names the bar that covers the corner, and is none only if no bar does. `find` returns the piece with that name whenever it's placed.

**Falling back and hiding.** A way *fits* if it isn't cramped. That's judged by each `clear`. The minimum only chooses among the content's parts, and not among the places within one, and a piece's `clear` is chosen without looking at its thickness. So a piece can be hidden, or the layout cramped, though some other free rectangle would have done.
- If any part of the content's frame has the minimum in its own `clear`, the content isn't too small.
- A piece is squeezed exactly when its `clear` doesn't hold its thickness. One pixel of length is enough, whatever length it asked for.
- A layout is cramped exactly when a bar is squeezed, or the content's `clear` is empty, or is narrower or shorter than the minimum.
- If the content has no pixels, the layout is cramped, and no optional piece is shown.
- A bar is squeezed only if its length is 0, the bars use up the window, an obstruction that it doesn't ignore reaches it from another edge, or it lies across a hinge that it doesn't ignore and its `clear` is empty.
- Each piece is either placed, as declared in the form whose number it has, or named as hidden. Only optional ones are hidden. None is hidden while a lower optional piece is shown, and `hidden` names the lowest first.
- If any way fits, the layout isn't cramped.
- Its bars, its hidden pieces and the content's `clear` are those of the way that the three rules above choose. So an overlay that falls back for being squeezed never becomes a bar, moves one or causes hiding.
- A piece that's declared as a bar leaves that form only if every way that keeps it is cramped, given the forms that higher pieces took. The exception is a piece that's hidden because a higher one is.
- Every way that shows the highest hidden piece is cramped, given the forms that higher pieces took. Either the content is too small, or a bar is squeezed that hiding or a fallback can cure. Hiding may still not help, since a cure counts even if it would leave the content too small.

**What a box pads for**
- `window.obstructions()` covers exactly the declared notches, the keyboard and an L in each rounded corner, each with its own kind and edge. The L covers every pixel that the arc cuts into. The hinges are exactly the notches that are at least as deep as the window. They go on without end, and nothing else leaves the window.
- A box or a piece ignores a hinge exactly when it ignores notches.
- The content clears all of those, and its children pad only for overlays. A piece clears those that it doesn't ignore, and its children pad only for the rest.
- A box from `layout.nest` clears those and all the placed pieces, and one from `area.nest` clears what its parent left to it, apart from what each ignores. Each leaves its children just what it ignored, so nothing that was cleared is padded for again.

**How it pads.** An obstruction *runs through* a box if clearing it from its own edge would leave nothing of the box, as a notch does with a status bar that's no taller than it.
- A box that nothing reaches has no padding. Each padded side ends at something that overlaps the box, unless such things cover all of it, so it's never padded for a piece that it's only beside.
- Unless `clear` is empty, no side's padding could be a pixel less.
- Unless `clear` is empty, it's the one that some part of the box has by itself, and no other part's has more pixels. For the content, no other part's has more of the minimum, or as much of it and more pixels.
- If clearing each obstruction from its own edge leaves any room, `clear` has all of that room. A side is then padded only if something reaches the box from that edge, and by no more than it reaches.
- Take any rectangle in the box that's beside the obstructions that run through it, and clears the others from their own edges. `clear` has at least as many pixels, unless it's the content's and the minimum chose another part. If there's no such rectangle, and no hinge divides the box, it has as many as the largest free one.
- `clear` is empty only if every pixel of the box is under something that it pads for.

Nothing overflows.

## What's checked at run time
A size that's out of range, or a rectangle or span that ends before it starts, is checked where you make it, and panics. So does asking `in_form` for a form that the piece doesn't have.

## What's only tested
- Which of its floating forms an overlay ends up in. It's compared with a slow model that lists every way.
- Which rectangle `clear` is where the rules above leave a choice: when two places tie, when giving back needless padding makes another one the roomiest, and when only some of it can be given back. It's compared with a slow model on pixels.
- That a piece which a box doesn't overlap has no say in that choice either, and that what lies wholly on one screen has none on another.
- Which part a box takes when two tie, and how much of the minimum a `clear` counts as having when it has only some. Both are compared with slow models.
- That declaring a hinge from the opposite edge never changes where you may draw. An empty `clear` may be somewhere else.
- That the order of the notches, or of any obstructions, never matters.
- That a roomy window with small obstructions squeezes no overlay, and no bar that's reached from another edge, as by a rounded corner. However large the window is, a short piece can be squeezed by lying all under a hinge or the keyboard, or by a length of 0.
