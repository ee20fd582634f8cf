# edgebars
edgebars is a Stet package that arranges an app's bars, drawers and overlays along the edges of its window. You describe the window and list the pieces. It works out where each piece goes, which ones to hide when space is short, and how much padding keeps your text clear of notches, rounded corners and the keyboard. It only computes rectangles, so you can draw them with whatever you like.

## Arranging a window
Add the package with `stet add PATH/TO/THIS/FOLDER ui/edgebars`. This program lays out a phone whose keyboard is up. Each comment shows what its line prints.

```stet
import ui/edgebars { Minimum, Notch, Piece, Window }

fn main() {
  window = Window {
    width: 390,
    height: 840,
    notches: [Notch { edge: :top, depth: 47 }],
    keyboard_height: 300,
  }

  pieces = [
    Piece { name: "title", edge: :top, thickness: 44, priority: 2 },
    Piece { name: "rail", edge: :left, thickness: 80, priority: 1, is_optional: true },
    Piece { name: "undo", edge: :bottom, thickness: 40, mode: :floats },
  ]

  layout = edgebars.arrange(window, pieces, Minimum { width: 320 })
  Console.print("{layout.hidden}")  // ["rail"]
  Console.print("{layout.content.clear}")  // Rect { left: 0, top: 91, right: 390, bottom: 540 }

  if layout.find("title") is some(title) {
    Console.print("{title.area.frame}")  // Rect { left: 0, top: 0, right: 390, bottom: 91 }
    Console.print("{title.area.padding().top}")  // 47
  }

  list = layout.content.nest(layout.content.clear)
  Console.print("{list.padding().bottom}")  // 40
}
```

The rail is hidden because it would leave the center less than 320 pixels wide. The title grows to cover the notch. The list is padded for "undo", which floats over it, but not for the keyboard, which the center has already cleared. demo/main.stet draws a larger example in the terminal.

1. **Describe the `Window`.** Its `notches`, `corner_radii` and keyboard are its *obstructions*. A `Notch` is anything fixed that reaches in from an edge, and runs along all of that edge unless it has a `span`, such as `Span { start: 115, end: 275 }`. Write radii as `Radii(47)` or `Radii { top_left: 10 }`.
2. **Declare each `Piece`,** with a name, an edge and the thickness that its contents need. A piece is a *bar*, which reserves room, unless `mode: :floats` makes it an *overlay*. What the bars leave is the *content*, and overlays float above that.
3. **Call `arrange` whenever something changes,** with the `Minimum` size that the content needs. The `Layout` has the `bars`, the `overlays`, the `content` and the names of the `hidden` pieces. `find` looks up a placed piece by its name.
4. **Draw each `Area`.** Paint its background over its *frame*, and keep its contents in its *clear area*, which is the frame less its `padding()`. Those are the fields `frame` and `clear`.
5. **Nest your own boxes.** `area.nest(frame)` makes a child, which is padded only for what its ancestors left to it. The content leaves just the overlays. `layout.nest(frame)` starts afresh, and clears the pieces as well as the window's obstructions.

Sizes are whole pixels, from 0 to 2^31 - 1. Every `Rect(left, top, right, bottom)` is measured from the window's top left corner.

To let something run under an obstruction, put an `Ignored` in a piece's `ignores`, or pass one to `nest`. Whatever a piece or a box ignores, it leaves to its children. `Ignored { edges: [:bottom] }` goes by edge, and `Ignored { kinds: [:keyboard] }` goes by kind. The other kinds are `:notch` and `:rounded_corner`, and for a nested box, `:bar` and `:overlay`.

## Where pieces go
Pieces are placed highest `priority` first, and the default is 0. In a tie, the one that's declared first is higher. A bar's *room* is what the higher bars leave of the window. An overlay's room is what the higher overlays leave of the content's frame.

Each piece lies along its own edge of its room, from end to end. So a higher piece is nearer the window's edge, and a corner goes to the highest bar that takes any room from either of its edges. `layout.corner_owner(:top_left)` names the bar that covers that corner, if one does.

A frame is as deep as the piece's thickness plus whatever obstructs its stretch of the edge, unless the room ends first. That's how a bottom bar rides on the keyboard. What the piece ignores doesn't count.

**A short piece** has a `length`, as a snackbar or a dock does: `Piece { name: "dock", edge: :bottom, thickness: 60, length: 500 }`.
- It's as near the window's center as its room allows, so it doesn't jump when a side bar opens. A spare pixel goes to its right or below it. If its room is shorter than its length, it takes all of the room.
- On the left or right, it moves up until it ends at the keyboard's top, or starts at the top of its room. It keeps its length. It doesn't move if it's above the keyboard already, or ignores the keyboard or the bottom edge.
- It takes its depth from a whole side of the room, so the space at its ends stays empty. If a corner would be its own and it stops short of it, that corner has no owner.

## When space is short
A piece `is_squeezed()` if its clear area doesn't hold its thickness. The content is *too small* if its clear area is empty, or is narrower or shorter than the minimum. A layout `is_cramped()` if the content is too small or a bar is squeezed.

To avoid that, a piece with `is_optional: true` may be hidden, and any piece may take another *form*. Its declaration is form 0, and its `fallbacks` are the later ones, in order of preference.

```stet
nav = Piece {
  name: "nav",
  edge: :left,
  thickness: 240,
  fallbacks: [
    Fallback { thickness: 72 },
    Fallback { edge: :bottom, thickness: 50, ignores: Ignored { kinds: [:keyboard] } },
  ],
}
```

A `Fallback` may change the `edge`, `thickness`, `mode` and `ignores`, and the `length`, as `:pixels(191)` or `:whole_edge`. Whatever it leaves out is as in the declaration, even a length on another edge, and not as in the fallback before it. Each `Placed` in the layout has the number of its `form`, and its `piece` is `nav.in_form(form)`, which is the piece as if it had been declared that way with no fallbacks.

A *way* gives each piece one of its forms, or hides it. Only optional pieces are hidden, and none while a lower optional piece is shown. Two ways are compared at the highest piece that they treat differently. There an earlier form is better, and any form is better than being hidden. `arrange` chooses by three rules:

1. You get the best way that isn't cramped.
2. If there's none, you get the best way that's *beyond help*. Its content is large enough, and each of its squeezed bars is *incurable*, which means that it's required and is a squeezed bar in every way with no optional pieces.
3. If there's none of those, every optional piece is hidden, and the rest take the forms that give the content the largest *share* of its minimum. That's its clear area's width times its height, each counted only up to the minimum, or up to 1 for a minimum of 0. A tie goes to the better way.

After that, highest first, each squeezed overlay takes the first of its later floating forms that wouldn't be squeezed, if it has one. That never moves a bar or hides anything. `hidden` names the lowest piece first.

## How a box is padded
A box clears each obstruction from that obstruction's own edge, however little that leaves. An obstruction *runs through* a box if that would leave nothing, as a notch does with a status bar that's no taller than it. The box then takes the roomiest place beside such obstructions, and still clears the others from their own edges. If there's no such place, it takes its largest free rectangle. Any padding that another side's has made needless is given back.

**On a folding screen,** declare the *hinge* as a notch that's at least as deep as the window. Frames run across a hinge and are never deeper for it, while contents stay beside it. It goes on without end past the two borders that it joins, so a long list stays beside it too. Only ignoring `:notch` ignores a hinge, and ignoring its edge doesn't.

Hinges divide a box into *parts*, one on each screen. Each part is padded as a box by itself, and the box takes the clear area that has the most pixels. A tie goes to the one that starts farthest left, and then to the upper one. The content first keeps to the parts that give it the largest share of its minimum. Pieces and nested boxes take no notice of the minimum.

## Limits
**Input**
- `arrange` fails with `DuplicateName` if two pieces share a name. Otherwise it fails with `TooManyForms` if all the pieces' numbers of forms multiply to more than 1,024, whatever the window. Being hidden isn't a form.
- A size that's out of range, or a rectangle or span that ends before it starts, panics where you make it. So does asking `in_form` for a form that the piece doesn't have.
- A radius isn't shrunk to fit, so `Radii(9999)` can leave no content at all. For a round window, pass half its width.
- The keyboard is docked, and as wide as the window. For a floating one, pass an `Obstruction` of your own to `Area(frame, obstructions, ignored)`. It's cleared from the edge that you declare, so give it the edge that leaves the most room.
- In `window.obstructions()`, a hinge's rectangle runs from -(2^31 - 1) to 2^31 - 1. Use `clipped_to(window.frame())` before you paint it.

**Placing**
- An overlay never covers a bar or owns a corner, whatever its priority and whatever it ignores. For a modal drawer over the whole window, arrange it in a layout of its own.
- A short overlay can be moved and cut by a higher one that's nowhere near it, as a snackbar is by a tool strip halfway up the side. Give the snackbar the higher priority, or a layout of its own.
- A bar that rides on the keyboard can land on a horizontal hinge, and be squeezed there. Count the hinge in the keyboard's height.
- A short piece moves for no obstruction but the keyboard, so one that's all under a hinge is squeezed. Give it a longer fallback.
- A camera on one screen makes a title deeper on both, so the content starts lower on both.

**Hiding**
- One priority settles stacking, corners, falling back and hiding, and its order is strict. A low piece is hidden before a higher one falls back or is hidden, even if hiding it doesn't help. To keep it, make it required.
- A bar of length 0 is squeezed in any window, unless its thickness is 0 too. So with no other form, an optional one is hidden along with every lower optional piece, and a required one makes the layout cramped. Leave an empty dock out of the list.
- A piece that gets less than its length isn't squeezed for that, and doesn't fall back, since one pixel of length is enough. If it matters, measure its clear area yourself.
- A squeeze counts as curable even if its cure leaves the content too small. So giving a divider under a hinge a fallback can hide every optional piece, for no gain. Leave that fallback out, or have the divider ignore notches.
- Only the clear area is judged, and within a part it's chosen without looking at the minimum or a piece's thickness. So a piece can be hidden, or the layout cramped, though some other free rectangle would have done.

**Padding**
- One pixel of overlap pads a box for a piece's whole depth. Move the box so that it's wholly beside the piece.
- A child gets no padding for what its ancestors didn't leave to it, even where it sticks out of them. So a menu can hang under the keyboard, and a child of the content can lie across a hinge. Use `layout.nest` for a box that escapes its parent.
- What's outside the window counts as free, apart from hinges. So a sheet that's half under the keyboard and half below the window gets a clear area that's off the screen. Nest a box that slides in at the frame where it comes to rest.

**Speed**
- `arrange` lays out one way after another until one isn't cramped, at about 5 µs each for ten pieces. So fallbacks cost next to nothing while everything fits, but a cramped layout tries every way. There are up to (the numbers of forms, multiplied together) × (1 + the number of optional pieces) of them. Looking for incurable bars can double that, and a squeezed overlay adds one for each form that it tries. Ten cramped pieces with two forms each take about 4 ms, or 80 ms with 10 lower optional pieces, and 2.5 s with 90. So give fallbacks to only a few pieces.
- A box that has to search for a free rectangle takes about 40 µs among ten scattered obstructions, 10 ms among a hundred, and seconds or more among a thousand.

## What's proved
These hold for every window and list of pieces, and for each piece in the form that it takes. The claims are on the functions and types that they're about, and those that span several calls are in guarantees.stet.

**Placing**
- `arrange` fails in just the two cases above, and a `DuplicateName` gives a name that's used twice. Nothing overflows.
- Frames and corners follow "Where pieces go", and the bars and the overlays are each listed highest first. `corner_owner` and `find` return none only if there's nothing to find.
- Bars stay in the window, and never overlap one another or the content. With the content they fill it, apart from the space at the ends of short bars. Overlays stay in the content's frame, and never overlap one another.
- A frame is never deeper for a hinge, or for what doesn't touch it.

**Hiding**
- `is_squeezed` and `is_cramped` mean just what "When space is short" says. The bars, the hidden pieces and the content's clear area are those of the way that its three rules choose.
- Each piece is either placed, as declared in the form whose number it has, or named as hidden. Hiding follows the order of priority.
- A piece is hidden, or one that's declared as a bar leaves that form, only if every way that keeps it is cramped, given the forms that higher pieces took. For a hidden piece, each of those ways leaves the content too small, or squeezes a bar that hiding or a fallback can cure. The exception is a piece that's hidden because a higher one is.
- If the content has no pixels, no optional piece is shown. If any part of its frame has the minimum in its own clear area, it isn't too small.
- A bar is squeezed only if its length is 0, the bars use up the window, an obstruction that it doesn't ignore reaches it from another edge, or it lies across a hinge that it doesn't ignore and its clear area is empty.

**Padding**
- `window.obstructions()` covers exactly the declared notches, the keyboard and an L in each rounded corner, which has every pixel that the arc cuts into. Hinges are recognized and ignored as described, and nothing else leaves the window.
- The content, each piece and each nested box clear all that they're given and don't ignore. Each leaves its children just what's described above, so nothing that was cleared is padded for again.
- A clear area is empty only if every pixel of the box is under something that it pads for. Otherwise, each padded side ends at something that overlaps the box, and couldn't be padded a pixel less. So a box is never padded for a piece that it's only beside.
- If clearing each obstruction from its own edge leaves any room, the clear area has all of it. A side is then padded only for what reaches the box from that edge, and by no more than it reaches.
- A clear area has at least as many pixels as any place that's beside what runs through the box and clears the rest from their own edges, unless the content's minimum chose another part. If there's no such place, and no hinge divides the box, it has as many as the largest free rectangle.
- Unless it's empty, a divided box's clear area is one that a part has by itself, and no other part's has more pixels. For the content, the share of the minimum comes first.

## What's only tested
These are compared with slow models, or tried on generated scenes.
- Which of its floating forms an overlay ends up in.
- Which clear area a box takes where the proofs leave a choice: when two places or two parts tie, when giving back padding makes another place the roomiest, and when only some of it can be given back.
- How large a share of its minimum the content counts as having, when it has only some.
- That a piece which a box doesn't overlap has no say in its clear area, and that what lies wholly on one screen has none on another.
- That the order of the obstructions never matters, and that declaring a hinge from the opposite edge never changes where you may draw. An empty clear area may be somewhere else.
- That a roomy window with small obstructions squeezes no overlay, and no bar that's reached from another edge, as by a rounded corner. That leaves out a piece that's all under a hinge or the keyboard, or has a length of 0.
