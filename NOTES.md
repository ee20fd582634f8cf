# Notes

## Rules that must always hold
They hold for each piece in the form that it takes. README.md explains the terms.

1. Bars never overlap one another or the content, and never leave the window.
2. What I draw inside a box's padding is never under an obstruction, unless I chose to ignore it, and only ignoring notches ignores a hinge. For a child, that's promised only where it's also inside its ancestors' padding. A box that's nested in the layout itself has the whole promise.
3. An obstruction that a parent has cleared is never padded for again by its child.
4. Each piece is either placed or named as hidden. Optional pieces are hidden lowest priority first, and a required piece is never hidden.
5. If any way fits, my layout isn't cramped, and if none does, I'm told. A piece is hidden, or leaves the form of a bar that it was declared in, only if every way that keeps it is cramped, given the forms that higher pieces took. To hide it, each of those ways must also leave the content too small, or squeeze a bar that hiding or a fallback can cure. The exception is a piece that's hidden because a higher one is.
6. If my content has no pixels, the layout is called cramped, and no optional piece is still shown.
7. A piece's frame is never deeper for a hinge, or for an obstruction that doesn't touch it.
8. A box that's beside a short piece, and doesn't overlap it, is never padded for it.
9. Declaring a hinge from the opposite edge never changes where I may draw.
10. What lies wholly on one screen never changes the clear area that a box would have on another. That has two limits:
    - It's about a box with a given frame. Frames run across a hinge, so a camera on the right screen makes a title deeper on the left one too, and the content there starts lower.
    - A child isn't divided by a hinge that an ancestor has cleared, since rule 3 comes first. So one that sticks out across that hinge is padded as a single box, even for an overlay that's on just one screen.
11. If any screen would give my content its minimum, the content isn't too small.

## Other rules
- A piece that's declared as an overlay becomes a bar only to help a cramped layout, as by pushing another bar off a hinge.
- A piece of thickness 0 is as deep as what obstructs its stretch of the edge, apart from a hinge, so it can be a backdrop for the notch.
- A short piece's stretch is the one where it ends up. So a rail that moves up beside a notch is deeper for that notch.
- A piece of length 0 takes its thickness from the room, and nothing makes it deeper. Such a bar owns no corner, and keeps lower bars from the two on its edge, unless its thickness is 0 too.
- Needless padding is given back at the left, the right, the top and then the bottom. The places within a part are compared after that, and a tie goes to the one that starts farthest left, and then to the upper one.
- A rounded corner counts as an L, with an arm on each edge that's as long as the radius and about 0.29 of it thick. Ignoring an edge ignores just that edge's arm.
- A hinge goes on without end even in a window that has no depth.
