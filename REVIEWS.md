# Reviews

## 2027-01-08, at f4de2be
**No bug found.** Rectangles are (left, top, right, bottom).

### What I tried
- 120,000 random scenes against a separate model in Python: a third on real devices' sizes, a third on tiny windows with many ties, and a third with sizes up to 2^31 - 1. They had hinges, unequal corners, lengths, fallbacks and nested boxes. Every frame, `clear`, form, hidden name, squeeze and corner agreed, and nothing panicked. I wrote the model after reading the code, so it would share a mistake in the rules.
- 60,000 scenes without lengths, before and after the ticket for lengths. The answers are the same.
- The README's example in a new project by `stet add`, the demo, odd names, and the highest and lowest priorities.
- Time. 1,000 short optional bars, cramped and on a hinge, take 0.3 s. 1,024 combinations with 90 optional pieces take 0.8 s, or 3.7 s with a hinge, a camera and rounded corners. The code from before lengths takes about as long.

### For the owner to decide
Each of these follows the rules as they're written, but could hurt a user. The worst is first. "The folding window" is 1000 by 600, with a top notch 600 deep over 490..510.

1. **A piece is hidden while the other half of a folding screen has room.** Give the folding window a camera (top, 28 deep over 740..780), a minimum width of 480 and an optional rail (left, 20). The rail is hidden, or if it's required, the layout is cramped. The content takes the left half, 470 by 600, for its larger area, though the right half is 490 by 572 and meets the minimum. A *thicker* rail of 23 is shown, and fits. Rule 6 says that nothing is hidden while there's room. Should the content prefer a place that meets its minimum?
2. **A short rail is lost under the keyboard, and takes lower pieces with it.** An 844 by 390 window has a keyboard of 250, a rail (left, 72, length 100) and a lower banner (top, 30), both optional. Both are hidden, though 140 rows are free above the keyboard. With a length of 112, the rail's `clear` is (0, 139, 72, 140), one pixel tall, and it isn't squeezed. Should a side piece move up to clear the keyboard?
3. **A piece that loses length says nothing, and never falls back for it.** In 1200 by 800, beside a side bar (left, 900), a dock (bottom, 60, length 500) gets (900, 740, 1200, 800). It's 300 long, isn't squeezed, and doesn't try its fallback on the right edge. This is NOTES.md's open question. Should that count as a squeeze?
4. **A short overlay is moved and cut by one that's nowhere near it.** In 390 by 844, a snackbar (bottom, 48, length 358) has the frame (16, 796, 374, 844). Show a higher overlay (right, 56, length 200), which ends at row 522, and the snackbar jumps to (0, 796, 334, 844). The ticket asks both that it stays centered and that the room at the other's ends stays empty, and the second wins.
5. **Giving a bar a fallback can hide everything optional, for no gain.** The folding window has a minimum width of 200, "list" (left, 490), "divider" (left, 20) and an optional overlay (top, 20), which is shown. Give the divider a fallback (right, 400), and the overlay is hidden. The fallback isn't taken, the divider is still squeezed, and the content is the same. The squeeze counts as curable, though its cure leaves the content too small.
6. **An optional bar of length 0 hides all lower optional pieces, in any window.** In 1200 by 800, an empty dock (bottom, 60, length 0) is hidden, and so is a lower banner (top, 30). A required one makes the layout cramped, and takes 60 rows from the content.
7. **One pixel of overlap can cost a box nearly all its room.** In 1200 by 800 with a snackbar (bottom, 48, length 400), a child at (799, 751, 1200, 800) gets the `clear` (799, 751, 1200, 752). All but its first column is free. The ticket's case 2 asks for padding from that side.
8. **Two gaps that the owner has already accepted are still there.** In 390 by 844 with a keyboard of 300, a menu at (0, 440, 390, 700) that's nested in a field above the keyboard isn't padded for it. A sheet at (0, 600, 390, 900) gets the `clear` (0, 844, 390, 900), which is off the screen.

## 2027-01-08, a second review, at 67abc85
**One bug found.** "The folding window" is as above.

### Bug: a camera on one half of a folding screen counts against the other half
**Input.** The folding window has `corner_radii: Radii(30)`, a camera on its right half (top, 40 deep over 740..780) and the optional bar "tabs" (bottom, 50). The minimum is a height of 520.

**Right answer.** Nothing is hidden, and the content's `clear` is (9, 9, 490, 541), which is 532 tall. That's the answer without the camera, or with one that's 29 deep. NOTES.md says that "a camera on one half of a folding screen doesn't count against the other", and rule 6 says that nothing is hidden while there's room.

**What it did.** "tabs" is hidden. If it's required, the layout is cramped, and the content's `clear` is (0, 30, 490, 541). That's in the left half, which has no camera, but it's only 511 tall, and has fewer pixels.

It can also choose the wrong half. With the hinge over 485..505 and no minimum, the content gets (505, 40, 1000, 541), under the camera, which is 247,995 pixels. The left half by itself gives (9, 9, 485, 541), which is 253,232.

This isn't the first review's case 1, since the place that's missed is also the larger one. NOTES.md's line on giving back padding fixes an order as well as making this promise, and here the two disagree. Of about 100,000 random scenes with a hinge, 1,033 gave the content less room than one half has by itself, and 28 lost over a quarter of it. All but two had rounded corners.

### What I tried
The first review's model followed the code, so I compared answers with one another and with the written promises, from a separate project.
- 200,000 random scenes on real devices' sizes. I mirrored each, repeated and reversed its notches, declared its hinge from the opposite edge, redeclared its pieces in the forms that they took, removed its overlays, and asked for exactly the room that it got. I also tried each squeezed overlay's later forms, nested boxes six deep, and compared the content with each half by itself. Only that last check failed.
- 48 layouts in a JavaScript build, with sizes up to 2^31 - 1. They match the native build's.
- A round watch, a floating keyboard, and a folding screen that's held like a laptop.
- Time. Arranging 1,000 short pieces that fit, or ten among 1,000 notches, takes about 1 ms. Nesting 100,000 rows takes 31 ms.

### For the owner to decide
These follow the rules as they're written, and aren't in the list above. The worst is first.

1. **A keyboard on the lower screen of a folding device loses the reply bar.** A 600 by 1000 window has a hinge (left, 600 deep over 490..510), a keyboard of 490, "reply" (bottom, 48) and a lower "banner" (top, 30). If they're optional, both are hidden, though the upper screen is empty. A required "reply" gets 28 rows, and the layout is cramped. Should a bar that rides on the keyboard also step over a hinge that it lands on?
2. **A box that's one pixel too tall for a folding screen is drawn off it.** In the folding window, `layout.nest` gives (0, 100, 1000, 600) the `clear` (0, 100, 490, 600), but gives (0, 100, 1000, 601) the `clear` (0, 600, 1000, 601). Any long list would meet this. It's the accepted rule that what's outside the window is free, but with the same hinge declared from the bottom, the box gets (0, 100, 490, 601).
3. **Scrolling under the title also ignores the hinge.** In the folding window with a title (top, 40), `layout.nest(window.frame(), Ignored { edges: [:top] })` has no padding, so its contents lie under the hinge. With the hinge declared from the bottom, it gets (0, 0, 490, 600). Should ignoring an edge leave hinges out?
4. **A floating keyboard is cleared as if it were docked.** Pass `Area(…)` a bottom keyboard at (600, 20, 920, 280), as NOTES.md suggests, and a 1000 by 600 box gets the `clear` (0, 0, 1000, 20). The caller has to work out which edge to declare it from.
5. **A radius that's too large can leave no content.** 400 by 400 with `Radii(9999)`, as CSS writes a circle, has an empty `clear` and is cramped. `Radii(200)` works. Should radii shrink to fit the window?
6. **A piece can ignore `:bar`, to no effect.** README.md lists that kind under what a piece "may lie under". A left overlay that ignores it still starts below a top bar, as NOTES.md says. Only a nested box can use it.
