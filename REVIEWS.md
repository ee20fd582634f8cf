# Reviews

## 2027-01-08, at f4de2be
**No bug found.** Rectangles are (left, top, right, bottom).

### What I tried
- 120,000 random scenes against a separate model in Python: a third on real devices' sizes, a third on tiny windows with many ties, and a third with sizes up to 2^31 - 1. They had hinges, unequal corners, lengths, fallbacks and nested boxes. Every frame, `clear`, form, hidden name, squeeze and corner agreed, and nothing panicked. I wrote the model after reading the code, so it would share a mistake in the rules.
- 60,000 scenes without lengths, before and after the ticket for lengths. The answers are the same.
- The README's example in a new project by `stet add`, the demo, odd names, and the highest and lowest priorities.
- Time. 1,000 short optional bars, cramped and on a hinge, take 0.3 s. 1,024 combinations with 90 optional pieces take 0.8 s, or 3.7 s with a hinge, a camera and rounded corners. The code from before lengths takes about as long.

### For the owner to decide
Each of these follows the rules as they're written, but could hurt a user. The worst is first. "The folding window" is 1000 by 600, with a top notch 600 deep over 490..510.

1. **A piece is hidden while the other half of a folding screen has room.** Give the folding window a camera (top, 28 deep over 740..780), a minimum width of 480 and an optional rail (left, 20). The rail is hidden, or if it's required, the layout is cramped. The content takes the left half, 470 by 600, for its larger area, though the right half is 490 by 572 and meets the minimum. A *thicker* rail of 23 is shown, and fits. Rule 6 says that nothing is hidden while there's room. Should the content prefer a place that meets its minimum?
2. **A short rail is lost under the keyboard, and takes lower pieces with it.** An 844 by 390 window has a keyboard of 250, a rail (left, 72, length 100) and a lower banner (top, 30), both optional. Both are hidden, though 140 rows are free above the keyboard. With a length of 112, the rail's `clear` is (0, 139, 72, 140), one pixel tall, and it isn't squeezed. Should a side piece move up to clear the keyboard?
3. **A piece that loses length says nothing, and never falls back for it.** In 1200 by 800, beside a side bar (left, 900), a dock (bottom, 60, length 500) gets (900, 740, 1200, 800). It's 300 long, isn't squeezed, and doesn't try its fallback on the right edge. This is NOTES.md's open question. Should that count as a squeeze?
4. **A short overlay is moved and cut by one that's nowhere near it.** In 390 by 844, a snackbar (bottom, 48, length 358) has the frame (16, 796, 374, 844). Show a higher overlay (right, 56, length 200), which ends at row 522, and the snackbar jumps to (0, 796, 334, 844). The ticket asks both that it stays centered and that the room at the other's ends stays empty, and the second wins.
5. **Giving a bar a fallback can hide everything optional, for no gain.** The folding window has a minimum width of 200, "list" (left, 490), "divider" (left, 20) and an optional overlay (top, 20), which is shown. Give the divider a fallback (right, 400), and the overlay is hidden. The fallback isn't taken, the divider is still squeezed, and the content is the same. The squeeze counts as curable, though its cure leaves the content too small.
6. **An optional bar of length 0 hides all lower optional pieces, in any window.** In 1200 by 800, an empty dock (bottom, 60, length 0) is hidden, and so is a lower banner (top, 30). A required one makes the layout cramped, and takes 60 rows from the content.
7. **One pixel of overlap can cost a box nearly all its room.** In 1200 by 800 with a snackbar (bottom, 48, length 400), a child at (799, 751, 1200, 800) gets the `clear` (799, 751, 1200, 752). All but its first column is free. The ticket's case 2 asks for padding from that side.
8. **Two gaps that the owner has already accepted are still there.** In 390 by 844 with a keyboard of 300, a menu at (0, 440, 390, 700) that's nested in a field above the keyboard isn't padded for it. A sheet at (0, 600, 390, 900) gets the `clear` (0, 844, 390, 900), which is off the screen.
