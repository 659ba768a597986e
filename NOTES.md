# Notes
README.md explains the words that are used here, such as strip, ink and twin.

## Rules that must always hold
A tolerance, strength, radius or shift is that of the pane in question, or the comparison's for the
rest. Rules 3, 7, 8 and 10 hold of the rest and of each pane.

1. Every differing pixel is either masked or counted in exactly one class, and is counted by exactly
   one pane or by the rest.
2. A region is called moved only if its contents match at the reported offset.
3. Raising the color tolerance never increases the count of pixels that exceed it.
4. A pixel is masked only if I asked to ignore it, and changes that are all in ignored areas pass.
5. A comparison passes exactly when the rest and every pane pass. A pane with its own allowance
   passes exactly when no class is over it. The others and the rest add up their counts, and each
   fails exactly when it has a pixel of a class that's then over the comparison's allowance. So
   together they never pass more than it allows. A verdict follows the counts alone, even if a
   content region has 0 pixels.
6. Something that appears or vanishes isn't hidden by a move. Nor do pushed rows hide it, even with
   panes, ignored areas or a still sidebar. README.md's Limits gives the exceptions: faint ink with
   a tolerance, what can be hidden at a pane's edge, a shape that adds nothing to the count of
   content, and pushed rows that cross into a pane that overlaps theirs in part.
7. If moves and smoothing explain every difference with row alignment off, turning it on reports no
   strip, no content and no color change.
8. Every pixel that a region counts lies where that region is or where it was, and the regions'
   counts add up to their classes'.
9. If the only difference between two pictures is that one block moved cleanly, and it stays with
   the pixels around it in one pane or in the rest, no content, color change or strip is reported.
   README.md says what a clean move is.
10. No region's offset goes past the search radius and the row shift together, and a strength,
    radius or shift of 0 turns its search off.
11. The hidden color of a fully transparent pixel never changes anything in a report.
12. Two pixels whose alphas differ by more than the tolerance always differ.
13. Nothing that the pictures have outside a pane's rectangle changes that pane's counts or regions.
14. Joining moved regions changes no verdict, no pixel's class, and no count of a class.
15. The same pictures and options always give the same regions, in the same order.
16. Smoothing, color and content in pushed rows are judged alike, whether or not they land in rows
    that only one picture has.
17. A shape with strong, sharp edges that only one picture has is content, however the colors around
    it changed. README.md's Limits says how strong and sharp.

## Other rules that a user would notice
### Pixels and regions
- The pictures are laid over each other at their top left corners. Pixels differ position by
  position, and aligning rows only decides their class.
- An ignored area or a pane stays where the caller put it, even if a strip has pushed the content
  under it.
- A shape that appears or vanishes is a color change if its edges are within about twice the
  tolerance. One that was within one level of its background has appeared, if it now stands out.
- A real change is counted with the softened pixels around it, unless they outnumber it by more than
  seven to one.
- Regions of one pane that have the same corner come in the order content, inserted, removed, color,
  moved, smoothing. A joined region goes by its own corner.

### Moves
- With a tolerance, rule 6 comes before rule 9. Ink has only moved if the place that it came from
  lost as much, to within the tolerance and any noise nearby. A difference whose colors both pass
  for the background is only moved as part of a block that has other ink. A faint speck around which
  nothing changed at all has only moved if it did so on the color that it's in, and not as part of a
  whole gradient.
- A move has to match in ignored areas and later panes too, and so does a joined region. An ignored
  change within the merge gap of a block may keep its move from being found.
- A block that both moved and changed isn't called moved, but its pieces are if they're further than
  the merge gap from the change.
- If a piece matches at several offsets, it gets the one that explains the most, and then the
  shortest.
- If pieces can't all be joined, each joins the first region that it can.
- A clean move whose differences are all soft is smoothing.
- A piece that touches other ink at both ends of its move is a change of shape, and not a move.
- When an area scrolls, or a block slides on a texture, only the middle is counted as moved. What
  left or came into view is judged as a change of its own.

### Strips and pushed rows
- A true strip is content even if it's blank, as when the picture grew, or the rows went further
  than the search radius. But if the extra rows are all ignored, rule 7 comes first.
- Rows that moves and smoothing can explain where they are aren't reported as strips, even beside
  something that stays still, or if other rows have an unrelated change. A change isn't unrelated if
  the pushed rows explain some of its ink, unless only a clean move is evidence for the push. Nor is
  a banner: a change that has just the strip's rows, and more than half of its width.
- A slip above or below a true strip is a move too, and the strip keeps its own height. But blank
  strips that push whole rows cleanly are each reported, if nothing changed near them.
- If one banner as tall as the change in height explains all that moves and smoothing don't, it's
  the only strip.
- A change in the picture's height only makes a clean move pushed rows if whole rows moved. A strip
  that explains a clean move may count some of the block's pixels as content.
- Pushed rows are reported as several moved rectangles if something among them also changed. That
  change has the rows' offset, and is counted both where it is and where it was. It may have a
  `pixel_count` of 0, as may any region in pushed rows or a strip, if it landed on pixels just like
  its own or another region counts them.
- A block that moves within pushed rows trades places with some background. That background is a
  moved region too if no other can count its pixels, as in rows that only one picture has. It keeps
  within the search radius like any move, so if there's none like it that near, it's content.
- Columns beside pushed rows are a still sidebar if nothing in them differs, though the push would
  have changed something. Where it goes on in rows that only one picture has, bare background is
  moved, and anything new is judged as pushed rows are.
- In pushed rows, a block hasn't moved to or from a twin that stayed where it was, or one that made
  another move of its own, even in an ignored area. A lost or new shape that has no pixel to count,
  since a twin was pushed into its place, gets a second region, which counts the last of those twins
  whose pixels do differ.

### Panes
- A pane's allowance is one setting. A class that it doesn't name gets the usual default, and not
  what the comparison allows.
- A pane's edge is drawn around the part of its rectangle that's in the marked-up picture, even
  where a later pane covers it. A region's frame may reach outside its pane.
- A move that a later pane explains in another way is content, since rule 6 comes before treating
  that pane as an ignored area. It stays a move if that pane has a real change at either of its
  ends, or one of just the size of the pane's own move, but not if either move is in pushed rows.
  Pushed rows that carry a shape into a later pane, or out of it, give way in the same manner if
  that leaves a twin in the pane unexplained.
- Where panes overlap in part, a block crosses if any part of it is in the overlap at just one end
  of its move, even a move of its own within pushed rows. So one that slides along the edge doesn't.
  Nor does one that changes nothing in the overlap, because of rule 9. The overlap goes by the
  panes' rectangles, even where the pictures have no pixels, because of rule 13.
