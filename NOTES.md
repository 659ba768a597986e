# Notes

## Open questions
- Should a content region of 0 pixels fail a comparison? Allowances count differing pixels, so a
  shape that's lost under a banner, or whose pushed twins stand in for it up to a strip, is reported
  but adds nothing to the count. For now the verdict goes by the count alone, as rule 5 says.
- Should pushed rows be content where they carry a shape into a later pane that overlaps theirs in
  part? A copy from outside can hide a loss there, and rule 13 keeps the first pane from seeing it.
  For now they may cross, as you chose.

## Rules that must always hold
A tolerance, strength, radius or shift is that of the pane in question, or the comparison's for the
rest. Rules 3, 7, 8 and 10 hold of the rest and of each pane.

1. Every differing pixel is either masked or counted in exactly one class, and is counted by exactly
   one pane or by the rest.
2. A region is called moved only if its contents match at the reported offset.
3. Raising the color tolerance never increases the count of pixels that exceed it.
4. A pixel is masked only if I asked to ignore it, and changes that are all in ignored areas pass.
5. A comparison passes exactly when the rest and every pane pass. A pane with its own allowance
   passes exactly when no class is over it. The others and the rest add up their counts, and each
   fails exactly when it has a pixel of a class that's then over the comparison's allowance.
6. Something that appears or vanishes isn't hidden by a move. The exception is faint ink, with a
   tolerance. It can pass as a move from something paler amid changes that are within the tolerance,
   or be counted with a block that did move. README.md's Limits says just when, and what can be
   hidden at a pane's edge. Nor do pushed rows hide it, even with panes, ignored areas or a still
   sidebar.
7. If moves and smoothing explain every difference with row alignment off, turning it on reports no
   strip, no content and no color change.
8. Every pixel that a region counts lies where that region is or where it was, and the regions'
   counts add up to their classes'.
9. If the only difference between two pictures is that one block moved cleanly, and it stays with
   the pixels around it in one pane or in the rest, no content, color change or strip is reported.
   README.md says what a clean move is.
10. No region's offset goes past the search radius and the row shift together, and a strength,
    radius or shift of 0 turns its search off.
11. The hidden color of a fully transparent pixel never changes anything in a report.
12. Two pixels whose alphas differ by more than the tolerance always differ.
13. Nothing that the pictures have outside a pane's rectangle changes that pane's counts or regions.
14. The rest and the panes without their own allowance never pass more of a class, together, than
    the comparison allows.
15. Joining moved regions changes no verdict, no pixel's class, and no count of a class.
16. The same pictures and options always give the same regions, in the same order.
17. Smoothing, color and content in pushed rows are judged alike, whether or not they land in rows
    that only one picture has.
18. A shape with strong, sharp edges that only one picture has is content, however the colors around
    it changed. README.md's Limits says how strong and sharp.

## Other rules that a user would notice
- The pictures are laid over each other at their top left corners.
- Pixels differ position by position, before rows are aligned. Alignment only decides their class.
- An ignored area stays where the caller put it, even if a strip has pushed the content under it.
- By default, only smoothing passes, and any amount of it does. It's judged a pixel at a time, so an
  l can turn into an I, and a thin border between dark and light can change its shade.
- A shape that appears or vanishes is a color change if its edges are within about twice the
  tolerance.
- A shape that was within one level of its background has appeared, if it now stands out.
- A faint shape that's lost while a page gets new colors may be color. With a tolerance, text that
  turns very pale may be content.
- With a tolerance, rule 6 comes before rule 9. Ink has only moved if the place that it came from
  lost as much, to within the tolerance and any noise nearby. A difference whose colors both pass
  for the background is only moved as part of a block that has other ink.
- With a tolerance, a faint speck around which nothing changed at all has only moved if it did so on
  the color that it's in, and not as part of a whole gradient.
- A clean move that a true strip explains too is pushed rows: next to a banner of just that height,
  or when whole rows moved by no more than the picture's height changed. The strip may count some of
  the block's pixels as content.
- A move has to match in ignored areas too.
- A block that both moved and changed isn't called moved, but its pieces are if they're further than
  the merge gap from the change.
- If a piece matches at several offsets, it gets the one that explains the most, and then the
  shortest.
- A clean move whose differences are all soft is smoothing.
- An ignored change within the merge gap of a block may keep its move from being found.
- A piece that touches other ink at both ends of its move is a change of shape, and not a move.
- When an area scrolls, or a block slides on a texture, only the middle is counted as moved. What
  left or came into view is judged as a change of its own.
- A true strip is content even if it's blank, as when the picture grew, or the rows went further
  than the search radius. But if the extra rows are all ignored, rule 7 comes first.
- Rows that moves and smoothing can explain where they are aren't reported as strips, even beside
  something that stays still, or if other rows have an unrelated change.
- A change isn't unrelated if the pushed rows explain some of its ink, unless only a clean move is
  evidence for the push. Nor is a banner: a change that has just the strip's rows, and more than
  half of its width.
- A slip above or below a true strip is a move too, and the strip keeps its own height. But blank
  strips that push whole rows cleanly are each reported, if nothing changed near them.
- If one banner as tall as the change in height explains all that moves and smoothing don't, it's
  the only strip.
- Moved regions of one pane that share an offset are joined, wherever the rectangle around them
  matches at that offset, in ignored areas and later panes too. If they can't all be, each in
  reading order joins the first that it can. No two that are left could be joined, though another
  grouping might have left fewer.
- Regions of one pane that have the same corner come in the order content, inserted, removed, color,
  moved, smoothing. A joined region goes by its own corner.
- Pushed rows are reported as several moved rectangles if something among them also changed. That
  change has the rows' offset, and is counted both where it is and where it was.
- A block that moves within pushed rows trades places with some background. That background is a
  moved region too if no other can count its pixels, as in rows that only one picture has. It keeps
  within the search radius like any move, so if there's none like it that near, it's content.
- Columns beside pushed rows are a still sidebar if nothing in them differs, though the push would
  have changed something. Where it goes on in rows that only one picture has, bare background is
  moved, and anything new is judged as pushed rows are.
- A region in pushed rows, or a strip, may have a `pixel_count` of 0, if it landed on pixels just
  like its own or another region counts them.
- In pushed rows, a block hasn't moved to or from a twin that stayed where it was, or one that made
  another move of its own, even in an ignored area. A lost or new shape that has no pixel to count,
  since a twin was pushed into its place, gets a second region, which counts the last of those twins
  whose pixels do differ.
- A real change is counted with the softened pixels around it, unless they outnumber it by more than
  seven to one.
- A pane's allowance is one setting. A class that it doesn't name gets the usual default, and not
  what the comparison allows.
- A pane's edge is drawn around the part of its rectangle that's in the marked-up picture, even
  where a later pane covers it. A region's frame may reach outside its pane.
- A pane, like an ignored area, stays where the caller put it, even if a strip has pushed the
  content under it.
- Rule 6 comes before treating a later pane as an ignored area. If a move reaches into one, which
  explains the same end by another move of its own, the first is content. It stays a move if that
  pane has a real change at either of its ends, or one of just the size of the pane's own move,
  but not if either move is in pushed rows.
- For that, the later pane's rows are tried both in place and aligned, whatever its
  `max_row_shift` is. Otherwise turning alignment on could make a move content, against rule 7.
- Pushed rows that carry a shape into a later pane, or out of it, give way in the same manner if
  that leaves a twin in the pane unexplained.
- If a later pane covers part of an earlier one and also reaches outside it, a block that crosses
  into or out of their overlap is content in the earlier one. That goes by the panes' rectangles,
  even where the pictures have no pixels, because of rule 13. It doesn't apply to the rest or to
  pushed rows, but does to a block that makes a move of its own within them.
- A block crosses if any part of it is in the overlap at just one end of its move, so one that
  slides along the edge doesn't. Nor does one that changes nothing in the overlap, because of rule
  9.
