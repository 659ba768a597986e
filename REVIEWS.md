# Reviews

## 2027-01-08, after moved regions were joined (2f8b68f)
I called the library from programs that aren't committed, and tried:
- About 150,000 random pages with strips, sidebars, panes and ignored areas, each way round. None
  panicked.
- About 650,000 clean moves of repeating patterns, with several tolerances and merge gaps. None was
  called content or color.
- 150,000 scenes of like boxes under one to three panes, with no strips. None hid a lost box.
- A dashboard in a real font, with its column moved seven ways. Each gave one joined region.
- Every swap between 41 characters at 10 to 20 pixels, and the gaps that are listed below.
- Times for dot grids, scatter plots, gradients and new line heights. The slowest took 18 s, for a
  1280x20000 page with 770 lines that each moved, beside a sidebar.

Below, `(x, y, width, height)` is a rectangle. Pictures are white, boxes are black, banners are
(30, 60, 220), and options are the defaults unless a case says otherwise.

### Bug 1: a block that vanishes beside a pane passes as a move, if rows were pushed
This breaks rule 6 in NOTES.md, and README.md's "it doesn't call a block moved if the later pane
explains the same place by another move". It isn't the gap in Limits, since no real change in the
pane touches the move or has the block's size. Both cases also pass with the pictures swapped.

**a. Only the pane's rows are pushed.** Both pictures are 100x200.
- The first has the boxes (38, 70, 10, 10), (52, 30, 10, 10) and (55, 120, 40, 4).
- The second has the banner (50, 0, 50, 40), and the boxes (52, 70, 10, 10) and (55, 160, 40, 4).
- The comparison allows any amount of moved, and no content. Its one pane, (50, 0, 50, 200), allows
  any amount of moved and of content.

The banner pushed the pane's two boxes down by 40, and the box at (38, 70) is gone. So the rest
should fail with `content: 10x10 at (38, 70), 100 pixels`. It does if the pane's square box is left
out of both pictures.

The comparison **passes**. The rest has only `moved: 10x10 at (52, 70), offset (14, 0), 100 pixels`,
while the pane explains that same box by `moved: 50x160 at (50, 40), offset (0, 40)`.

**b. The whole page is pushed.** The pictures are 100x100 and 100x115.
- The first has the boxes (38, 40, 10, 10), (74, 40, 10, 10), (0, 10, 100, 4) and (0, 80, 100, 4).
- The second has the banner (0, 0, 100, 15), and the boxes (52, 55, 10, 10), (0, 25, 100, 4) and
  (0, 95, 100, 4).
- The comparison allows any amount of moved, and 1,500 of content, which is just the banner. Its one
  pane, (50, 0, 50, 1000), sets nothing.

Two square boxes became one, so it should fail with a content region for the lost one. Without the
pane it does, with 1,600 content pixels.

It **passes**, with 1,500. No region mentions the box at (38, 40), and its pixels are counted as
moved with the pushed rows. With a banner and a push of 40, and 4,000 allowed, it passes too. Then
the rest and the pane each report a move to (52, 80), by (14, 40) and by (-22, 40).

### Bug 2: content is reported inside an ignored area, where nothing differs
Both pictures are 100x200, and the sidebar (0, 0, 30, 200) is ignored.
- The first has the boxes (5, 60, 10, 4), (40, 10, 50, 4), (40, 30, 30, 4) and (40, 100, 40, 4).
- The second has the banner (30, 0, 70, 40), and the boxes (5, 60, 10, 4), (40, 50, 50, 4),
  (40, 70, 30, 4), (40, 140, 40, 4) and (5, 180, 10, 4).

The sidebar's only change is the box at (5, 180), which is masked. So there should be only strips
and pushed rows, as there are without that box.

It also reports `content: 10x4 at (5, 60), offset (0, 40), 0 pixels`, and the same at (5, 100), and
draws a red frame in the ignored sidebar. The first is a box that didn't change, and the second is
blank in both pictures. If the sidebar is a pane instead, the rest reports those two. The counts and
the verdict are right.

### Gaps for the owner to decide
I saw each of these. They may be deliberate, but could hurt a user.
1. **Real changes pass as smoothing by default,** as Limits says. In DejaVu Sans, 5 to S passes at
   11 pixels, and l to I at 10, 11, 13, 14 and 20. So does a gray ring that appears round a black
   60x20 button, and that button's left border turning from gray to red.
2. **A lost block passes as a move into a pane** that has an unrelated change of its size, as Limits
   says. With the pane (50, 0, 50, 100), let 10x10 boxes at (38, 10) and (74, 10) become one at
   (52, 10), and add a red one at (80, 80). The rest has no content.
3. **A color change hides a faint new shape,** as Limits says. A blue 60x40 box that turns
   (200, 0, 0), and gains a 20x20 square of (215, 0, 0), is all color.
4. **An ignored change can fail a move,** as NOTES.md says. My column moved 10 pixels, and an
   ignored clock in one of its cards ticked. The card's sides became 2,519 pixels of content.
5. **One still pixel splits a joined region.** That's the open question in NOTES.md. The ticket's
   three boxes give two regions if both pictures have a dot at (45, 25).
6. **A still sidebar keeps pushed rows from being found, even if it's ignored or a pane.** No page
   says so. A new table row beside one gave 51 regions and 25,262 content pixels. With the sidebar
   blank, or a pane on the table's column instead, it gave 3 and 2,610.
7. **No moved region gets a frame if its pane has a strip,** though README.md says that a joined one
   "has one frame". The ticket's three boxes have none if the second picture is one row taller.
