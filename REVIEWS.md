# Reviews

## 2027-01-08, after moved regions were joined (2f8b68f)
I called the library from programs that aren't committed, and tried:
- About 150,000 random pages with strips, sidebars, panes and ignored areas, each way round. None
  panicked.
- About 650,000 clean moves of repeating patterns, with several tolerances and merge gaps. None was
  called content or color.
- 150,000 scenes of like boxes under one to three panes, with no strips. None hid a lost box.
- A dashboard in a real font, with its column moved seven ways. Each gave one joined region.
- Every swap between 41 characters at 10 to 20 pixels, and the gaps that are listed below.
- Times for dot grids, scatter plots, gradients and new line heights. The slowest took 18 s, for a
  1280x20000 page with 770 lines that each moved, beside a sidebar.

Below, `(x, y, width, height)` is a rectangle. Pictures are white, boxes are black, banners are
(30, 60, 220), and options are the defaults unless a case says otherwise.

### Bug 1: a block that vanishes beside a pane passes as a move, if rows were pushed
This breaks rule 6 in NOTES.md, and README.md's "it doesn't call a block moved if the later pane
explains the same place by another move". It isn't the gap in Limits, since no real change in the
pane touches the move or has the block's size. Both cases also pass with the pictures swapped.

**a. Only the pane's rows are pushed.** Both pictures are 100x200.
- The first has the boxes (38, 70, 10, 10), (52, 30, 10, 10) and (55, 120, 40, 4).
- The second has the banner (50, 0, 50, 40), and the boxes (52, 70, 10, 10) and (55, 160, 40, 4).
- The comparison allows any amount of moved, and no content. Its one pane, (50, 0, 50, 200), allows
  any amount of moved and of content.

The banner pushed the pane's two boxes down by 40, and the box at (38, 70) is gone. So the rest
should fail with `content: 10x10 at (38, 70), 100 pixels`. It does if the pane's square box is left
out of both pictures.

The comparison **passes**. The rest has only `moved: 10x10 at (52, 70), offset (14, 0), 100 pixels`,
while the pane explains that same box by `moved: 50x160 at (50, 40), offset (0, 40)`.

**b. The whole page is pushed.** The pictures are 100x100 and 100x115.
- The first has the boxes (38, 40, 10, 10), (74, 40, 10, 10), (0, 10, 100, 4) and (0, 80, 100, 4).
- The second has the banner (0, 0, 100, 15), and the boxes (52, 55, 10, 10), (0, 25, 100, 4) and
  (0, 95, 100, 4).
- The comparison allows any amount of moved, and 1,500 of content, which is just the banner. Its one
  pane, (50, 0, 50, 1000), sets nothing.

Two square boxes became one, so it should fail with a content region for the lost one. Without the
pane it does, with 1,600 content pixels.

It **passes**, with 1,500. No region mentions the box at (38, 40), and its pixels are counted as
moved with the pushed rows. With a banner and a push of 40, and 4,000 allowed, it passes too. Then
the rest and the pane each report a move to (52, 80), by (14, 40) and by (-22, 40).

### Bug 2: content is reported inside an ignored area, where nothing differs
Both pictures are 100x200, and the sidebar (0, 0, 30, 200) is ignored.
- The first has the boxes (5, 60, 10, 4), (40, 10, 50, 4), (40, 30, 30, 4) and (40, 100, 40, 4).
- The second has the banner (30, 0, 70, 40), and the boxes (5, 60, 10, 4), (40, 50, 50, 4),
  (40, 70, 30, 4), (40, 140, 40, 4) and (5, 180, 10, 4).

The sidebar's only change is the box at (5, 180), which is masked. So there should be only strips
and pushed rows, as there are without that box.

It also reports `content: 10x4 at (5, 60), offset (0, 40), 0 pixels`, and the same at (5, 100), and
draws a red frame in the ignored sidebar. The first is a box that didn't change, and the second is
blank in both pictures. If the sidebar is a pane instead, the rest reports those two. The counts and
the verdict are right.

### Gaps for the owner to decide
I saw each of these. They may be deliberate, but could hurt a user.
1. **Real changes pass as smoothing by default,** as Limits says. In DejaVu Sans, 5 to S passes at
   11 pixels, and l to I at 10, 11, 13, 14 and 20. So does a gray ring that appears round a black
   60x20 button, and that button's left border turning from gray to red.
2. **A lost block passes as a move into a pane** that has an unrelated change of its size, as Limits
   says. With the pane (50, 0, 50, 100), let 10x10 boxes at (38, 10) and (74, 10) become one at
   (52, 10), and add a red one at (80, 80). The rest has no content.
3. **A color change hides a faint new shape,** as Limits says. A blue 60x40 box that turns
   (200, 0, 0), and gains a 20x20 square of (215, 0, 0), is all color.
4. **An ignored change can fail a move,** as NOTES.md says. My column moved 10 pixels, and an
   ignored clock in one of its cards ticked. The card's sides became 2,519 pixels of content.
5. **One still pixel splits a joined region.** That's the open question in NOTES.md. The ticket's
   three boxes give two regions if both pictures have a dot at (45, 25).
6. **A still sidebar keeps pushed rows from being found, even if it's ignored or a pane.** No page
   says so. A new table row beside one gave 51 regions and 25,262 content pixels. With the sidebar
   blank, or a pane on the table's column instead, it gave 3 and 2,610.
7. **No moved region gets a frame if its pane has a strip,** though README.md says that a joined one
   "has one frame". The ticket's three boxes have none if the second picture is one row taller.

## 2027-01-08, a second look at the same code (2177758)
I looked where the review above didn't, again from programs that aren't committed:
- About 600,000 small, odd pairs with unequal widths, transparency, panes, ignored areas and each
  option at its ends. None panicked, and in none did strips and moves come with no content.
- 3,000 pages of real text, tables and cards that gained one section. Each gave just one strip, and
  moves. Another 1,500 gained up to three (gap 8).
- Pushed rows beside things that stay still, with no panes (bugs 3 and 6).
- Shapes that come and go on gradients, grain and a photo, with and without new colors (bug 4).
- Times for noise and specks with a tolerance (bug 5), and for new line heights and font sizes.
- `stet add` into a new project, where both of README.md's examples print what it shows.

The cases are written as above, and the numbers carry on from there.

### Bug 3: a block that vanishes from pushed rows passes, if it has a twin in a still sidebar
This breaks rule 6 in NOTES.md. Unlike bug 1 it needs no pane, so README.md doesn't warn of it.
The pictures are 100x160 and 100x200.
- The first has the lines (30, 10, 50, 4), (30, 30, 60, 4), (30, 140, 30, 4) and (30, 150, 60, 4),
  and the boxes (5, 100, 8, 8) and (30, 60, 8, 8).
- The second has the banner (25, 0, 75, 40), the four lines 40 lower, and the box (5, 100, 8, 8).
- The comparison allows any amount of moved, and 3,000 of content, which is just the banner.

The sidebar's box stayed where it was, and the other is gone. So it should fail with
`content: 8x8 at (30, 100), offset (0, 40), 64 pixels`. It does if the sidebar's box is left out of
both pictures.

It **passes**, with only the strip and two regions of pushed rows. The lost box's pixels are marked
as moved. It also passes if (0, 0, 25, 200) is ignored. With the pictures swapped it passes too, and
calls the new box `moved: 8x8 at (30, 60), offset (25, -40)`, from a box that never left.

### Bug 4: a shape that appears or vanishes on a gradient is color, if the gradient changes too
Both pictures are 100x100, with a tile at (20, 20, 60, 60). Let x and y run from its corner.
- In the first, the tile's color is (x + y, 60, 200), with a white box (35, 35, 30, 30) on top.
- In the second, it's (x + y, 62, 200), and there's no box.
- The comparison allows any amount of color, and no content.

A quarter of the tile vanished, so it should fail with content. It does if the green stays at 60.
Limits doesn't cover this, since the box isn't faint or a changed digit. It has the region's
strongest edges.

It **passes**, with only `color: 60x60 at (20, 20), 3,600 pixels`. So it does with the pictures
swapped, or a green of 160. A bold "Sale" also vanished unreported from recolored tiles of 48, 64
and 96 pixels, with diagonal gradients. On the larger, gentler ones that I tried, it was content.

### Bug 5: specks on a gradient take minutes with a tolerance
Both pictures are 1920x1080, and row y is the gray `60 + y * 160 / 1080`. In the second, each pixel
whose x and y are both 20 more than a multiple of 40 is 6 levels lighter. That's 1,296 pixels. The
tolerance is 4.

It should take seconds at most. It takes 0.3 s with no tolerance, or on a flat gray. Limits says
that gradients are slow with a tolerance, but the worst that it gives is 25 s, at 4K.

It takes **290 s**. At 3840x2160, dividing by 2160, I stopped it after 560 s. Ordinary noise does
this too, once a few pixels exceed the tolerance. That 4K gradient with no specks, but Gaussian
noise of one level in each picture, took 166 s with a tolerance of 5, and 6 s with none.

### Bug 6: smoothing or a new color in the last row of a list that grew is content
Row i of a list has a (0, 160, 0) icon at (5, 20i + 6, 8, 8), and a bar at (30, 20i + 8, w, 4).
- The first picture is 100x100, and its rows have a w of 20, 50, 30, 60 and 40.
- The second is 100x120, with 20, 10, 50, 30, 60 and 40. Its last icon has a soft edge of
  (170, 220, 170) at (13, 106, 1, 8).
- The comparison allows any amount of moved, and 160 of content, which is just the new row.

It should pass, with 8 pixels of smoothing. It does if the icon above has that edge instead.

It **fails**, with `content: 14x8 at (0, 106), 112 pixels`, which takes in the blank margin. If the
last icon turns (200, 0, 0) instead, that's `content: 13x8 at (0, 106), 104 pixels`, where the icon
above would be 64 pixels of color. With those two pictures swapped, the region is still at
(0, 106), which is below the end of the second picture.

### More gaps for the owner to decide
8. **Several new sections can misplace a strip.** On about 1 in 125 of those pages, a content or
   color region was reported too, though rows had only been inserted.
9. **One still box in a sidebar can add two false strips,** which is like gap 6. If bug 3's sidebar
   box is 8x7 in both pictures, there's also a removed strip at y = 35 and an inserted one at
   y = 140, and 5,864 pixels of content.
10. **A new page color can hide a swapped thumbnail.** When white turned to (245, 245, 245), 11 of
    200 swaps between 16x16 crops of a photo were all color, and 2 of 200 at 32x32. None was if the
    page stayed white.
