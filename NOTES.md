# Notes

## Open questions
- Is a "differing pixel" found before or after rows are aligned? Here it's before: a position whose
  two colors are further apart than the tolerance, or that only one picture has. Anyone can recount
  that. Alignment only decides which class such a pixel goes in.
- Should an ignored area travel with content that a strip has pushed down? Here it stays where the
  caller put it, so that it never hides a place that the caller didn't name.
- Which classes should fail a comparison? By default, all but edge smoothing.

## Rules that must always hold
1. Every differing pixel is either masked or counted in exactly one class.
2. A region is called moved only if its contents match at the reported offset.
3. Raising the color tolerance never increases the count of pixels that exceed it.
4. A pixel is masked only if I asked to ignore it, and changes that are all in ignored areas pass.
5. A comparison passes exactly when no class has more pixels than I allowed.
6. Something that appears or vanishes isn't hidden by a move.
