// Tells a change of color from a change of content. New colors leave every edge where it was.
//
// There are four signs that a shape has changed, and any one is enough. Each catches something that
// the other three miss, and recolor.tests has a picture of it.
import ./band { Band }
import ./geometry { Rect }
import ./recolor/bends { has_lone_edge }
import ./recolor/outline { stands_on_gradient }
import ./recolor/steps { Steps }

// Whether some changed pixels draw the same shapes in both pictures.
pub fn is_recolored(band: Band, runs: [Rect]) -> Bool {
  steps = Steps.of(band, runs)

  // A shape came or went where the other picture is flat.
  if steps.has_unmatched_edge(band.tolerance) { return false }

  // One texture replaced another, so neither picture is flat.
  if steps.are_scrambled() { return false }

  // A gradient isn't flat either, so its steps match those of any shape on it. If the gradient
  // stayed the same, the changed pixels have the shape's outline, which shows even if it's faint.
  if stands_on_gradient(band, runs) { return false }

  // If the gradient changed too, the shape is somewhere within them, and has to be sharp to show.
  not has_lone_edge(band, runs)
}
