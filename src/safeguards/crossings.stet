// A later pane may cover part of an earlier one and also reach outside it. A block can then enter
// their overlap from somewhere that the earlier pane can't see, so that pane can't tell its own
// move into the overlap from a block that vanished. It calls both content, and so with moves out of
// it.
import ../comparison { Comparison }
import ../coverage { Coverage }
import ../geometry { Rect }
import ../groups { runs_where }
import ../marks { Marks }
import ../regions { Finding }
import ./overlays { Overlay }
import ./revisions { content_in, is_content_at }

// Turns each block that crosses the edge of an overlap into content. If it were only dropped,
// pushed rows around it would count its pixels as moved.
pub fn crossings_as_content(
  take findings: List<Finding>,
  comparison: Comparison,
  overlays: [Overlay],
) -> List<Finding> {
  // Only moves are dropped, and only content is added.
  claim every finding in old findings { finding.kind == :moved or result.has(finding) }
  claim every finding in result { (old findings).has(finding) or is_content_at(finding, 0) }

  overlaps = overlays.filter(each => each.reaches_outside).map(each => each.area)
  var parts = List<Rect>(), kept = List<Finding>()
  for finding in take findings {
    if finding.is_moved_block()
        and overlaps.any(overlap => crosses(finding, overlap, comparison.marks)) {
      parts.extend(finding.parts)
    } else {
      kept.push(finding)
    }
  }

  kept + differences_in(parts, comparison)
}

// A move that changes nothing in the overlap can't hide anything there. It may be how a clean move
// past the overlap was explained, if there's a still twin of the block in it.
pub fn crosses(move: Finding, overlap: Rect, marks: Marks) -> Bool {
  (was_in, is_in) = (move.source().overlap(overlap), move.area.overlap(overlap))
  was_in.shifted(move.offset) != is_in
    and [was_in, is_in].any(end => not end.all_pixels((x, y) => marks[y][x] == :same))
}

// The parts may overlap, and come in any order.
fn differences_in(parts: [Rect], comparison: Comparison) -> List<Finding> {
  claim every finding in result { is_content_at(finding, 0) }

  bounds = Rect.around(parts)
  var covered = Coverage(bounds)
  for part in parts { covered.add(part) }
  runs = runs_where([bounds], (x, y) => covered.has(x, y) and comparison.marks[y][x] == :content)

  // It needs no region if it's left with no pixel to count.
  content_in(runs, :new, 0, comparison.options.merge_gap)
    .map(content => Finding { ..content, is_notable: false })
}
