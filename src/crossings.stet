// A later pane may cover part of an earlier one and also reach outside it. A block can then enter
// their overlap from somewhere that the earlier pane can't see, so that pane can't tell its own
// move into the overlap from a block that vanished. It calls both content, and so with moves out of
// it.
import ./comparison { Comparison }
import ./coverage { Coverage }
import ./geometry { Offset, Rect }
import ./groups { group_runs, runs_where }
import ./marks { Marks }
import ./regions { Finding }

// Turns each block that crosses the edge of an overlap into content. If it were only dropped,
// pushed rows around it would count its pixels as moved.
pub fn crossings_as_content(
  take findings: List<Finding>,
  comparison: Comparison,
  overlaps: [Rect],
) -> List<Finding> {
  // Only moves are dropped, and only content is added.
  claim every finding in old findings { finding.kind == :moved or result.has(finding) }
  claim every finding in result { (old findings).has(finding) or is_plain_content(finding) }

  var parts = List<Rect>(), kept = List<Finding>()
  for finding in take findings {
    if finding.is_moved_block()
        and overlaps.any(overlap => crosses(finding, overlap, comparison.marks)) {
      parts.extend(finding.parts)
    } else {
      kept.push(finding)
    }
  }

  kept + content_in(parts, comparison)
}

pub spec fn is_plain_content(finding: Finding) -> Bool {
  finding.kind == :content
    and finding.offset == Offset {}
    and finding.push == 0
    and finding.holds_its_parts()
}

// A move that changes nothing in the overlap can't hide anything there. It may be how a clean move
// past the overlap was explained, if there's a still twin of the block in it.
pub fn crosses(move: Finding, overlap: Rect, marks: Marks) -> Bool {
  (was_in, is_in) = (move.source().overlap(overlap), move.area.overlap(overlap))
  was_in.shifted(move.offset) != is_in
    and [was_in, is_in].any(end => not end.all_pixels((x, y) => marks[y][x] == :same))
}

// The parts may overlap, and come in any order.
fn content_in(parts: [Rect], comparison: Comparison) -> List<Finding> {
  claim every finding in result { is_plain_content(finding) }

  bounds = Rect.around(parts)
  var covered = Coverage(bounds)
  for part in parts { covered.add(part) }
  runs = runs_where([bounds], (x, y) => covered.has(x, y) and comparison.marks[y][x] == :content)
  group_runs(runs, comparison.options.merge_gap).map(group => {
    Finding {
      kind: :content,
      area: group.area,
      offset: Offset {},
      parts: group.runs,
      is_notable: false,
    }
  })
}
