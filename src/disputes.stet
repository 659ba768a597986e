// A move may reach into a later pane, which can explain the same pixels by another move of its own.
// If both stood, a block that was duplicated or lost would count as moved, so the first gives way.
//
// The later pane is examined afresh, and only where the two overlap. Its own report can't be used,
// since that may depend on pixels that are outside the earlier pane.
import ./explain { findings_in_place }
import ./geometry { Offset, Rect }
import ./grid { Grid, cut }
import ./marks { Marks, mark_differences }
import ./options { BandOptions, Options }
import ./regions { Finding }

// The part of a later pane that lies over the pictures, and the options that it's judged with.
pub data Overlay {
  area: Rect,
  options: Options,

  // Whether it has more outside the earlier pane's rectangle. It never has for the rest.
  reaches_outside: Bool,
}

pub fn undisputed(
  take findings: List<Finding>,
  before: Grid,
  after: Grid,
  marks: Marks,
  overlays: [Overlay],
) -> List<Finding> {
  // Only moves are dropped.
  claim every finding in result { (old findings).has(finding) }
  claim every finding in old findings { finding.kind == :moved or result.has(finding) }

  for overlay in overlays {
    if not findings.any(each => moves_through(each, overlay.area)) { continue }
    rivals = findings_in(overlay, before, after)
    findings.retain(each => {
      not (moves_through(each, overlay.area) and is_disputed(each, rivals, marks))
    })
  }

  findings
}

// Pushed rows are left alone, since their strip is content.
fn moves_through(finding: Finding, area: Rect) -> Bool {
  finding.is_moved_block() and touches(finding, area)
}

fn touches(move: Finding, area: Rect) -> Bool {
  [move.area, move.source()].any(end => not end.overlap(area).is_empty())
}

fn findings_in(overlay: Overlay, before: Grid, after: Grid) -> List<Finding> {
  Overlay { area, options, .. } = overlay
  was = cut(before, area) else return []
  now = cut(after, area) else return []
  marks = mark_differences(was, now, options)
  corner = Offset { dx: area.x, dy: area.y }
  findings_in_place(was, now, marks, options.color_tolerance, BandOptions.of(options))
    .map(each => Finding { ..each, area: each.area.shifted(corner), parts: [] })
}

// Nothing is hidden if the later pane reports the block that crossed its edge, or a copy of it.
fn is_disputed(move: Finding, rivals: [Finding], marks: Marks) -> Bool {
  rivals.any(rival => {
    rival.kind == :moved and share_an_end(move, rival, marks) and not rivals.any(change => {
      change.kind is :content | :color
        and (touches(move, change.area)
          or (change.area.width, change.area.height) == (rival.area.width, rival.area.height))
    })
  })
}

// Whether two moves bring a differing pixel from two places, or take one to two places.
fn share_an_end(a: Finding, b: Finding, marks: Marks) -> Bool {
  a.offset != b.offset and [a.area.overlap(b.area), a.source().overlap(b.source())].any(shared => {
    not shared.all_pixels((x, y) => marks[y][x] == :same)
  })
}
