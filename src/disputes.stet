// A move may reach into a later pane, which can explain the same pixels by another move of its own.
// If both stood, a block that was duplicated or lost would count as moved, so the first gives way.
//
// The later pane is examined afresh, and only where the two overlap. Its own report can't be used,
// since that may depend on pixels that are outside the earlier pane.
import ./comparison { Comparison }
import ./crossings { crosses }
import ./explain { explain }
import ./geometry { Offset, Rect }
import ./grid { Grid, cut }
import ./links { Account }
import ./marks { Marks, mark_differences }
import ./options { Options }
import ./regions { Finding }
import ./twins { are_revised, with_twins_traced }

// The part of a later pane that lies over the pictures, and the options that it's judged with.
pub data Overlay {
  area: Rect,
  options: Options,

  // Whether it has more outside the earlier pane's rectangle. It never has for the rest.
  reaches_outside: Bool,
}

pub fn undisputed(
  take findings: List<Finding>,
  comparison: Comparison,
  overlays: [Overlay],
) -> List<Finding> {
  claim are_revised(result, old findings, comparison)

  marks = comparison.marks

  // If this went by a pane's own row shift, turning alignment on could make a move content. So each
  // pane is heard both with its rows in place and with them aligned.
  for is_aligned in [false, true] {
    invariant are_revised(findings, old findings, comparison)

    if not overlays.any(overlay => is_at_stake(findings, overlay.area, marks)) { break }
    accounts = overlays.map(overlay => {
      if not is_at_stake(findings, overlay.area, marks) { return Account(overlay.area, []) }
      Account(overlay.area, findings_in(overlay, comparison, is_aligned))
    })

    findings.retain(each => not is_lost_to(each, accounts, marks))
    findings = with_twins_traced(findings, comparison, accounts)
  }

  findings
}

fn is_lost_to(finding: Finding, accounts: [Account], marks: Marks) -> Bool {
  claim if result { finding.kind == :moved }

  accounts.any(
    pane => moves_through(finding, pane.area) and is_disputed(finding, pane.findings, marks)
  )
}

// Pushed rows can only hide something in a pane if they carry something over its edge, and don't
// explain all that it has.
fn is_at_stake(findings: [Finding], area: Rect, marks: Marks) -> Bool {
  if findings.any(each => moves_through(each, area)) { return true }

  has_change = findings.any(each => {
    each.push != 0 and (each.kind == :content or each.is_moved_block()) and touches(each, area)
  })

  has_change
    and findings.any(each => each.push != 0 and each.kind == :moved and crosses(each, area, marks))
}

// What's in pushed rows is traced instead, since it may have twins where nothing differs.
fn moves_through(finding: Finding, area: Rect) -> Bool {
  finding.is_moved_block() and finding.push == 0 and touches(finding, area)
}

fn touches(move: Finding, area: Rect) -> Bool {
  [move.area, move.source()].any(end => not end.overlap(area).is_empty())
}

fn findings_in(overlay: Overlay, comparison: Comparison, is_aligned: Bool) -> List<Finding> {
  was = cut(comparison.before, overlay.area) else return []
  now = cut(comparison.after, overlay.area) else return []
  marks = mark_differences(was, now, overlay.options)
  max_row_shift = if is_aligned { reach(was, now) } else { 0 }
  corner = Offset { dx: overlay.area.x, dy: overlay.area.y }
  explain(Comparison(was, now, marks, overlay.options), max_row_shift).map(each => Finding {
    ..each,
    area: each.area.shifted(corner),
    parts: each.parts.map(part => part.shifted(corner)),
  })
}

// Any distance in a pane of up to 5,792 rows. In a taller one that would take gigabytes, so it's
// less, but always the change in height and the default shift together.
fn reach(was: Grid, now: Grid) -> Size {
  affordable = (1 << 25) / max(was.height, now.height)
  (now.height - was.height).abs() + max(affordable, Options {}.max_row_shift)
}

// Nothing is hidden if the later pane reports the block that crossed its edge, or a copy of it. In
// pushed rows, such a change may count no pixel, so it excuses nothing.
fn is_disputed(move: Finding, rivals: [Finding], marks: Marks) -> Bool {
  rivals.any(rival => {
    rival.kind == :moved and share_an_end(move, rival, marks) and not rivals.any(change => {
      change.kind is :content | :color
        and change.push == 0
        and rival.push == 0
        and (touches(move, change.area)
          or (change.area.width, change.area.height) == (rival.area.width, rival.area.height))
    })
  })
}

// Whether two moves bring a differing pixel from two places, or take one to two places.
fn share_an_end(a: Finding, b: Finding, marks: Marks) -> Bool {
  a.offset != b.offset and [a.area.overlap(b.area), a.source().overlap(b.source())].any(shared => {
    not shared.all_pixels((x, y) => marks[y][x] == :same)
  })
}
