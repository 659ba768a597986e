// A move may reach into a later pane, which can explain the same pixels by another move of its own.
// If both stood, a block that was duplicated or lost would count as moved, so the first gives way.
import ../comparison { Comparison }
import ../geometry { Rect }
import ../marks { Marks }
import ../regions { Finding }
import ./crossings { crosses }
import ./links { Account }
import ./overlays { Overlay, findings_in }

// What each later pane finds, if it could dispute anything. Returns none if no pane could.
pub fn accounts_of(
  overlays: [Overlay],
  findings: [Finding],
  comparison: Comparison,
  is_aligned: Bool,
) -> List<Account>? {
  marks = comparison.marks
  if not overlays.any(overlay => is_at_stake(findings, overlay.area, marks)) { return none }
  overlays.map(overlay => {
    if not is_at_stake(findings, overlay.area, marks) { return Account(overlay.area, []) }
    Account(overlay.area, findings_in(overlay, comparison, is_aligned))
  })
}

pub fn is_lost_to(finding: Finding, accounts: [Account], marks: Marks) -> Bool {
  claim if result { finding.kind == :moved }

  accounts.any(
    pane => moves_through(finding, pane.area) and is_disputed(finding, pane.findings, marks)
  )
}

// Pushed rows can only hide something in a pane if they carry something over its edge, and don't
// explain all that it has.
fn is_at_stake(findings: [Finding], area: Rect, marks: Marks) -> Bool {
  if findings.any(each => moves_through(each, area)) { return true }

  has_change = findings.any(each => {
    each.push != 0 and (each.kind == :content or each.is_moved_block()) and touches(each, area)
  })

  has_change
    and findings.any(each => each.push != 0 and each.kind == :moved and crosses(each, area, marks))
}

// What's in pushed rows is traced instead, since it may have twins where nothing differs.
fn moves_through(finding: Finding, area: Rect) -> Bool {
  finding.is_moved_block() and finding.push == 0 and touches(finding, area)
}

fn touches(move: Finding, area: Rect) -> Bool {
  [move.area, move.source()].any(end => not end.overlap(area).is_empty())
}

// Nothing is hidden if the later pane reports the block that crossed its edge, or a copy of it. In
// pushed rows, such a change may count no pixel, so it excuses nothing.
fn is_disputed(move: Finding, rivals: [Finding], marks: Marks) -> Bool {
  rivals.any(rival => {
    rival.kind == :moved and share_an_end(move, rival, marks) and not rivals.any(change => {
      change.kind is :content | :color
        and change.push == 0
        and rival.push == 0
        and (touches(move, change.area)
          or (change.area.width, change.area.height) == (rival.area.width, rival.area.height))
    })
  })
}

// Whether two moves bring a differing pixel from two places, or take one to two places.
fn share_an_end(a: Finding, b: Finding, marks: Marks) -> Bool {
  a.offset != b.offset and [a.area.overlap(b.area), a.source().overlap(b.source())].any(shared => {
    not shared.all_pixels((x, y) => marks[y][x] == :same)
  })
}
