// What a safeguard may do to the findings: take moves away, and add content or a true move.
import ../comparison { Comparison }
import ../geometry { Offset, Rect }
import ../groups { group_runs }
import ../regions { Finding }
import ../rules { matches_at }
import ../versions { Version }

// Groups runs of one picture into content, in rows that were pushed some way down. The runs have to
// be in reading order.
pub fn content_in(runs: [Rect], version: Version, push: Int, merge_gap: Size) -> List<Finding> {
  claim every each in result { is_content_at(each, push) }

  offset = Offset { dy: push }
  group_runs(runs, merge_gap).map(group => {
    area = if version == :old { group.area.shifted(offset) } else { group.area }
    Finding { kind: :content, area, offset, parts: group.runs, push }
  })
}

// Drops the moved blocks that are at some indexes.
pub fn without_blocks(findings: [Finding], unwanted: Set<Int>) -> List<Finding> {
  claim every each in findings { each.kind == :moved or result.has(each) }
  claim every each in result { findings.has(each) }

  var kept = List<Finding>()
  for at, finding in findings {
    if not (finding.is_moved_block() and unwanted.has(at)) { kept.push(finding) }
  }

  kept
}

pub spec fn is_content_at(finding: Finding, push: Int) -> Bool {
  finding.kind == :content
    and finding.offset == Offset { dy: push }
    and finding.push == push
    and finding.holds_its_parts()
}

// Only moves are dropped. What's added is content or a true move, in rows that were pushed anyway.
pub spec fn are_revised(now: [Finding], was: [Finding], comparison: Comparison) -> Bool {
  (every each in was { each.kind == :moved or now.has(each) }) and every each in now {
    was.has(each) or (is_revision(each, comparison) and has_push(was, each.push))
  }
}

pub spec fn has_push(findings: [Finding], push: Int) -> Bool {
  any each in findings { each.push == push }
}

pub spec fn is_revision(finding: Finding, comparison: Comparison) -> Bool {
  Finding { kind, area, offset, push, .. } = finding
  radius = comparison.options.search_radius
  finding.holds_its_parts()
    and if kind == :moved {
      offset != Offset {}
        and offset.dx.abs() <= radius
        and (offset.dy - push).abs() <= radius
        and matches_at(comparison.before, comparison.after, area, offset, comparison.tolerance)
    } else {
      kind == :content and offset == Offset { dy: push }
    }
}
