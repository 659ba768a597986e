// Keeps moves from hiding something that appeared or vanished.
//
// The searches each look at one band of one pane, and take any match for a move. So their findings
// are checked against each other and against the later panes, in the order that's given here.
import ./comparison { Comparison }
import ./regions { Finding }
import ./safeguards/crossings { crossings_as_content }
import ./safeguards/disputes { accounts_of, is_lost_to }
import ./safeguards/overlays { Overlay }
import ./safeguards/revisions { are_revised, has_push, is_revision }
import ./safeguards/twins { with_twins_traced }

// Takes away the moves that could hide something, and adds content for what they hid. It also adds
// a move where one block was taken for two.
pub fn safeguarded(
  findings: [Finding],
  comparison: Comparison,
  overlays: [Overlay],
) -> List<Finding> {
  claim every finding in findings { finding.kind == :moved or result.has(finding) }
  claim every finding in result {
    findings.has(finding)
      or (is_revision(finding, comparison)
        and (finding.push == 0 or has_push(findings, finding.push)))
  }

  // First, a block in pushed rows hasn't moved to or from a twin that stayed where it was. This
  // needs no panes, and settles which blocks the next two steps have to judge.
  traced = with_twins_traced(findings, comparison)

  // Second, a block is content if it crosses into or out of a later pane that reaches outside this
  // one.
  uncrossed = crossings_as_content(traced, comparison, overlays)

  // Third, a move gives way if a later pane explains one of its ends by another.
  undisputed(uncrossed, comparison, overlays)
}

fn undisputed(
  take findings: List<Finding>,
  comparison: Comparison,
  overlays: [Overlay],
) -> List<Finding> {
  claim are_revised(result, old findings, comparison)

  // If this went by a pane's own row shift, turning alignment on could make a move content. So each
  // pane is heard both with its rows in place and with them aligned.
  for is_aligned in [false, true] {
    accounts = accounts_of(overlays, findings, comparison, is_aligned) else break
    findings.retain(each => not is_lost_to(each, accounts, comparison.marks))

    // That only judged the blocks in rows that stayed in place. For pushed rows, twins are traced
    // again. The first time, a chain had to stop at a later pane, and now its account leads on.
    findings = with_twins_traced(findings, comparison, accounts)
  }

  findings
}
