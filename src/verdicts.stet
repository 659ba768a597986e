// Decides from their counts whether the rest and each pane pass.
part proofs/verdicts

import ./marks { Counts, Mark, total }
import ./options { Allowance, Options, Pane, rest_pane }
import ./pane_rules { is_over, pixels_in, settings, with_rest }
import ./panes { Share }
import ./regions { Region }

pub type Verdict = passed | failed

// What was found in one pane, or in the rest, whose name is empty. Positions are those of the whole
// picture.
pub data PaneReport { name: Text, verdict: Verdict, counts: Counts, regions: List<Region> }

// Returns a report for the rest, and then one for each pane.
pub fn report_on(shares: [Share], options: Options) -> List<PaneReport> {
  proved require shares.size == options.panes.size + 1

  claim result.size == shares.size and every at, report in result {
    report.name == with_rest(options)[at].name
      and report.counts == shares[at].counts
      and report.regions == shares[at].regions
  }

  claim follow_the_allowances(result, with_rest(options), options.allow)

  panes = [rest_pane()] + options.panes
  pool = total(List.filled_by(shares.size, at => {
    if panes[at].allow is none { shares[at].counts } else { Counts {} }
  }))

  List.filled_by(shares.size, at => {
    Share { counts, regions } = shares[at]
    verdict = match panes[at].allow {
      some(own) => counts.verdict(own)
      none => shared_verdict(counts, pool, options.allow)
    }

    PaneReport { name: panes[at].name, verdict, counts, regions }
  })
}

// `pool` adds up all who share the allowance. If a class is over, it fails those who have any of
// it.
pub fn shared_verdict(own: Counts, pool: Counts, allow: Allowance) -> Verdict {
  is_over = (own.smoothing > 0 and pool.smoothing > allow.smoothing)
    or (own.moved > 0 and pool.moved > allow.moved)
    or (own.color > 0 and pool.color > allow.color)
    or (own.content > 0 and pool.content > allow.content)

  if is_over { :failed } else { :passed }
}
