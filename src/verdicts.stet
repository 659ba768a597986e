// Decides which panes pass.
import ./marks { Counts, Verdict, shared_verdict, total }
import ./options { Options, rest_pane }
import ./panes { Share }
import ./regions { Region }

// What was found in one pane, or in the rest, whose name is empty. Positions are those of the whole
// picture.
pub data PaneReport { name: Text, verdict: Verdict, counts: Counts, regions: List<Region> }

// Returns a report for the rest, and then one for each pane.
pub fn report_on(shares: [Share], options: Options) -> List<PaneReport> {
  panes = [rest_pane()] + options.panes
  pool = total(List.filled_by(shares.size, at => {
    if panes[at].allow is none { shares[at].counts } else { Counts {} }
  }))

  List.filled_by(shares.size, at => {
    Share { counts, regions } = shares[at]
    verdict = match panes[at].allow {
      some(own) => counts.verdict(own)
      none => shared_verdict(counts, pool, options.allow)
    }

    PaneReport { name: panes[at].name, verdict, counts, regions }
  })
}
