// The terms and lemmas of proved.stet, whose rules are about two reports.
import /shotjudge { Report }
import ../geometry { Rect }
import ../grid { Grid, as_cut, as_shown }
import ../marks { Mark }
import ../options { Options, Pane }
import ../pane_rules { differing_in, owner, pixels_in }
import ../panes { Share, come_from_each_pane, needless_alignment_keeps_a_share }
import ../verdicts { PaneReport }

pub spec fn parts(report: Report) -> [PaneReport] { [report.rest] + report.panes }

pub spec fn share(part: PaneReport) -> Share {
  Share { counts: part.counts, regions: part.regions }
}

pub proof fn smaller_parts_give_less(a: [PaneReport], b: [PaneReport]) {
  require a.size == b.size
    and every at, part in a { part.counts.differing <= b[at].counts.differing }

  claim a.sum(part => part.counts.differing) <= b.sum(part => part.counts.differing)

  if a.size > 0 { smaller_parts_give_less(a[..a.size - 1], b[..b.size - 1]) }
}

pub proof fn count_never_rises(
  before: Grid,
  after: Grid,
  a: [Pane],
  b: [Pane],
  at: Int,
  low: Int,
  high: Int,
) {
  require low <= high
  require a.size == b.size and every i, pane in a { pane.area == b[i].area }

  claim differing_in(before, after, b, at, high) <= differing_in(before, after, a, at, low)

  prove every y in 0..max(before.height, after.height) {
    every x in 0..max(before.width, after.width) { owner(a, x, y) == owner(b, x, y) }
  }
}

pub proof fn needless_alignment_keeps_every_share(
  unaligned: [Share],
  aligned: [Share],
  before: Grid,
  after: Grid,
  options: Options,
) {
  spec off = Options { ..options, max_row_shift: 0 }

  require unaligned.size == options.panes.size + 1 and aligned.size == unaligned.size
  require come_from_each_pane(unaligned, before, after, off)
  require come_from_each_pane(aligned, before, after, options)
  require every each in unaligned { each.counts.content == 0 and each.counts.color == 0 }

  claim aligned == unaligned

  prove every at, each in unaligned { aligned[at] == each } by {
    needless_alignment_keeps_a_share(each, aligned[at], before, after, at, off, options)
  }
}

pub proof fn equal_shares_add_up_the_same(a: [PaneReport], b: [PaneReport]) {
  require a.map(share) == b.map(share)

  claim a.sum(part => part.counts.differing) == b.sum(part => part.counts.differing)
  claim every mark: Mark {
    a.sum(part => pixels_in(part.counts, mark)) == b.sum(part => pixels_in(part.counts, mark))
  }

  claim a.flat_map(part => part.regions) == b.flat_map(part => part.regions)
}

pub proof fn equal_cuts_show_the_same(a: Grid, b: Grid, area: Rect) {
  require as_cut(a, area) == as_cut(b, area)

  claim as_cut(as_shown(a), area) == as_cut(as_shown(b), area)
}
