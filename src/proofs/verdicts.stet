// What the verdicts have to be, and why they never pass more than is allowed.
part of verdicts

// A pane with its own allowance fails if a class is over it. Any other fails if it has a pixel of a
// class that's over the shared allowance, once all of their counts are added.
pub spec fn follow_the_allowances(reports: [PaneReport], panes: [Pane], shared: Allowance) -> Bool {
  reports.size == panes.size and every at, report in reports {
    (report.verdict == :failed)
      == [Mark.smoothing, Mark.moved, Mark.color, Mark.content].any(class => {
        count = pixels_in(report.counts, class)
        match panes[at].allow {
          some(own) => is_over(count, class, own)
          none => count > 0 and is_over(pooled(reports, panes, class), class, shared)
        }
      })
  }
}

// How many pixels of a class there are in the rest and the panes that have no allowance.
pub spec fn pooled(reports: [PaneReport], panes: [Pane], class: Mark) -> Int {
  range_list(0, min(reports.size, panes.size)).sum(at => {
    if panes[at].allow is none { pixels_in(reports[at].counts, class) } else { 0 }
  })
}

// The same, in those of them that passed.
pub spec fn passed_together(reports: [PaneReport], panes: [Pane], class: Mark) -> Int {
  range_list(0, min(reports.size, panes.size)).sum(at => {
    is_counted = panes[at].allow is none and reports[at].verdict == :passed
    if is_counted { pixels_in(reports[at].counts, class) } else { 0 }
  })
}

pub proof fn allowances_are_kept(reports: [PaneReport], panes: [Pane], shared: Allowance) {
  require follow_the_allowances(reports, panes, shared)
  require every report in reports {
    every class: Mark { pixels_in(report.counts, class) >= 0 }
  }

  claim every class: Mark {
    not is_over(passed_together(reports, panes, class), class, shared)
  }

  claim every class: Mark {
    every at, report in reports {
      panes[at].allow is not none
        or pixels_in(report.counts, class) <= pooled(reports, panes, class)
    }
  }

  // If the pool is over, all who have a pixel of that class fail.
  prove every class: Mark {
    if is_over(pooled(reports, panes, class), class, shared) {
      passed_together(reports, panes, class) == 0
    }
  }
}

pub proof fn nothing_allowed_passes_nothing(
  reports: [PaneReport],
  panes: [Pane],
  options: Options,
) {
  require follow_the_allowances(reports, panes, options.allow)
  require every report in reports {
    every class: Mark { pixels_in(report.counts, class) >= 0 }
  }

  spec nothing = Allowance { smoothing: 0, moved: 0, color: 0, content: 0 }
  claim if (every pane in panes { settings(pane, options).allow == nothing })
      and every report in reports { report.verdict == :passed } {
    every report in reports {
      report.counts.smoothing == 0
        and report.counts.moved == 0
        and report.counts.color == 0
        and report.counts.content == 0
    }
  }
}
