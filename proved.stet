// Rules about two comparisons. This file is only here for their proofs.
import ./shotjudge { Grid, Options, compare }
import ./src/grid { as_shown }
import ./src/lemmas { tally_is_zero_if_absent }
import ./src/markup { hidden_colors_are_not_drawn, worth_framing }
import ./src/rules { differ_only_where_hidden, differing_count, differing_in_row }
import ./src/stages { alignment_is_needless }

// The other options may differ too, since the count doesn't depend on them.
pub proof fn more_tolerance_never_counts_more(
  before: Grid,
  after: Grid,
  strict: Options,
  lenient: Options,
) {
  require strict.color_tolerance <= lenient.color_tolerance

  claim if compare(before, after, strict) returns first
      and compare(before, after, lenient) returns second {
    second.counts.differing <= first.counts.differing
  }

  count_never_rises(
    as_shown(before),
    as_shown(after),
    strict.color_tolerance,
    lenient.color_tolerance,
  )
}

proof fn count_never_rises(before: Grid, after: Grid, low: Int, high: Int) {
  require low <= high

  claim differing_count(before, after, high) <= differing_count(before, after, low)
}

// If moves and smoothing explain every difference with alignment off, turning it on changes
// nothing.
pub proof fn needless_alignment_changes_nothing(before: Grid, after: Grid, options: Options) {
  spec off = Options { ..options, max_row_shift: 0 }
  claim if compare(before, after, off) returns unaligned
      and unaligned.counts.content == 0
      and unaligned.counts.color == 0
      and compare(before, after, options) returns aligned {
    aligned.regions == unaligned.regions and aligned.counts == unaligned.counts
  }

  if compare(before, after, off) returns unaligned
      and unaligned.counts.content == 0
      and unaligned.counts.color == 0
      and compare(before, after, options) returns _ {
    tally_is_zero_if_absent(unaligned.marks, :content)
    tally_is_zero_if_absent(unaligned.marks, :color)
    alignment_is_needless(as_shown(before), as_shown(after), off, options, [])
  }
}

// The color that a fully transparent pixel hides changes nothing, not even the marked-up picture.
pub proof fn hidden_colors_change_nothing(
  before: Grid,
  after: Grid,
  other_before: Grid,
  other_after: Grid,
  options: Options,
) {
  require differ_only_where_hidden(before, other_before)
  require differ_only_where_hidden(after, other_after)

  claim if compare(before, after, options) returns first
      and compare(other_before, other_after, options) returns second {
    first == second
  }

  prove as_shown(before) == as_shown(other_before)
  prove as_shown(after) == as_shown(other_after)

  if compare(before, after, options) returns first
      and compare(other_before, other_after, options) returns second {
    prove first.marks == second.marks and first.regions == second.regions
    framed = ([first.rest] + first.panes).flat_map(each => worth_framing(each.regions))
    edges = options.panes.map(pane => pane.area)
    hidden_colors_are_not_drawn(after, other_after, first.marks, framed, edges)
  }
}
