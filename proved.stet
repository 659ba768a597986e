// The package's rules about two comparisons. Those about one are the claims of `compare`. The
// lemmas that either needs are all in src/proofs/.
import ./shotjudge { Grid, Options, compare }
import ./src/grid { as_cut, as_shown }
import ./src/markup { hidden_colors_are_not_drawn, worth_framing }
import ./src/pane_rules { differ_only_in_shifts, differing_in, pixels_in, settings, with_rest }
import ./src/panes { judge_as_shown, needless_alignment_keeps_a_share, only_the_cuts_matter }
import ./src/proofs/report_pairs {
  count_never_rises, equal_cuts_show_the_same, equal_shares_add_up_the_same,
  needless_alignment_keeps_every_share, parts, share, smaller_parts_give_less,
}
import ./src/rules { differ_only_where_hidden }

// The panes have the same areas, and no tolerance falls. The other options may differ too, since
// the counts don't depend on them.
pub proof fn more_tolerance_never_counts_more(
  before: Grid,
  after: Grid,
  strict: Options,
  lenient: Options,
) {
  spec (low, high) = (with_rest(strict), with_rest(lenient))

  require low.size == high.size and every at, pane in low {
    pane.area == high[at].area
      and settings(pane, strict).color_tolerance <= settings(high[at], lenient).color_tolerance
  }

  claim if compare(before, after, strict) returns first
      and compare(before, after, lenient) returns second {
    second.counts.differing <= first.counts.differing and every at, part in parts(second) {
      part.counts.differing <= parts(first)[at].counts.differing
    }
  }

  prove every at, pane in low {
    differing_in(
      as_shown(before),
      as_shown(after),
      high,
      at,
      settings(high[at], lenient).color_tolerance,
    )
      <= differing_in(
        as_shown(before),
        as_shown(after),
        low,
        at,
        settings(pane, strict).color_tolerance,
      )
  } by {
    count_never_rises(
      as_shown(before),
      as_shown(after),
      low,
      high,
      at,
      settings(pane, strict).color_tolerance,
      settings(high[at], lenient).color_tolerance,
    )
  }

  if compare(before, after, strict) returns first
      and compare(before, after, lenient) returns second {
    smaller_parts_give_less(parts(second), parts(first))
  }
}

// If moves and smoothing explain every difference with alignment off, turning it on changes
// nothing.
pub proof fn needless_alignment_changes_nothing(before: Grid, after: Grid, options: Options) {
  spec off = Options { ..options, max_row_shift: 0 }
  claim if compare(before, after, off) returns unaligned
      and unaligned.counts.content == 0
      and unaligned.counts.color == 0
      and compare(before, after, options) returns aligned {
    aligned.regions == unaligned.regions and aligned.counts == unaligned.counts
  }

  if compare(before, after, off) returns unaligned
      and unaligned.counts.content == 0
      and unaligned.counts.color == 0
      and compare(before, after, options) returns aligned {
    (few, all) = (parts(unaligned), parts(aligned))
    prove few.size == options.panes.size + 1 and all.size == few.size
    prove few.map(share) == judge_as_shown(before, after, off).shares
    prove all.map(share) == judge_as_shown(before, after, options).shares
    prove every part in few {
      pixels_in(part.counts, :content) == 0 and pixels_in(part.counts, :color) == 0
    }

    prove every part in few { part.counts.content == 0 and part.counts.color == 0 }
    needless_alignment_keeps_every_share(
      few.map(share),
      all.map(share),
      as_shown(before),
      as_shown(after),
      options,
    )
    equal_shares_add_up_the_same(few, all)
  }
}

// The same holds of the rest or any one pane, whatever the others have and whatever their shifts.
pub proof fn needless_alignment_changes_no_pane(
  before: Grid,
  after: Grid,
  off: Options,
  on: Options,
  at: Int,
) {
  require differ_only_in_shifts(off, on) and 0 <= at <= off.panes.size
  require settings(with_rest(off)[at], off).max_row_shift == 0

  claim if compare(before, after, off) returns unaligned
      and parts(unaligned)[at].counts.content == 0
      and parts(unaligned)[at].counts.color == 0
      and compare(before, after, on) returns aligned {
    share(parts(aligned)[at]) == share(parts(unaligned)[at])
  }

  if compare(before, after, off) returns unaligned
      and parts(unaligned)[at].counts.content == 0
      and parts(unaligned)[at].counts.color == 0
      and compare(before, after, on) returns aligned {
    needless_alignment_keeps_a_share(
      share(parts(unaligned)[at]),
      share(parts(aligned)[at]),
      as_shown(before),
      as_shown(after),
      at,
      off,
      on,
    )
  }
}

// Nothing that the pictures have outside a pane's rectangle changes its counts or regions. They may
// even have other sizes.
pub proof fn nothing_outside_changes_a_pane(
  before: Grid,
  after: Grid,
  other_before: Grid,
  other_after: Grid,
  options: Options,
  at: Int,
) {
  require 0 <= at < options.panes.size

  spec area = options.panes[at].area

  require as_cut(before, area) == as_cut(other_before, area)
  require as_cut(after, area) == as_cut(other_after, area)

  claim if compare(before, after, options) returns first
      and compare(other_before, other_after, options) returns second {
    share(first.panes[at]) == share(second.panes[at])
  }

  equal_cuts_show_the_same(before, other_before, area)
  equal_cuts_show_the_same(after, other_after, area)
  if compare(before, after, options) returns first
      and compare(other_before, other_after, options) returns second {
    panes = with_rest(options)
    only_the_cuts_matter(
      share(first.panes[at]),
      share(second.panes[at]),
      as_shown(before),
      as_shown(after),
      as_shown(other_before),
      as_shown(other_after),
      panes[at + 1],
      panes[at + 2..],
      options,
    )
  }
}

// The color that a fully transparent pixel hides changes nothing, not even the marked-up picture.
pub proof fn hidden_colors_change_nothing(
  before: Grid,
  after: Grid,
  other_before: Grid,
  other_after: Grid,
  options: Options,
) {
  require differ_only_where_hidden(before, other_before)
  require differ_only_where_hidden(after, other_after)

  claim if compare(before, after, options) returns first
      and compare(other_before, other_after, options) returns second {
    first == second
  }

  prove as_shown(before) == as_shown(other_before)
  prove as_shown(after) == as_shown(other_after)

  if compare(before, after, options) returns first
      and compare(other_before, other_after, options) returns second {
    prove first.marks == second.marks and first.regions == second.regions
    framed = ([first.rest] + first.panes).flat_map(each => worth_framing(each.regions))
    edges = options.panes.map(pane => pane.area)
    hidden_colors_are_not_drawn(after, other_after, first.marks, framed, edges)
  }
}
