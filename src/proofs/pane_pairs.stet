// When two judgments give a pane the same share.
part of panes

// No list of the running program is longer. One in a claim may be, and then it couldn't be passed
// to ordinary code.
const max_list_size = 1 << 48

// Each share is what `judge_pane` gives for its pane.
pub spec fn come_from_each_pane(
  shares: [Share],
  before: Grid,
  after: Grid,
  options: Options,
) -> Bool {
  panes = with_rest(options)
  shares.size <= panes.size and every at, share in shares {
    is_share_of(share, before, after, panes[at], panes[at + 1..], options)
  }
}

pub spec fn is_share_of(
  share: Share,
  before: Grid,
  after: Grid,
  pane: Pane,
  later: [Pane],
  options: Options,
) -> Bool {
  later.size <= max_list_size
    and judge_pane(before, after, pane, later, options) returns _
    and judge_pane(before, after, pane, later, options).1 == share
}

pub proof fn only_the_cuts_matter(
  a: Share,
  b: Share,
  before: Grid,
  after: Grid,
  other_before: Grid,
  other_after: Grid,
  pane: Pane,
  later: [Pane],
  options: Options,
) {
  require as_cut(before, pane.area) == as_cut(other_before, pane.area)
  require as_cut(after, pane.area) == as_cut(other_after, pane.area)
  require is_share_of(a, before, after, pane, later, options)
  require is_share_of(b, other_before, other_after, pane, later, options)

  claim a == b

  window = as_window(before, after, pane.area)
  prove window == as_window(other_before, other_after, pane.area)
  cutting_to_more_changes_nothing(before, pane.area)
  cutting_to_more_changes_nothing(after, pane.area)
  cutting_to_more_changes_nothing(other_before, pane.area)
  cutting_to_more_changes_nothing(other_after, pane.area)
  (own, overlays) =
    (settings_of(pane, later, window, options), overlays_on(pane.area, window, later, options))
  prove sort_within(before, after, pane.area, own, overlays)
    == sort_within(other_before, other_after, pane.area, own, overlays)
}

proof fn cutting_to_more_changes_nothing(picture: Grid, area: Rect) {
  claim if area.includes(Rect { x: 0, y: 0, width: picture.width, height: picture.height }) {
    as_cut(picture, area) == picture
  }
}

pub proof fn needless_alignment_keeps_a_share(
  unaligned: Share,
  aligned: Share,
  before: Grid,
  after: Grid,
  at: Int,
  off: Options,
  on: Options,
) {
  spec (few, all) = (with_rest(off), with_rest(on))

  require differ_only_in_shifts(off, on) and 0 <= at < few.size
  require is_share_of(unaligned, before, after, few[at], few[at + 1..], off)
  require is_share_of(aligned, before, after, all[at], all[at + 1..], on)

  spec shift = settings(few[at], off).max_row_shift

  require shift == settings(all[at], on).max_row_shift
    or (shift == 0 and unaligned.counts.content == 0 and unaligned.counts.color == 0)

  claim aligned == unaligned

  area = few[at].area
  prove all[at].area == area
  window = as_window(before, after, area)
  prove few[at + 1..].map(each => each.area) == all[at + 1..].map(each => each.area)
  overlays_ignore_shifts(area, window, few[at + 1..], all[at + 1..], off, on)
  overlays = overlays_on(area, window, few[at + 1..], off)
  own_off = settings_of(few[at], few[at + 1..], window, off)
  own_on = settings_of(all[at], all[at + 1..], window, on)
  prove own_off == Options { ..own_on, max_row_shift: own_off.max_row_shift }
  if shift != settings(all[at], on).max_row_shift {
    sorted = sort_within(before, after, area, own_off, overlays)
    placing_keeps_counts(unaligned.regions, sorted.regions, window, :content)
    placing_keeps_counts(unaligned.regions, sorted.regions, window, :color)
    prove is_right_share(unaligned, before, after, area, settings(few[at], off))
    prove tally(sorted.marks, :content) == 0 and tally(sorted.marks, :color) == 0
    tally_is_zero_if_absent(sorted.marks, :content)
    tally_is_zero_if_absent(sorted.marks, :color)
    alignment_is_needless_within(before, after, area, own_off, own_on, overlays)
  }

  prove sort_within(before, after, area, own_on, overlays)
    == sort_within(before, after, area, own_off, overlays)
}

proof fn alignment_is_needless_within(
  before: Grid,
  after: Grid,
  area: Rect,
  off: Options,
  on: Options,
  overlays: [Overlay],
) {
  require off == Options { ..on, max_row_shift: 0 }
  require sort_within(before, after, area, on, overlays) returns _
  require sort_within(before, after, area, off, overlays) returns _
  require has_no_real_change(sort_within(before, after, area, off, overlays).marks)

  claim sort_within(before, after, area, on, overlays)
    == sort_within(before, after, area, off, overlays)

  whole = before.bounds().hull(after.bounds())
  if whole.overlap(area) == whole {
    alignment_is_needless(before, after, off, on, overlays)
  } else if cut(before, area) is some(was) and cut(after, area) is some(now) {
    alignment_is_needless(was, now, off, on, overlays)
  }
}

proof fn overlays_ignore_shifts(
  area: Rect,
  window: Rect,
  a: [Pane],
  b: [Pane],
  off: Options,
  on: Options,
) {
  require differ_only_in_shifts(off, on)
  require a.size == b.size
    and every at, pane in a { pane == Pane { ..b[at], max_row_shift: pane.max_row_shift } }
  require overlays_on(area, window, a, off) returns _ and overlays_on(area, window, b, on) returns _

  claim overlays_on(area, window, a, off) == overlays_on(area, window, b, on)

  prove every at in 0..a.size {
    a[at + 1..].map(each => each.area) == b[at + 1..].map(each => each.area)
  }
}
