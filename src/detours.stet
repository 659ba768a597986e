// Takes needless strips out of an alignment.
//
// A column that slips down aligns as a detour: a strip inserted above it, and another removed
// below. Beside a sidebar there may be several, which cut through the column anywhere. So detours
// are judged together, by laying all of their rows straight and looking at what's left unexplained.
import ./alignment { Stretch, are_in_reach }
import ./geometry { Offset, Rect }
import ./leftovers { Leftovers }
import ./survey { Survey }

// The stretches `first..=last` of an alignment.
data Span { first: Int, last: Int }

// Returns what's left on either side of each barrier.
fn Span.split(self, is_barrier: fn(Int) -> Bool) -> List<Span> {
  var parts = List<Span>(), first = @first
  for at in @first..=@last + 1 {
    if at <= @last and not is_barrier(at) { continue }
    if first < at { parts.push(Span { first, last: at - 1 }) }
    first = at + 1
  }

  parts
}

// Returns the part from the first stretch that's wanted to the last.
fn Span.narrowed(self, is_wanted: fn(Int) -> Bool) -> Span? {
  var first = @first, last = @last
  while first <= last and not is_wanted(first) { first += 1 }
  while first < last and not is_wanted(last) { last -= 1 }
  if first <= last { Span { first, last } } else { none }
}

// Each shift is tried in turn. Their spans may nest and overlap, so to bound the work, all but the
// shifts of the picture's top and bottom have two limits. Their spans stay within the search
// radius, and one that was part of another's span can't resize a strip.
pub fn straighten(edit stretches: List<Stretch>, edit survey: Survey) {
  proved require are_in_reach(stretches, survey.max_row_shift)
  claim are_in_reach(stretches, survey.max_row_shift)

  outer_shifts: List<Int> = [0, survey.comparison.growth()]
  var spanned = Set<Int>()
  for shift in Set.of(outer_shifts + stretches.map(rows => rows.shift)) {
    if shift.abs() > survey.max_row_shift { continue }
    (is_inner, may_resize) = (not outer_shifts.has(shift), not spanned.has(shift))
    var pending = Span { first: 0, last: stretches.size - 1 }.split(at => {
      is_inner and (stretches[at].shift - shift).abs() > survey.comparison.options.search_radius
    })

    // The lowest goes first, so that the others keep their places in the list.
    while pending.pop() is some(part) {
      var span = part.narrowed(at => stretches[at].shift == shift) else continue
      if may_resize { span = with_open_ends(stretches, span, part, edit survey) }
      if span.first == span.last { continue }
      if is_inner {
        spanned.extend(stretches[span.first..=span.last].map(rows => rows.shift))
      }

      pending.append(try_straight(edit stretches, span, shift, edit survey))
    }
  }
}

// Next to a true strip, a slip doesn't come back to its shift, and only makes that strip taller or
// shorter. This widens a span whose ends share a shift over any such slips, within some bounds.
fn with_open_ends(stretches: [Stretch], closed: Span, bounds: Span, edit survey: Survey) -> Span {
  shift = stretches[closed.first].shift
  (start, end) = (max(bounds.first, 1), min(bounds.last + 1, stretches.size - 1))
  var slips = Set<Int>(), span = closed
  for at in start..end {
    if (stretches[at].shift - shift).abs() > survey.comparison.options.search_radius { continue }
    if closed.first <= at <= closed.last or may_have_slipped(stretches, at, shift, edit survey) {
      slips.add(stretches[at].shift)
    }
  }

  for at in start..end {
    if slips.has(stretches[at].shift) {
      span = Span { first: min(span.first, at), last: max(span.last, at) }
    }
  }

  span
}

// True strips push whole rows, and cut through nothing. So it's a sign of a slip if something in a
// stretch stayed behind, if something outside it went along, or if a change is by its strips.
fn may_have_slipped(stretches: [Stretch], at: Int, shift: Int, edit survey: Survey) -> Bool {
  (above, rows, below) = (stretches[at - 1], stretches[at], stretches[at + 1])
  for finding in survey.findings(rows) {
    ends = [finding.area, finding.source().shifted(Offset { dy: shift })]
    if ends.all(end => survey.is_unchanged(end, shift)) { return true }
  }

  if (survey.findings(above) + survey.findings(below)).any(each => each.offset.dy == rows.shift) {
    return true
  }

  gap = survey.comparison.options.merge_gap
  edges = [above.bottom(), rows.top, rows.bottom(), below.top]
  [above, rows, below].flat_map(each => survey.real_changes(each)).any(change => {
    edges.any(edge => change.area.y - gap <= edge <= change.area.bottom() + gap)
  })
}

// Makes a span one stretch, unless some of its stretches were truly pushed. In that case it returns
// the spans between those, which are still to be tried.
fn try_straight(
  edit stretches: List<Stretch>,
  span: Span,
  shift: Int,
  edit survey: Survey,
) -> List<Span> {
  proved require span.first <= span.last
  proved require shift.abs() <= survey.max_row_shift
  proved require are_in_reach(stretches, survey.max_row_shift)
  claim are_in_reach(stretches, survey.max_row_shift)

  trial = laid_straight(stretches, span, shift, survey)
  straight = trial[span.first]
  changes = survey.real_changes(straight)
  left = Leftovers(survey.band(straight), changes)
  parts = span.split(at => {
    rows = stretches[at]
    rows.shift != shift
      and (left.fill_strip(stretches[at - 1], rows)
        or left.fill_strip(rows, stretches[at + 1])
        or left.were_pushed_with(rows, survey.findings(rows)))
  })

  if parts != [span] { return parts }

  inner = span.split(at => [span.first, span.last].has(at) and stretches[at].shift != shift)
  if inner != [span] and is_worse(trial, stretches, span, edit survey) { return inner }
  stretches = trial
  []
}

// Returns the alignment with a span made one stretch. If an end of the span had another shift, the
// strip beyond that end is resized.
fn laid_straight(stretches: [Stretch], span: Span, shift: Int, survey: Survey) -> List<Stretch> {
  proved require shift.abs() <= survey.max_row_shift
  proved require are_in_reach(stretches, survey.max_row_shift)
  proved require span.first <= span.last
  claim are_in_reach(result, survey.max_row_shift)

  (first, last, at) = (stretches[span.first], stretches[span.last], span.first)
  var top = first.top, bottom = last.bottom()
  if first.shift != shift {
    above = stretches[span.first - 1]
    top = above.bottom() + max(shift - above.shift, 0)
  }

  if last.shift != shift {
    below = stretches[span.last + 1]
    bottom = below.top - max(below.shift - shift, 0)
  }

  straight = Stretch { top, height: bottom - top, shift }
  var trial = stretches[..at] + [straight] + stretches[span.last + 1..]
  if last.shift != shift {
    slip_bottom = last.bottom() + max(shift - last.shift, 0)
    lower_strip(edit trial[at], edit trial[at + 1], slip_bottom, survey)
  }

  if first.shift != shift { lower_strip(edit trial[at - 1], edit trial[at], 0, survey) }
  trial
}

// Slides a resized strip down to the row `least_top`, and on until it starts at a row that has
// changed. Otherwise a blank one might have no pixels to count as content.
fn lower_strip(edit above: Stretch, edit below: Stretch, least_top: Int, survey: Survey) {
  width = survey.band(above).area.width
  while below.height > 0 {
    row = Rect(0, above.bottom(), width, 1)
    if row.y >= least_top and not survey.is_unchanged(row, above.shift) { break }
    (above.height, below.top, below.height) = (above.height + 1, below.top + 1, below.height - 1)
  }
}

// Whether resizing a true strip made it meet another, or left more unexplained.
fn is_worse(trial: [Stretch], stretches: [Stretch], span: Span, edit survey: Survey) -> Bool {
  from = max(span.first - 1, 0)
  now = trial.first_items(span.first + 2)[from..]
  was = stretches.first_items(span.last + 2)[from..]
  trial[1..trial.size - 1].any(rows => rows.height == 0)
    or changed_area(now, edit survey) > changed_area(was, edit survey)
}

pub fn changed_area(stretches: [Stretch], edit survey: Survey) -> Int {
  stretches.sum(rows => survey.real_changes(rows).sum(each => each.area.width * each.area.height))
}
