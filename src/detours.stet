// Takes needless strips out of an alignment.
//
// A column that slips down aligns as a detour: a strip inserted above it, and another removed
// below. Beside a sidebar there may be several, which cut through the column anywhere. So detours
// are judged together, by laying all of their rows straight and looking at what's left unexplained.
import ./alignment { Stretch }
import ./band { Band }
import ./coverage { Coverage }
import ./geometry { Offset, Rect }
import ./groups { Group, runs_where }
import ./moves { ink_of }
import ./regions { Finding }
import ./survey { Survey }

// The stretches `first..=last` of an alignment.
data Span { first: Int, last: Int }

// Returns what's left on either side of each barrier.
fn Span.split(self, is_barrier: fn(Int) -> Bool) -> List<Span> {
  var parts = List<Span>(), first = @first
  for at in @first..=@last + 1 {
    if at <= @last and not is_barrier(at) { continue }
    if first < at { parts.push(Span { first, last: at - 1 }) }
    first = at + 1
  }

  parts
}

pub fn straighten(edit stretches: List<Stretch>, edit survey: Survey) {
  outer_shifts: List<Int> = [0, survey.after.height - survey.before.height]
  for shift in Set.of(outer_shifts + stretches.map(rows => rows.shift)) {
    // Detours may nest and overlap. So to bound the work, those from any shift but the picture's
    // top's and bottom's have to stay within the search radius.
    var pending = Span { first: 0, last: stretches.size - 1 }.split(at => {
      not outer_shifts.has(shift)
        and (stretches[at].shift - shift).abs() > survey.options.search_radius
    })

    // The lowest goes first, so that the others keep their places in the list.
    while pending.pop() is some(part) {
      span = detours_in(stretches, part, shift) else continue
      pending.append(try_straight(edit stretches, span, shift, edit survey))
    }
  }
}

// Narrows a span to the stretches that may belong at one shift, if any of them has another.
fn detours_in(stretches: [Stretch], span: Span, shift: Int) -> Span? {
  within = stretches[span.first..=span.last]
  first = span.first + (try within.find_where(rows => rows.shift == shift))
  last = span.first + (try within.find_last_where(rows => rows.shift == shift))
  if first < last { Span { first, last } } else { none }
}

// Makes a span one stretch, unless some of its stretches were truly pushed. In that case it returns
// the spans between those, which are still to be tried.
fn try_straight(
  edit stretches: List<Stretch>,
  span: Span,
  shift: Int,
  edit survey: Survey,
) -> List<Span> {
  top = stretches[span.first].top
  straight = Stretch { top, height: stretches[span.last].bottom() - top, shift }
  changes = survey.real_changes(straight)
  left = Leftovers(survey.band(straight), changes)
  parts = span.split(at => {
    rows = stretches[at]
    rows.shift != shift
      and (left.fill_strip(stretches[at - 1], rows)
        or left.fill_strip(rows, stretches[at + 1])
        or left.were_pushed_with(rows, survey.findings(rows)))
  })

  if parts != [span] { return parts }
  stretches.remove_range(span.first, span.last)
  stretches[span.first] = straight
  []
}

// The real changes that are left when some rows are laid straight, at one shift. They're either
// signs of a true strip, or have nothing to do with it.
type Leftovers { width: Size, shift: Int, areas: List<Rect>, old_ink: Coverage, new_ink: Coverage }

fn Leftovers.new(band: Band, changes: [Finding]) -> Leftovers {
  var old_ink = Coverage(band.area), new_ink = Coverage(band.area)
  for change in changes {
    parts = change.parts.map(part => change.area.overlap(part))
    runs = runs_where(parts, (x, y) => band.has_changed(x, y))
    ink = ink_of(band, Group { area: change.area, runs })
    for run in ink.old_runs { old_ink.add(run) }
    for run in ink.new_runs { new_ink.add(run) }
  }

  areas = changes.map(change => change.area)
  Leftovers { width: band.area.width, shift: band.shift, areas, old_ink, new_ink }
}

// Whether one of them is the very strip between two stretches, as a banner is: it has just those
// rows, and most of their width.
fn Leftovers.fill_strip(self, above: Stretch, below: Stretch) -> Bool {
  inserted = Rect.between(0, above.bottom(), @width, below.top)
  removed = Rect.between(0, above.bottom() - above.shift, @width, below.top - below.shift)
  @fill(inserted, @new_ink) or @fill(removed.shifted(Offset { dy: @shift }), @old_ink)
}

fn Leftovers.fill(self, strip: Rect, ink: Coverage) -> Bool {
  @areas.any(area => {
    area.y == strip.y
      and area.height == strip.height
      and area.width * 2 > strip.width
      and ink.touches(area)
  })
}

// Whether some of their ink is explained by a stretch's own shift. An unrelated change isn't, since
// it's among that stretch's findings too.
fn Leftovers.were_pushed_with(self, rows: Stretch, findings: [Finding]) -> Bool {
  back = Offset { dy: @shift - rows.shift }
  new_place = Rect(0, rows.top, @width, rows.height)
  old_place = new_place.shifted(back)
  var changed = Coverage(new_place.hull(old_place))
  for finding in findings {
    if finding.kind == :smoothing { continue }
    changed.add(finding.area)
    changed.add(finding.area.shifted(back))
  }

  not (new_place.all_pixels((x, y) => not @new_ink.has(x, y) or changed.has(x, y))
    and old_place.all_pixels((x, y) => not @old_ink.has(x, y) or changed.has(x, y)))
}
