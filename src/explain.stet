// Proposes an explanation for each difference between two pictures.
import ./alignment { Stretch, align_rows, extend }
import ./band { Band }
import ./classify { examine }
import ./geometry { Rect }
import ./grid { Grid }
import ./marks { Marks }
import ./options { Options }
import ./regions { Finding }
import ./shifts { examine_shifted }

pub fn explain(before: Grid, after: Grid, marks: Marks, options: Options) -> List<Finding> {
  aligned = align_rows(before, after, marks, options)
  stretches = straighten(aligned, options.search_radius, rows => {
    examine(Band(before, after, rows, options.color_tolerance), marks, options)
  })

  var findings = strips(before, after, stretches)
  for stretch in stretches {
    if stretch.height == 0 { continue }
    band = Band(before, after, stretch, options.color_tolerance)
    findings.append(
      if band.shift == 0 {
        examine(band, marks, options)
      } else {
        examine_shifted(band, marks, options)
      }
    )
  }

  findings
}

// A button that moves down, with nothing beside it, aligns as a strip inserted above it and another
// removed below. This undoes each such detour whose rows can be explained without strips, by
// moves and smoothing alone.
fn straighten(
  stretches: [Stretch],
  radius: Size,
  findings_in: fn(Stretch) -> List<Finding>,
) -> List<Stretch> {
  var kept = List<Stretch>(), start = 0
  while start < stretches.size {
    end = detour_end(stretches, start, radius)
    if end is some(last) and not needs_strips(stretches[start], stretches[last], findings_in) {
      first = stretches[start]
      extend(edit kept, Stretch { ..first, height: stretches[last].top - first.top })
      start = last
    } else {
      extend(edit kept, stretches[start])
      start += 1
    }
  }

  kept
}

// Finds the next stretch with the same shift. Detours from pushed rows may nest and overlap, so to
// bound the work, those have to stay within the search radius.
fn detour_end(stretches: [Stretch], start: Int, radius: Size) -> Int? {
  for at in start + 1..stretches.size {
    distance = (stretches[at].shift - stretches[start].shift).abs()
    if distance == 0 { return at }
    if distance > radius and stretches[start].shift != 0 { break }
  }

  none
}

fn needs_strips(first: Stretch, last: Stretch, findings_in: fn(Stretch) -> List<Finding>) -> Bool {
  findings_in(Stretch { ..first, height: last.bottom() - first.top }).any(finding => {
    (finding.kind is :content | :color)
      and finding.area.y < last.top
      and finding.area.bottom() > first.bottom()
  })
}

// The rows between the stretches, and the columns that only the wider picture has.
fn strips(before: Grid, after: Grid, stretches: [Stretch]) -> List<Finding> {
  var found = List<Finding>()
  for at in 1..stretches.size {
    (above, below) = (stretches[at - 1], stretches[at])
    (old_top, old_bottom) = (above.bottom() - above.shift, below.top - below.shift)
    found.push(Finding.whole(:inserted, Rect.between(0, above.bottom(), after.width, below.top)))
    found.push(Finding.whole(:removed, Rect.between(0, old_top, before.width, old_bottom)))
  }

  found.push(Finding.whole(:inserted, Rect.between(before.width, 0, after.width, after.height)))
  found.push(Finding.whole(:removed, Rect.between(after.width, 0, before.width, before.height)))
  found.filter(finding => not finding.area.is_empty())
}
