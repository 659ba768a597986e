// The real changes that are left when some rows are laid straight, at one shift. They're either
// signs of a true strip, or have nothing to do with it.
import ./alignment { Stretch }
import ./band { Band }
import ./coverage { Coverage }
import ./geometry { Offset, Rect }
import ./groups { Group, runs_where }
import ./moves { ink_of }
import ./regions { Finding }

pub type Leftovers {
  bounds: Rect,
  shift: Int,
  areas: List<Rect>,
  old_ink: Coverage,
  new_ink: Coverage,
}

pub fn Leftovers.new(band: Band, changes: [Finding]) -> Leftovers {
  var old_ink = Coverage(band.area), new_ink = Coverage(band.area)
  for change in changes {
    parts = change.parts.map(part => change.area.overlap(part))
    runs = runs_where(parts, (x, y) => band.has_changed(x, y))
    ink = ink_of(band, Group { area: change.area, runs })
    for run in ink.old_runs { old_ink.add(run) }
    for run in ink.new_runs { new_ink.add(run) }
  }

  areas = changes.map(change => change.area)
  Leftovers { bounds: band.area, shift: band.shift, areas, old_ink, new_ink }
}

// Whether one of them is the very strip between two stretches, as a banner is: it has just those
// rows, and most of their width.
pub fn Leftovers.fill_strip(self, above: Stretch, below: Stretch) -> Bool {
  inserted = Rect.between(0, above.bottom(), @bounds.width, below.top)
  removed = Rect.between(0, above.bottom() - above.shift, @bounds.width, below.top - below.shift)
  @fill(inserted, @new_ink) or @fill(removed.shifted(Offset { dy: @shift }), @old_ink)
}

fn Leftovers.fill(self, strip: Rect, ink: Coverage) -> Bool {
  @areas.any(area => {
    area.y == strip.y
      and area.height == strip.height
      and area.width * 2 > strip.width
      and ink.touches(area)
  })
}

// Whether some of their ink is explained by a stretch's own shift. An unrelated change isn't, since
// it's among that stretch's findings too.
pub fn Leftovers.were_pushed_with(self, rows: Stretch, findings: [Finding]) -> Bool {
  back = Offset { dy: @shift - rows.shift }
  new_place = Rect(0, rows.top, @bounds.width, rows.height)
  old_place = new_place.shifted(back)
  var changed = Coverage(new_place.hull(old_place))
  for finding in findings {
    if finding.kind == :smoothing { continue }
    changed.add(finding.area)
    changed.add(finding.area.shifted(back))
  }

  has_ink_outside(@new_ink, @bounds.overlap(new_place), changed)
    or has_ink_outside(@old_ink, @bounds.overlap(old_place), changed)
}

fn has_ink_outside(ink: Coverage, area: Rect, changed: Coverage) -> Bool {
  not area.all_pixels((x, y) => not ink.has(x, y) or changed.has(x, y))
}
