// Explains a band that a strip has pushed up or down. Whatever in it also changed is cut out, so
// that the rest can be called moved.
import ./band { Band }
import ./coverage { Coverage }
import ./geometry { Offset, Rect }
import ./groups { runs_where }
import ./regions { Finding }
import ./rules { matches_at }

pub fn explain_shifted(band: Band, take findings: List<Finding>) -> List<Finding> {
  claim every finding in result {
    finding.offset != Offset {}
      and ((old findings).has(finding)
        or (finding.kind == :moved and finding.suits(band, 0) and finding.parts.is_empty()))
  }

  // The blank pieces come last, so that they seldom have anything left to count.
  pieces = unchanged_areas(band, findings).map(area => {
    is_notable = not is_blank(band, area)
    Finding { kind: :moved, area, offset: band.offset(), push: band.shift, is_notable }
  })

  findings.append(pieces.sorted_by(piece => not piece.is_notable))

  // A move that undoes the push is something that stayed where it was.
  findings.retain(finding => finding.offset != Offset {})
  findings
}

// What's left of a band once its findings are cut out.
fn unchanged_areas(band: Band, findings: [Finding]) -> List<Rect> {
  claim every area in result {
    matches_at(band.before, band.after, area, band.offset(), band.tolerance)
  }

  var changed = Coverage(band.area)
  for finding in findings {
    changed.add(finding.area)
    changed.add(finding.source().shifted(band.offset()))
  }

  // The findings should cover every change. The second test keeps the claim from resting on that.
  runs = runs_where([band.area], (x, y) => not changed.has(x, y) and not band.has_changed(x, y))
  prove every run in runs {
    matches_at(band.before, band.after, run, band.offset(), band.tolerance)
  }

  stack(runs)
}

// Joins runs that lie exactly on top of each other into rectangles.
fn stack(runs: [Rect]) -> List<Rect> {
  claim every piece in result {
    every y in piece.y..piece.y + piece.height {
      any run in runs {
        run.x == piece.x and run.width == piece.width and run.y <= y < run.y + run.height
      }
    }
  }

  var pieces = List<Rect>()
  for run in runs.sorted_by(each => (each.x, each.width)) {
    if edit pieces.last() is some(last) and run == Rect(last.x, last.bottom(), last.width, 1) {
      last.height += 1
    } else {
      pieces.push(run)
    }
  }

  pieces
}

fn is_blank(band: Band, area: Rect) -> Bool {
  corner = band.new_color(area.x, area.y)
  area.all_pixels((x, y) => band.are_alike(band.new_color(x, y), corner))
}
