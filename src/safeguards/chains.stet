// Follows ink in pushed rows from twin to twin, until it comes to a pixel that differs.
import ../comparison { Comparison }
import ../regions { Finding }
import ../versions { Version }
import ./links { Account, Links }

pub type Chains {
  pub readonly comparison: Comparison,
  pub readonly findings: [Finding],

  // Only the findings in pushed rows have links.
  pub readonly links: Links,
  panes: [Account],
}

pub fn Chains.new(findings: [Finding], comparison: Comparison, panes: [Account]) -> Chains {
  bounds = comparison.before.bounds().hull(comparison.after.bounds())
  Chains { comparison, findings, links: Links(findings, bounds, each => each.push != 0), panes }
}

// Where a chain ends.
pub type Destination =
  // At a pixel that's counted. `by` is the last finding that it followed, or the one it began at.
  | differing(x: Int, y: Int, by: Int)
  // At a twin that no finding takes anywhere.
  | stayed
  // In an ignored area, in a later pane that says nothing of it, or where it has been before.
  | unseen

// Where a pixel doesn't differ, the other picture has its ink too, and a later pane may say that
// it has it somewhere else. So this goes on to where that ink is said to have come from, or gone
// to.
pub fn Chains.follow(
  self,
  version: Version,
  start_x: Int,
  start_y: Int,
  start: Int,
) -> Destination {
  marks = @comparison.marks
  var x = start_x, y = start_y, by = start, seen = Set<(Int, Int)>()
  while marks[y][x] != :content {
    if not seen.add((x, y)) { return :unseen }
    if marks[y][x] == :masked {
      pane = @panes.last_where(each => each.area.has(x, y)) else return :unseen
      across = pane.way_out(version, x, y) else return :unseen
      (x, y) = (x + across.dx, y + across.dy)
    }

    by = @links.finding_at(version.other(), x, y) else return :stayed
    step = version.other().way_out(@findings[by].offset)
    (x, y) = (x + step.dx, y + step.dy)
  }

  :differing(x, y, by)
}
