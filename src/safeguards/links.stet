// Looks up the finding that ties a pixel of one picture to a pixel of the other.
import ../geometry { Offset, Rect }
import ../regions { Finding }
import ../versions { Version }

// Content ties nothing, and so has no finding.
data Link { left: Int, right: Int, finding: Int? }

// Each row has the links that cross it. The first that has a pixel is the one that counts.
pub type Links { top: Int, old_rows: List<List<Link>>, new_rows: List<List<Link>> }

pub fn Links.new(findings: [Finding], bounds: Rect, is_wanted: fn(Finding) -> Bool) -> Links {
  rows = List.filled(bounds.height, List<Link>())
  var links = Links { top: bounds.y, old_rows: rows, new_rows: rows }

  // A block may lie within the area of a change, and a real change within that of smoothing.
  order = List
    .filled_by(findings.size, at => at)
    .filter(at => is_wanted(findings[at]))
    .sorted_by(at => (not findings[at].is_moved_block(), Int(findings[at].kind)))

  for at in order {
    finding: Int? = if findings[at].kind == :content { none } else { at }
    add(edit links.old_rows, bounds.y, findings[at].source(), finding)
    add(edit links.new_rows, bounds.y, findings[at].area, finding)
  }

  links
}

fn add(edit rows: List<List<Link>>, top: Int, area: Rect, finding: Int?) {
  for y in area.y..area.bottom() {
    rows[y - top].push(Link { left: area.x, right: area.right(), finding })
  }
}

// Returns its index among the findings.
pub fn Links.finding_at(self, version: Version, x: Int, y: Int) -> Int? {
  row = if version == :old { @old_rows[y - @top][..] } else { @new_rows[y - @top][..] }
  link = try row.first_where(each => each.left <= x < each.right)
  link.finding
}

// What a later pane finds in the part of it that lies over the pictures.
pub type Account { pub readonly area: Rect, pub readonly findings: List<Finding>, links: Links }

pub fn Account.new(area: Rect, take findings: List<Finding>) -> Account {
  links = Links(findings, area, each => each.kind is not (:inserted | :removed))
  Account { area, findings, links }
}

// The way from a pixel of one picture to the one that the pane ties it to.
pub fn Account.way_out(self, version: Version, x: Int, y: Int) -> Offset? {
  version.way_out(@findings[try @links.finding_at(version, x, y)].offset)
}
