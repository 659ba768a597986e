// The classified rectangles of a report, and how the differing pixels are shared out among them.
import ./geometry { Offset, Rect }
import ./groups { Group }
import ./marks { Mark, Marks }

// What happened in a region, and the class that its pixels are counted in. A pixel that two regions
// could count goes to the kind that's listed first.
pub table Kind | class: Mark {
  content      | :content
  inserted     | :content
  removed      | :content
  color        | :color
  moved        | :moved
  smoothing    | :smoothing
}

pub data Region {
  kind: Kind,

  // Where it is in the second picture, or for a `:removed` one, where it was in the first.
  area: Rect,

  // How far it is from where it was in the first picture.
  offset: Offset,

  // How many differing pixels it counts. No other region counts them.
  pixel_count: Int,
}

// Where the region was in the first picture.
pub fn Region.source(self) -> Rect { @area.shifted(@offset.reversed()) }

// A proposed region. It explains the pixels of its parts, both where they are and where they were.
pub data Finding { kind: Kind, area: Rect, offset: Offset, parts: List<Rect> }

pub fn Finding.whole(kind: Kind, area: Rect, offset: Offset = Offset {}) -> Finding {
  Finding { kind, area, offset, parts: [area] }
}

pub fn Finding.of(kind: Kind, take group: Group) -> Finding {
  Finding { kind, area: group.area, offset: Offset {}, parts: group.runs }
}

// Gives each differing pixel that isn't masked to one finding, and marks it with that one's class.
// Returns the findings that got any, in reading order.
pub fn settle(edit marks: Marks, findings: [Finding]) -> List<Region> {
  var is_open = marks.map(row => row.map(mark => mark == :content))
  var regions = List<Region>()
  for finding in findings {
    var pixel_count = 0
    for part in finding.parts {
      for end in [part, part.shifted(finding.offset.reversed())] {
        pixel_count += assign(edit marks, edit is_open, end, finding.kind)
      }
    }

    regions.push(Region {
      kind: finding.kind,
      area: finding.area,
      offset: finding.offset,
      pixel_count,
    })
  }

  regions.retain(region => region.pixel_count > 0)
  regions.sort_by(region => (region.area.y, region.area.x))
  regions
}

// Marks the pixels of an area that no region has counted yet, and returns how many there were.
fn assign(edit marks: Marks, edit is_open: List<List<Bool>>, area: Rect, kind: Kind) -> Int {
  var count = 0
  for y in area.y..area.bottom() {
    for x in area.x..area.right() {
      if is_open[y][x] {
        is_open[y][x] = false
        marks[y][x] = kind.class
        count += 1
      }
    }
  }

  count
}
