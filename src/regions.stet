// The classified rectangles of a report, and how the differing pixels are shared out among them.
import ./band { Band }
import ./geometry { Offset, Rect }
import ./grid { Grid }
import ./groups { group_runs, pixel_count, runs_where }
import ./marks { Mark, Marks, only_classes_changed }
import ./options { Options }
import ./rules { goes_at_most, matches_at }

// What happened in a region, and the class that its pixels are counted in. A pixel that two regions
// could count goes to the kind that's listed first.
pub table Kind | class: Mark {
  content      | :content
  inserted     | :content
  removed      | :content
  color        | :color
  moved        | :moved
  smoothing    | :smoothing
}

pub data Region {
  kind: Kind,

  // Where it is in the second picture, or for a `:removed` one, where it was in the first.
  area: Rect,

  // How far it is from where it was in the first picture.
  offset: Offset,

  // How many differing pixels it counts, where it is and where it was. No other region counts them.
  pixel_count: Int,
}

pub Region is Shown {
  fn text(self) -> Text {
    movement = if @offset == Offset {} { "" } else { ", offset ({@offset.dx}, {@offset.dy})" }
    "{@kind}: {@area}{movement}, {@pixel_count.with_noun("pixel", "pixels")}"
  }
}

// Where the region was in the first picture.
pub fn Region.source(self) -> Rect { @area.shifted(@offset.reversed()) }

// A proposed region, whose parts are the positions that it explains. If it has an offset, it also
// takes what no finding's parts explain in its area and its source.
pub data Finding {
  kind: Kind,
  area: Rect,
  offset: Offset,
  parts: List<Rect> = [],

  // Pushed rows can land on others just like them, or on a strip, so a change may have no differing
  // pixels of its own. A notable one is reported all the same, unless it was ignored.
  is_notable: Bool = true,
}

pub fn Finding.whole(kind: Kind, area: Rect) -> Finding {
  Finding { kind, area, offset: Offset {}, parts: [area] }
}

pub fn Finding.source(self) -> Rect { @area.shifted(@offset.reversed()) }

// A move has gone somewhere and matches there. Nothing goes further than its rows were pushed, but
// for a move's search radius. With alignment off, a strip is only what one picture lacks.
pub spec fn is_sound(
  kind: Kind,
  area: Rect,
  offset: Offset,
  before: Grid,
  after: Grid,
  options: Options,
) -> Bool {
  if kind == :moved {
    offset != Offset {}
      and goes_at_most(offset, options.search_radius, options.search_radius + options.max_row_shift)
      and matches_at(before, after, area, offset, options.color_tolerance)
  } else if kind is :inserted | :removed {
    offset == Offset {}
      and (options.max_row_shift > 0
        or area.x >= min(before.width, after.width)
        or area.y >= min(before.height, after.height))
  } else {
    goes_at_most(offset, 0, options.max_row_shift)
  }
}

pub spec fn are_sound(findings: [Finding], before: Grid, after: Grid, options: Options) -> Bool {
  every each in findings {
    is_sound(each.kind, each.area, each.offset, before, after, options)
  }
}

// The same, for what was found within one band of rows. If those were pushed, a move may have
// undone that.
pub spec fn Finding.suits(self, band: Band, radius: Int) -> Bool {
  if @kind == :moved {
    (@offset != Offset {} or band.shift != 0)
      and @offset.dx.abs() <= radius
      and (@offset.dy - band.shift).abs() <= radius
      and matches_at(band.before, band.after, @area, @offset, band.tolerance)
  } else {
    @kind is :content | :color | :smoothing and @offset.dx == 0 and @offset.dy == band.shift
  }
}

// Gives each differing pixel that isn't masked to one region, and marks it with that one's class.
// Returns the regions in reading order.
pub fn settle(edit marks: Marks, take findings: List<Finding>, merge_gap: Size) -> List<Region> {
  claim every region in result {
    (region.kind == :content and region.offset == Offset {}) or any finding in old findings {
      finding.kind == region.kind
        and finding.area == region.area
        and finding.offset == region.offset
    }
  }

  claim only_classes_changed(old marks, marks)

  findings.sort_by_int(finding => Int(finding.kind))
  var is_counted = marks.map(row => List.filled(row.size, false))
  var regions = findings.map(each => Region {
    kind: each.kind,
    area: each.area,
    offset: each.offset,
    pixel_count: 0,
  })

  for at, edit region in regions {
    for part in findings[at].parts { region.count_in(part, edit marks, edit is_counted) }
  }

  for edit region in regions {
    if region.offset == Offset {} { continue }
    for end in [region.area, region.source()] { region.count_in(end, edit marks, edit is_counted) }
  }

  var reported = unexplained(marks, is_counted, merge_gap)
  for at, region in regions {
    if region.pixel_count > 0 or (findings[at].is_notable and not region.touches_mask(marks)) {
      reported.push(region)
    }
  }

  reported.sorted_by(region => (region.area.y, region.area.x))
}

fn Region.touches_mask(self, marks: Marks) -> Bool {
  [@area, @source()].any(end => not end.all_pixels((x, y) => marks[y][x] != :masked))
}

// What no finding explains is still marked as content, such as the extra length of a fixed sidebar
// on a page that grew.
fn unexplained(marks: Marks, is_counted: [List<Bool>], merge_gap: Size) -> List<Region> {
  everything = Rect(0, 0, marks[0].size, marks.size)
  runs = runs_where([everything], (x, y) => marks[y][x] == :content and not is_counted[y][x])
  group_runs(runs, merge_gap).map(group => {
    Region {
      kind: :content,
      area: group.area,
      offset: Offset {},
      pixel_count: pixel_count(group.runs),
    }
  })
}

// Counts and marks the pixels of a part that no region has counted yet.
fn Region.count_in(edit self, part: Rect, edit marks: Marks, edit is_counted: List<List<Bool>>) {
  require @area.encloses(part) or @source().encloses(part)

  claim only_classes_changed(old marks, marks)

  for y in part.y..part.bottom() {
    for x in part.x..part.right() {
      if marks[y][x] != :content or is_counted[y][x] { continue }
      is_counted[y][x] = true
      marks[y][x] = @kind.class
      @pixel_count += 1
    }
  }
}
