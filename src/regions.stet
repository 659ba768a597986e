// The classified rectangles of a report, and the findings that they come from.
import ./band { Band }
import ./comparison { Comparison }
import ./geometry { Offset, Rect, is_in }
import ./grid { Grid }
import ./marks { Mark }
import ./options { Options }
import ./rules { goes_at_most, matches_at }
import ./soft_edges { are_smoothed }

// What happened in a region, and the class that its pixels are counted in. A pixel that two regions
// could count goes to the kind that's listed first.
pub table Kind | class: Mark {
  content      | :content
  inserted     | :content
  removed      | :content
  color        | :color
  moved        | :moved
  smoothing    | :smoothing
}

pub data Region {
  kind: Kind,

  // Where it is in the second picture, or for a `:removed` one, where it was in the first.
  area: Rect,

  // How far it is from where it was in the first picture.
  offset: Offset,

  // How many differing pixels it counts, where it is and where it was. No other region counts them.
  pixel_count: Int,
}

pub Region is Shown {
  fn text(self) -> Text {
    movement = if @offset == Offset {} { "" } else { ", offset ({@offset.dx}, {@offset.dy})" }
    "{@kind}: {@area}{movement}, {@pixel_count.with_noun("pixel", "pixels")}"
  }
}

// Where the region was in the first picture.
pub fn Region.source(self) -> Rect { @area.shifted(@offset.reversed()) }

// From top to bottom, and then from left to right. Those at the same corner keep their order.
pub fn in_reading_order(regions: [Region]) -> List<Region> {
  regions.sorted_by(region => (region.area.y, region.area.x))
}

// Whether a position is where the region is, or where it was.
pub spec fn Region.reaches(self, x: Int, y: Int) -> Bool {
  @area.covers(x, y) or @area.covers(x + @offset.dx, y + @offset.dy)
}

pub spec fn is_in_region(regions: [Region], class: Mark, x: Int, y: Int) -> Bool {
  any region in regions { region.kind.class == class and region.reaches(x, y) }
}

// The same, for a region that has an offset.
pub spec fn is_in_pushed_region(regions: [Region], class: Mark, x: Int, y: Int) -> Bool {
  any region in regions {
    region.kind.class == class and region.offset != Offset {} and region.reaches(x, y)
  }
}

// How many pixels some regions count in a class.
pub spec fn counted(regions: [Region], class: Mark) -> Int {
  regions.sum(region => if region.kind.class == class { region.pixel_count } else { 0 })
}

// A proposed region, whose parts are the positions that it explains. If it has an offset, it also
// takes what no finding's parts explain in its area and its source.
pub data Finding {
  kind: Kind,
  area: Rect,
  offset: Offset,
  parts: List<Rect> = [],

  // How far down its rows were pushed. Only a move's offset may have more than that in it.
  push: Int = 0,

  // Pushed rows can land on others just like them, or on a strip, so a change may have no differing
  // pixels of its own. A notable one is reported all the same, unless it was ignored.
  is_notable: Bool = true,
}

pub fn Finding.whole(kind: Kind, area: Rect) -> Finding {
  Finding { kind, area, offset: Offset {}, parts: [area] }
}

pub fn Finding.source(self) -> Rect { @area.shifted(@offset.reversed()) }

// Pushed rows have moved too, but have no parts.
pub fn Finding.is_moved_block(self) -> Bool { @kind == :moved and not @parts.is_empty() }

// A move has gone somewhere and matches there. Nothing goes further than its rows were pushed, but
// for a move's search radius. With alignment off, a strip is only what one picture lacks.
pub spec fn is_sound(
  kind: Kind,
  area: Rect,
  offset: Offset,
  before: Grid,
  after: Grid,
  options: Options,
) -> Bool {
  if kind == :moved {
    offset != Offset {}
      and goes_at_most(offset, options.search_radius, options.search_radius + options.max_row_shift)
      and matches_at(before, after, area, offset, options.color_tolerance)
  } else if kind is :inserted | :removed {
    offset == Offset {}
      and (options.max_row_shift > 0
        or area.x >= min(before.width, after.width)
        or area.y >= min(before.height, after.height))
  } else {
    goes_at_most(offset, 0, options.max_row_shift)
  }
}

pub spec fn are_sound(findings: [Finding], comparison: Comparison, max_row_shift: Size) -> Bool {
  limits = Options {
    color_tolerance: comparison.tolerance,
    search_radius: comparison.options.search_radius,
    max_row_shift,
  }

  every each in findings {
    is_sound(each.kind, each.area, each.offset, comparison.before, comparison.after, limits)
      and each.push.abs() <= max_row_shift
      and each.holds_its_parts()
      and each.hides_no_change_in(comparison)
  }
}

pub spec fn Finding.hides_no_change_in(self, comparison: Comparison) -> Bool {
  Comparison { before, after, tolerance, options, .. } = comparison
  @hides_no_change(before, after, tolerance, options.smoothing_strength)
}

// Smoothing is only found if it's turned on, and in rows that stayed put, only in smoothed pixels.
pub spec fn Finding.hides_no_change(
  self,
  before: Grid,
  after: Grid,
  tolerance: Int,
  strength: Int,
) -> Bool {
  @kind != :smoothing
    or (strength > 0
      and (@offset != Offset {} or are_smoothed(@parts, before, after, tolerance, strength)))
}

// Like `is_sound`, for what was found within one band of rows. If those were pushed, a move may
// have undone that, and so have no offset.
pub spec fn Finding.suits(self, band: Band, radius: Int) -> Bool {
  @push == band.shift
    and if @kind == :moved {
      (@offset != Offset {} or band.shift != 0)
        and @offset.dx.abs() <= radius
        and (@offset.dy - band.shift).abs() <= radius
        and matches_at(band.before, band.after, @area, @offset, band.tolerance)
    } else {
      @kind is :content | :color | :smoothing and @offset.dx == 0 and @offset.dy == band.shift
    }
}

pub spec fn Finding.gives(self, region: Region) -> Bool {
  @kind == region.kind and @area == region.area and @offset == region.offset
}

// A real change is one that moves and smoothing don't explain.
pub spec fn Finding.is_real(self) -> Bool { @kind.class is :content | :color }

// One of its pixels is marked as content.
pub spec fn Finding.has_content(self, marks: [List<Mark>]) -> Bool {
  any y, row in marks {
    any x, mark in row { mark == :content and is_in(@parts, x, y) }
  }
}

// If it's a real change, none of its pixels is marked as moved or smoothing.
pub spec fn Finding.keeps_its_pixels(self, marks: [List<Mark>]) -> Bool {
  not @is_real() or every y, row in marks {
    every x, mark in row { mark is not (:moved | :smoothing) or not is_in(@parts, x, y) }
  }
}

// Each part is within its area, or within its source.
pub spec fn Finding.holds_its_parts(self) -> Bool { are_in_either_place(@parts, @area, @offset) }

pub spec fn are_in_either_place(parts: [Rect], area: Rect, offset: Offset) -> Bool {
  every part in parts { area.includes(part) or area.includes_shifted(part, offset) }
}
