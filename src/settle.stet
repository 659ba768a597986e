// Shares out the differing pixels among the findings, which makes regions of them. A pixel is
// "open" if it differs, isn't masked, and has no region yet.
part proofs/settle

import ./geometry { Offset, Rect, is_in }
import ./groups { add_pixel, group_runs, pixel_count }
import ./marks { Mark, Marks, are_unsorted, only_classes_changed, tally }
import ./regions {
  Finding, Region, are_in_either_place, counted, in_reading_order, is_in_pushed_region,
  is_in_region,
}

// Gives each differing pixel that isn't masked to one region, and marks it with that one's class.
// Returns the regions in reading order.
pub fn settle(edit marks: Marks, take findings: List<Finding>, merge_gap: Size) -> List<Region> {
  proved require are_unsorted(marks) and every finding in findings { finding.holds_its_parts() }

  claim only_classes_changed(old marks, marks)
  claim every class: Mark {
    class is :same | :masked or counted(result, class) == tally(marks, class)
  }

  claim every region in result {
    (region.kind == :content and region.offset == Offset {})
      or any finding in old findings { finding.gives(region) }
  }

  claim every y, row in marks {
    every x, mark in row { mark is :same | :masked or is_in_region(result, mark, x, y) }
  }

  claim every y, row in marks {
    every x, mark in row {
      if mark == :smoothing {
        is_in_pushed_region(result, mark, x, y) or any finding in old findings {
          finding.kind == :smoothing and finding.offset == Offset {} and is_in(finding.parts, x, y)
        }
      }
    }
  }

  // No move or smoothing takes a pixel from a real change.
  claim every finding in old findings { finding.keeps_its_pixels(marks) }

  findings.sort_by_int(finding => Int(finding.kind))
  (regions, is_open) = share_out(edit marks, findings)
  reported = unexplained(is_open, merge_gap) + worth_reporting(regions, findings, marks)
  in_reading_order(reported)
}

// Returns a region for each finding, and the pixels that are still open.
fn share_out(edit marks: Marks, findings: [Finding]) -> (List<Region>, List<List<Bool>>) {
  proved require are_unsorted(marks) and every finding in findings { finding.holds_its_parts() }
  proved require every at in 1..findings.size {
    findings[at - 1].is_real() or not findings[at].is_real()
  }

  claim only_classes_changed(old marks, marks)
  claim is_balanced(marks, result.1, result.0)
    and are_all_owned(marks, result.1, result.0, findings)
  claim every at, finding in findings { finding.gives(result.0[at]) }
  claim every finding in findings { finding.keeps_its_pixels(marks) }

  var is_open = marks.map(row => row.map(mark => mark == :content))
  var regions = findings.map(each => Region {
    kind: each.kind,
    area: each.area,
    offset: each.offset,
    pixel_count: 0,
  })

  for at, finding in findings {
    // Each pixel of a class is either still open, or counted by one region.
    invariant is_balanced(marks, is_open, regions)
    invariant are_all_owned(marks, is_open, regions, findings)
    invariant every done in findings[..at] {
      is_closed(done.parts, is_open) and done.keeps_its_pixels(marks)
    }

    invariant if at == 0 or findings[at - 1].is_real() {
      every row in marks {
        every mark in row { mark is not (:moved | :smoothing) }
      }
    }

    count_in(finding.parts, at, edit regions, edit marks, edit is_open)
  }

  for at, finding in findings {
    invariant are_all_owned(marks, is_open, regions, findings)
    invariant every done in findings {
      is_closed(done.parts, is_open) and done.keeps_its_pixels(marks)
    }

    if finding.offset == Offset {} { continue }
    count_in([finding.area, finding.source()], at, edit regions, edit marks, edit is_open)
  }

  (regions, is_open)
}

// Gives the region `at` the pixels of some parts that are still open, and marks them.
fn count_in(
  parts: [Rect],
  at: Int,
  edit regions: List<Region>,
  edit marks: Marks,
  edit is_open: List<List<Bool>>,
) {
  proved require 0 <= at < regions.size
    and are_in_either_place(parts, regions[at].area, regions[at].offset)
  proved require is_balanced(marks, is_open, regions)

  claim is_balanced(marks, is_open, regions)
  claim only_classes_changed(old marks, marks)
  claim regions.size == (old regions).size and every i, was in old regions {
    regions[i] == if i == at { Region { ..was, pixel_count: regions[i].pixel_count } } else { was }
  }

  claim every i, was in old regions { regions[i].pixel_count >= was.pixel_count }
  claim every y, row in marks {
    every x, mark in row {
      if (old is_open)[y][x] and is_in(parts, x, y) {
        not is_open[y][x] and mark == regions[at].kind.class and regions[at].pixel_count > 0
      } else {
        is_open[y][x] == (old is_open)[y][x] and mark == (old marks)[y][x]
      }
    }
  }

  class = regions[at].kind.class
  for part in parts {
    regions[at].pixel_count += mark_open_pixels(part, class, edit marks, edit is_open)
  }
}

// Returns how many it marked.
fn mark_open_pixels(
  part: Rect,
  class: Mark,
  edit marks: Marks,
  edit is_open: List<List<Bool>>,
) -> Int {
  proved require class is not (:same | :masked) and open_is_content(marks, is_open)

  claim is_marking(
    old marks,
    old is_open,
    marks,
    is_open,
    part,
    class,
    result,
    part.x,
    part.y + part.height,
  )

  var count = 0
  for y in part.y..part.bottom() {
    for x in part.x..part.right() {
      invariant is_marking(old marks, old is_open, marks, is_open, part, class, count, x, y)

      if not is_open[y][x] { continue }
      is_open[y][x] = false
      marks[y][x] = class
      count += 1
    }
  }

  count
}

fn worth_reporting(regions: [Region], findings: [Finding], marks: Marks) -> List<Region> {
  proved require every region in regions { region.pixel_count >= 0 }

  claim every region in result { regions.has(region) }
  claim every region in regions { region.pixel_count == 0 or result.has(region) }
  claim every class: Mark { counted(result, class) == counted(regions, class) }

  var reported = List<Region>()
  for at, region in regions {
    if region.pixel_count > 0 or (findings[at].is_notable and not touches_mask(region, marks)) {
      reported.push(region)
    }
  }

  reported
}

fn touches_mask(region: Region, marks: Marks) -> Bool {
  [region.area, region.source()].any(end => not end.all_pixels((x, y) => marks[y][x] != :masked))
}

// What no finding explains is still marked as content, such as the extra length of a fixed sidebar
// on a page that grew.
fn unexplained(is_open: [List<Bool>], merge_gap: Size) -> List<Region> {
  claim every y, row in is_open {
    every x, each in row { not each or is_in_region(result, :content, x, y) }
  }

  claim every region in result { region.kind == :content and region.offset == Offset {} }
  claim every class: Mark {
    counted(result, class) == if class == :content { open_count(is_open) } else { 0 }
  }

  var runs = List<Rect>()
  for y, row in is_open {
    invariant runs.sum(run => run.width) == open_count(is_open[..y])

    invariant every done, above in is_open[..y] {
      every x, each in above { not each or is_in(runs, x, done) }
    }

    runs.append(open_runs(row, y))
  }

  group_runs(runs, merge_gap).map(group => {
    Region {
      kind: :content,
      area: group.area,
      offset: Offset {},
      pixel_count: pixel_count(group.runs),
    }
  })
}

fn open_runs(row: [Bool], y: Int) -> List<Rect> {
  claim every x, is_open in row { not is_open or is_in(result, x, y) }
  claim result.sum(run => run.width) == row.count(is_open => is_open)

  var runs = List<Rect>()
  for x, is_open in row {
    invariant every run in runs { run.height == 1 }

    if is_open { add_pixel(edit runs, x, y) }
  }

  runs
}
