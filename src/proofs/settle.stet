// What stays true while the pixels are shared out.
part of settle

spec fn open_count(is_open: [List<Bool>]) -> Int { is_open.sum(row => row.count(each => each)) }

spec fn open_is_content(marks: [List<Mark>], is_open: [List<Bool>]) -> Bool {
  is_open.size == marks.size and every y, row in marks {
    is_open[y].size == row.size and every x, mark in row { mark == :content or not is_open[y][x] }
  }
}

spec fn is_closed(parts: [Rect], is_open: [List<Bool>]) -> Bool {
  every y, row in is_open {
    every x, each in row { not each or not is_in(parts, x, y) }
  }
}

// That many pixels have gone from content to a class.
spec fn left_content(was: [List<Mark>], now: [List<Mark>], class: Mark, count: Int) -> Bool {
  every mark: Mark {
    tally(now, mark) + (if mark == :content { count } else { 0 })
      == tally(was, mark) + (if mark == class { count } else { 0 })
  }
}

// The open pixels of a part that come before (next_x, next_y) have been given a class and counted,
// and nothing else has changed.
spec fn is_marking(
  old_marks: [List<Mark>],
  was_open: [List<Bool>],
  marks: [List<Mark>],
  is_open: [List<Bool>],
  part: Rect,
  class: Mark,
  count: Int,
  next_x: Int,
  next_y: Int,
) -> Bool {
  only_classes_changed(old_marks, marks)
    and open_is_content(old_marks, was_open)
    and open_is_content(marks, is_open)
    and count >= 0
    and open_count(is_open) == open_count(was_open) - count
    and left_content(old_marks, marks, class, count)
    and every y, row in marks {
      every x, mark in row {
        if was_open[y][x] and part.covers(x, y) and (y < next_y or (y == next_y and x < next_x)) {
          not is_open[y][x] and mark == class and count > 0
        } else {
          is_open[y][x] == was_open[y][x] and mark == old_marks[y][x]
        }
      }
    }
}

// Each pixel of a class is either open or counted by a region of that class.
spec fn is_balanced(marks: [List<Mark>], is_open: [List<Bool>], regions: [Region]) -> Bool {
  open_is_content(marks, is_open)
    and every region in regions { region.pixel_count >= 0 }
    and tally(marks, :content) == counted(regions, :content) + open_count(is_open)
    and tally(marks, :color) == counted(regions, :color)
    and tally(marks, :moved) == counted(regions, :moved)
    and tally(marks, :smoothing) == counted(regions, :smoothing)
}

// Each pixel of a class is either open, or belongs to a region whose finding could count it.
spec fn are_all_owned(
  marks: [List<Mark>],
  is_open: [List<Bool>],
  regions: [Region],
  findings: [Finding],
) -> Bool {
  open_is_content(marks, is_open) and regions.size == findings.size and every y, row in marks {
    every x, mark in row {
      mark is :same | :masked or is_open[y][x] or any at, region in regions {
        region.kind.class == mark
          and region.pixel_count > 0
          and region.reaches(x, y)
          and (region.offset != Offset {} or is_in(findings[at].parts, x, y))
      }
    }
  }
}
