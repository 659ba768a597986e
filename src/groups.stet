// Gathers pixels that are near each other into groups.
//
// A set of pixels is kept as runs: rectangles one pixel tall, in reading order.
import graph { UnionFind }
import ./geometry { Rect, nowhere }

// `area` is the smallest rectangle around the runs.
pub data Group { area: Rect, runs: List<Rect> }

// It has some of these runs and no others, and its area is around them.
pub spec fn Group.is_made_of(self, runs: [Rect]) -> Bool {
  @runs.size > 0 and every run in @runs { runs.has(run) and @area.includes(run) }
}

pub fn pixel_count(runs: [Rect]) -> Int { runs.sum(run => run.width) }

// Returns the pixels of some areas that pass a test, as runs.
pub fn runs_where(areas: [Rect], is_wanted: fn(Int, Int) -> Bool) -> List<Rect> {
  var runs = List<Rect>()
  for area in areas {
    end = area.right()
    for y in area.y..area.bottom() {
      var x = area.x
      while x < end {
        start = x
        while x < end and is_wanted(x, y) { x += 1 }
        if x > start { runs.push(Rect(start, y, x - start, 1)) }
        x += 1
      }
    }
  }

  runs
}

// Adds a pixel that comes after all the others in reading order.
pub inline fn add_pixel(edit runs: List<Rect>, x: Int, y: Int) {
  if edit runs.last() is some(last) and last.y == y and last.right() == x {
    last.width += 1
  } else {
    runs.push(Rect(x, y, 1, 1))
  }
}

// Two pixels share a group if at most `gap` columns and at most `gap` rows lie between them. The
// groups come in the order of their first pixels.
pub fn group_runs(runs: [Rect], gap: Size) -> List<Group> {
  // No run is made up or lost.
  claim every group in result { group.is_made_of(runs) }
  claim every run in runs {
    any group in result { group.area.includes(run) }
  }

  claim result.sum(group => group.runs.sum(run => run.width)) == runs.sum(run => run.width)

  var sets = link_runs(runs, gap)
  var groups = Map<Int, Group>()
  for i, run in runs {
    invariant every _, group in groups { group.is_made_of(runs) }

    groups.get_or_insert(sets.find(i), Group { area: nowhere, runs: [] }).add(run)
  }

  groups.values()
}

fn Group.add(edit self, run: Rect) {
  claim @runs == old @runs + [run] and @area.includes(run) and @area.includes(old @area)
  claim every each in @runs {
    if (old @area).includes(each) { @area.includes(each) }
  }

  @area = @area.hull(run)
  @runs.push(run)
}

// Only the lowest run so far in each column is looked at. Any above it that's near enough has been
// linked to it already. So the work for a row depends on its width, and not on the gap.
fn link_runs(runs: [Rect], gap: Size) -> UnionFind {
  bounds = Rect.around(runs)
  var sets = UnionFind.new(), lowest: List<Int?> = List.filled(bounds.width, none), end = 0
  for i, run in runs {
    left = run.x - bounds.x
    joins_last = i > 0 and runs[i - 1].y == run.y and run.x <= runs[i - 1].right() + gap
    if joins_last { _ = sets.union(i - 1, i) }

    // A run that joins the last one carries on from where that one's search ended.
    start = if joins_last { end } else { max(left - gap - 1, 0) }
    end = min(left + run.width + gap + 1, bounds.width)
    var linked = i
    for column in start..end {
      other = lowest[column] else continue
      if other == linked or run.y - runs[other].y > gap + 1 { continue }
      _ = sets.union(other, i)
      linked = other
    }

    lowest[left..left + run.width].fill(i)
  }

  sets
}

// Finds groups by where their pixels are. Each row has its runs from left to right.
pub type GroupIndex { top: Int, rows: List<List<GroupRun>> }

data GroupRun { left: Int, right: Int, group: Int }

pub fn GroupIndex.new(bounds: Rect, groups: [Group]) -> GroupIndex {
  var rows = List.filled(bounds.height, List<GroupRun>())
  for group, each in groups {
    for run in each.runs {
      rows[run.y - bounds.y].push(GroupRun { left: run.x, right: run.right(), group })
    }
  }

  for edit row in rows { row.sort_by_int(run => run.left) }
  GroupIndex { top: bounds.y, rows }
}

// The groups that have a pixel in an area. They may be listed more than once.
pub fn GroupIndex.within(self, area: Rect) -> List<Int> {
  var found = List<Int>()
  for y in area.y..area.bottom() {
    row = @rows[y - @top]
    for run in row[row.partition_point(each => each.right <= area.x)..] {
      if run.left >= area.right() { break }
      if found.last() != run.group { found.push(run.group) }
    }
  }

  found
}
