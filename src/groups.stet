// Gathers pixels that are near each other into groups.
//
// A set of pixels is kept as runs: rectangles one pixel tall, in reading order.
import graph { UnionFind }
import ./geometry { Rect, nowhere }

// `area` is the smallest rectangle around the runs.
pub data Group { area: Rect, runs: List<Rect> }

// It has some of these runs and no others, and its area is around them.
pub spec fn Group.is_made_of(self, runs: [Rect]) -> Bool {
  @runs.size > 0 and every run in @runs { runs.has(run) and @area.includes(run) }
}

pub fn pixel_count(runs: [Rect]) -> Int { runs.sum(run => run.width) }

// Returns the pixels of some areas that pass a test, as runs.
pub fn runs_where(areas: [Rect], is_wanted: fn(Int, Int) -> Bool) -> List<Rect> {
  var runs = List<Rect>()
  for area in areas {
    end = area.right()
    for y in area.y..area.bottom() {
      var x = area.x
      while x < end {
        start = x
        while x < end and is_wanted(x, y) { x += 1 }
        if x > start { runs.push(Rect(start, y, x - start, 1)) }
        x += 1
      }
    }
  }

  runs
}

// Adds a pixel that comes after all the others in reading order.
pub inline fn add_pixel(edit runs: List<Rect>, x: Int, y: Int) {
  if edit runs.last() is some(last) and last.y == y and last.right() == x {
    last.width += 1
  } else {
    runs.push(Rect(x, y, 1, 1))
  }
}

// Two pixels share a group if at most `gap` columns and at most `gap` rows lie between them. The
// groups come in the order of their first pixels.
pub fn group_runs(runs: [Rect], gap: Size) -> List<Group> {
  // No run is made up or lost.
  claim every group in result { group.is_made_of(runs) }
  claim every run in runs {
    any group in result { group.area.includes(run) }
  }

  claim result.sum(group => group.runs.sum(run => run.width)) == runs.sum(run => run.width)

  var sets = UnionFind.new()
  lines = split_into_lines(runs)
  for at, line in lines {
    for i in line.first + 1..line.end {
      if are_near(runs[i - 1], runs[i], gap) { _ = sets.union(i - 1, i) }
    }

    for above in reverse lines[..at] {
      if line.y - above.y > gap + 1 { break }
      join_lines(edit sets, runs, above, line, gap)
    }
  }

  var groups = Map<Int, Group>()
  for i, run in runs {
    invariant every _, group in groups { group.is_made_of(runs) }

    groups.get_or_insert(sets.find(i), Group { area: nowhere, runs: [] }).add(run)
  }

  groups.values()
}

fn Group.add(edit self, run: Rect) {
  claim @runs == old @runs + [run] and @area.includes(run) and @area.includes(old @area)
  claim every each in @runs {
    if (old @area).includes(each) { @area.includes(each) }
  }

  @area = @area.hull(run)
  @runs.push(run)
}

// The runs of row `y` are `runs[first..end]`.
data Line { y: Int, first: Int, end: Int }

fn split_into_lines(runs: [Rect]) -> List<Line> {
  var lines = List<Line>(), first = 0
  for row in runs.chunks_by(run => run.y) {
    lines.push(Line { y: row[0].y, first, end: first + row.size })
    first += row.size
  }

  lines
}

// Walks along two rows together. If a run that's left behind is near a later run of the other row,
// so is that row's current run, so no link is lost.
fn join_lines(edit sets: UnionFind, runs: [Rect], above: Line, below: Line, gap: Size) {
  var i = above.first, j = below.first
  while i < above.end and j < below.end {
    if are_near(runs[i], runs[j], gap) { _ = sets.union(i, j) }
    if runs[i].right() < runs[j].right() { i += 1 } else { j += 1 }
  }
}

fn are_near(a: Rect, b: Rect, gap: Size) -> Bool {
  a.x <= b.right() + gap and b.x <= a.right() + gap
}

// Finds groups by where their pixels are. Each row has its runs from left to right.
pub type GroupIndex { top: Int, rows: List<List<GroupRun>> }

data GroupRun { left: Int, right: Int, group: Int }

pub fn GroupIndex.new(bounds: Rect, groups: [Group]) -> GroupIndex {
  var rows = List.filled(bounds.height, List<GroupRun>())
  for group, each in groups {
    for run in each.runs {
      rows[run.y - bounds.y].push(GroupRun { left: run.x, right: run.right(), group })
    }
  }

  for edit row in rows { row.sort_by_int(run => run.left) }
  GroupIndex { top: bounds.y, rows }
}

// The groups that have a pixel in an area. They may be listed more than once.
pub fn GroupIndex.within(self, area: Rect) -> List<Int> {
  var found = List<Int>()
  for y in area.y..area.bottom() {
    row = @rows[y - @top]
    for run in row[row.partition_point(each => each.right <= area.x)..] {
      if run.left >= area.right() { break }
      if found.last() != run.group { found.push(run.group) }
    }
  }

  found
}
