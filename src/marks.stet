// Which pixels differ, and how many are in each class. Nothing here is a guess: the rest of the
// package only chooses a class for each pixel that this module marks.
part proofs/marks

import ./geometry { Rect }
import ./grid { Grid }
import ./options { Allowance, Options }
import ./rules { is_differing, is_ignored }
import ./verdicts { Verdict, shared_verdict }

// What became of one position. The last four are the classes.
pub type Mark = same | masked | smoothing | moved | color | content

// A mark for every position in either picture. The one for (x, y) is `marks[y][x]`.
pub type Marks = List<List<Mark>>

// `differing` counts the pixels that exceed the color tolerance, and is the sum of the others.
pub data Counts {
  differing: Int = 0,
  masked: Int = 0,
  smoothing: Int = 0,
  moved: Int = 0,
  color: Int = 0,
  content: Int = 0,
}

// A position differs if its colors exceed the tolerance, or if only one picture has it.
fn differs(before: Grid, after: Grid, x: Size, y: Size, tolerance: u8) -> Bool {
  claim result == is_differing(before, after, x, y, tolerance)

  in_before = x < before.width and y < before.height
  in_after = x < after.width and y < after.height
  if in_before and in_after {
    before.rows[y][x].distance(after.rows[y][x]) > tolerance
  } else {
    in_before or in_after
  }
}

// Marks each difference that isn't ignored as content, which it stays until something explains it.
pub fn mark_differences(before: Grid, after: Grid, options: Options) -> Marks {
  claim never panics
  claim are_faithful(result, before, after, options)
  claim are_unsorted(result)

  List.filled_by(max(before.height, after.height), y => mark_row(before, after, y, options))
}

fn mark_row(before: Grid, after: Grid, y: Size, options: Options) -> List<Mark> {
  claim is_faithful_row(result, before, after, y, options)
  claim every mark in result { mark is :same | :masked | :content }

  ignored = options.ignore.filter(area => area.y <= y and y < area.bottom())
  List.filled_by(max(before.width, after.width), x => {
    if not differs(before, after, x, y, options.color_tolerance) { return Mark.same }
    if ignored.any(area => area.has(x, y)) { Mark.masked } else { Mark.content }
  })
}

// Every pixel differs if the other picture has none.
pub fn mark_strip(picture: Grid, ignore: [Rect]) -> Marks {
  claim covers_strip(result, picture, ignore) and are_unsorted(result)

  List.filled_by(picture.height, y => {
    ignored = ignore.filter(area => area.y <= y and y < area.bottom())
    List.filled_by(picture.width, x => {
      if ignored.any(area => area.has(x, y)) { Mark.masked } else { Mark.content }
    })
  })
}

pub fn Counts.of(marks: Marks) -> Counts {
  claim result.tallies(marks)
  claim result.differing
    == result.masked + result.smoothing + result.moved + result.color + result.content

  Counts {
    differing: marks.sum(row => row.count(mark => mark != :same)),
    masked: count(marks, :masked),
    smoothing: count(marks, :smoothing),
    moved: count(marks, :moved),
    color: count(marks, :color),
    content: count(marks, :content),
  }
}

fn count(marks: Marks, wanted: Mark) -> Int { marks.sum(row => row.count(mark => mark == wanted)) }

pub fn total(counts: [Counts]) -> Counts {
  Counts {
    differing: counts.sum(each => each.differing),
    masked: counts.sum(each => each.masked),
    smoothing: counts.sum(each => each.smoothing),
    moved: counts.sum(each => each.moved),
    color: counts.sum(each => each.color),
    content: counts.sum(each => each.content),
  }
}

// Callers can use this, and a method has to be in its type's module. The rule is in verdicts.stet.
pub fn Counts.verdict(self, allow: Allowance) -> Verdict { shared_verdict(self, self, allow) }

// Every position has a mark. It's `:same` unless the pixel differs, and then it's `:masked` if the
// caller asked to ignore it, and otherwise a class.
pub spec fn are_faithful(marks: [List<Mark>], before: Grid, after: Grid, options: Options) -> Bool {
  marks.size == max(before.height, after.height)
    and every y, row in marks { is_faithful_row(row, before, after, y, options) }
}

pub spec fn is_faithful_row(
  row: [Mark],
  before: Grid,
  after: Grid,
  y: Int,
  options: Options,
) -> Bool {
  row.size == max(before.width, after.width) and every x, mark in row {
    (mark != :same) == is_differing(before, after, x, y, options.color_tolerance)
      and (mark == :masked) == (mark != :same and is_ignored(options.ignore, x, y))
  }
}

// Every pixel of a picture differs, and is masked if the caller asked to ignore it.
pub spec fn covers_strip(marks: [List<Mark>], picture: Grid, ignore: [Rect]) -> Bool {
  marks.size == picture.height and every y, row in marks {
    row.size == picture.width and every x, mark in row {
      mark != :same and (mark == :masked) == is_ignored(ignore, x, y)
    }
  }
}

pub spec fn is_content(marks: [List<Mark>], x: Int, y: Int) -> Bool {
  0 <= y < marks.size and 0 <= x < marks[y].size and marks[y][x] == :content
}

pub spec fn is_all_content(marks: [List<Mark>], area: Rect) -> Bool {
  every y in area.y..area.y + area.height {
    every x in area.x..area.x + area.width { is_content(marks, x, y) }
  }
}

// No difference has been given its class yet.
pub spec fn are_unsorted(marks: [List<Mark>]) -> Bool {
  every row in marks {
    every mark in row { mark is :same | :masked | :content }
  }
}

// Pixels may have gone from one class to another, and nothing else has changed.
pub spec fn only_classes_changed(was: [List<Mark>], now: [List<Mark>]) -> Bool {
  now.size == was.size and every y, row in was {
    now[y].size == row.size and every x, mark in row {
      (now[y][x] == :same) == (mark == :same) and (now[y][x] == :masked) == (mark == :masked)
    }
  }
}

pub spec fn Counts.tallies(self, marks: [List<Mark>]) -> Bool {
  @differing == marks.sum(row => row.count(mark => mark != :same))
    and @masked == tally(marks, :masked)
    and @smoothing == tally(marks, :smoothing)
    and @moved == tally(marks, :moved)
    and @color == tally(marks, :color)
    and @content == tally(marks, :content)
}

pub spec fn tally(marks: [List<Mark>], wanted: Mark) -> Int {
  marks.sum(row => row.count(mark => mark == wanted))
}
