// Which pixels differ, how many are in each class, and the verdict that follows. Nothing here is a
// guess: the rest of the package only chooses a class for each pixel that this module marks.
import ./grid { Grid }
import ./options { Allowance, Options }

// What became of one position. The last four are the classes.
pub type Mark = same | masked | smoothing | moved | color | content

// A mark for every position in either picture. The one for (x, y) is `marks[y][x]`.
pub type Marks = List<List<Mark>>

// `differing` counts the pixels that exceed the color tolerance, and is the sum of the others.
pub data Counts {
  differing: Int = 0,
  masked: Int = 0,
  smoothing: Int = 0,
  moved: Int = 0,
  color: Int = 0,
  content: Int = 0,
}

pub type Verdict = passed | failed

// A position differs if its colors exceed the tolerance, or if only one picture has it.
fn differs(before: Grid, after: Grid, x: Size, y: Size, tolerance: u8) -> Bool {
  in_before = x < before.width and y < before.height
  in_after = x < after.width and y < after.height
  if in_before and in_after {
    before.rows[y][x].distance(after.rows[y][x]) > tolerance
  } else {
    in_before or in_after
  }
}

// Marks each difference that isn't ignored as content, which it stays until something explains it.
pub fn mark_differences(before: Grid, after: Grid, options: Options) -> Marks {
  List.filled_by(max(before.height, after.height), y => mark_row(before, after, y, options))
}

fn mark_row(before: Grid, after: Grid, y: Size, options: Options) -> List<Mark> {
  ignored = options.ignore.filter(area => area.y <= y and y < area.bottom())
  List.filled_by(max(before.width, after.width), x => {
    if not differs(before, after, x, y, options.color_tolerance) { return Mark.same }
    if ignored.any(area => area.has(x, y)) { Mark.masked } else { Mark.content }
  })
}

pub fn Counts.of(marks: Marks) -> Counts {
  Counts {
    differing: marks.sum(row => row.count(mark => mark != :same)),
    masked: count(marks, :masked),
    smoothing: count(marks, :smoothing),
    moved: count(marks, :moved),
    color: count(marks, :color),
    content: count(marks, :content),
  }
}

fn count(marks: Marks, wanted: Mark) -> Int { marks.sum(row => row.count(mark => mark == wanted)) }

pub fn Counts.verdict(self, allow: Allowance) -> Verdict {
  is_over = @smoothing > allow.smoothing
    or @moved > allow.moved
    or @color > allow.color
    or @content > allow.content

  if is_over { :failed } else { :passed }
}
