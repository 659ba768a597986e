// What follows for the counts, once the marks are known to be faithful.
import ./grid { Grid }
import ./marks { Mark, are_faithful, is_faithful_row, tally }
import ./options { Options }
import ./rules { are_all_ignored, differing_in_row, is_differing }

pub proof fn classes_are_empty_if_all_is_ignored(
  marks: [List<Mark>],
  before: Grid,
  after: Grid,
  options: Options,
) {
  require are_faithful(marks, before, after, options)

  claim are_all_ignored(before, after, options)
    == (tally(marks, :smoothing) == 0
      and tally(marks, :moved) == 0
      and tally(marks, :color) == 0
      and tally(marks, :content) == 0)

  tally_is_zero_if_absent(marks, :smoothing)
  tally_is_zero_if_absent(marks, :moved)
  tally_is_zero_if_absent(marks, :color)
  tally_is_zero_if_absent(marks, :content)
}

pub proof fn tally_is_zero_if_absent(marks: [List<Mark>], wanted: Mark) {
  claim tally(marks, wanted) >= 0
  claim (tally(marks, wanted) == 0) == every row in marks {
    every mark in row { mark != wanted }
  }

  if marks.size > 0 { tally_is_zero_if_absent(marks[..marks.size - 1], wanted) }
}

pub proof fn rows_give_the_count(marks: [List<Mark>], before: Grid, after: Grid, options: Options) {
  require every y, row in marks { is_faithful_row(row, before, after, y, options) }

  claim marks.sum(row => row.count(mark => mark != :same)) == range_list(0, marks.size)
    .sum(y => differing_in_row(before, after, y, options.color_tolerance))

  if marks.size > 0 {
    rows_give_the_count(marks[..marks.size - 1], before, after, options)
    row_gives_its_count(
      marks[marks.size - 1],
      before,
      after,
      marks.size - 1,
      options.color_tolerance,
    )
  }
}

proof fn row_gives_its_count(row: [Mark], before: Grid, after: Grid, y: Int, tolerance: Int) {
  require every x, mark in row {
    (mark != :same) == is_differing(before, after, x, y, tolerance)
  }

  claim row.count(mark => mark != :same)
    == range_list(0, row.size).count(x => is_differing(before, after, x, y, tolerance))

  if row.size > 0 {
    row_gives_its_count(row[..row.size - 1], before, after, y, tolerance)
  }
}
