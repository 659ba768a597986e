// What a tally says about the marks.
part of marks

pub proof fn tally_is_zero_if_absent(marks: [List<Mark>], wanted: Mark) {
  claim tally(marks, wanted) >= 0
  claim (tally(marks, wanted) == 0) == every row in marks {
    every mark in row { mark != wanted }
  }

  if marks.size > 0 { tally_is_zero_if_absent(marks[..marks.size - 1], wanted) }
}
