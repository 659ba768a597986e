// A rule about two comparisons. This file is only here for its proof.
import ./shotjudge { Grid, Options, compare }
import ./src/rules { differing_count, differing_in_row }

// The other options may differ too, since the count doesn't depend on them.
pub proof fn more_tolerance_never_counts_more(
  before: Grid,
  after: Grid,
  strict: Options,
  lenient: Options,
) {
  require strict.color_tolerance <= lenient.color_tolerance

  claim if compare(before, after, strict) returns first
      and compare(before, after, lenient) returns second {
    second.counts.differing <= first.counts.differing
  }

  count_never_rises(before, after, strict.color_tolerance, lenient.color_tolerance)
}

proof fn count_never_rises(before: Grid, after: Grid, low: Int, high: Int) {
  require low <= high

  claim differing_count(before, after, high) <= differing_count(before, after, low)
}
