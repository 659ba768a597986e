// What a comparison with no panes has found before it joins the moved regions.
import shotjudge { Grid, Mark, Options, Region }
import /src/comparison { Comparison }
import /src/explain { explain }
import /src/marks { mark_differences }
import /src/regions { Finding }
import /src/safeguards { safeguarded }
import /src/settle { settle }
import ./drawing { repainted, shown }

pub data Unjoined {
  marks: List<List<Mark>>,
  regions: List<Region> = [],

  // The moves that got no region, since they had no pixel left to count.
  unreported: List<Finding> = [],
}

pub fn unjoined(before: Grid, after: Grid, options: Options) -> Unjoined {
  (was, now) = (repainted(before, shown), repainted(after, shown))
  var marks = mark_differences(was, now, options)
  if not marks.flatten().has(:content) { return Unjoined { marks } }
  comparison = Comparison(was, now, marks, options)
  findings = safeguarded(explain(comparison, options.max_row_shift), comparison, [])
  regions = settle(edit marks, findings, options.merge_gap)
  unreported = findings.filter(move => {
    move.kind == :moved
      and not regions.any(
        each => (each.kind, each.area, each.offset) == (move.kind, move.area, move.offset)
      )
  })

  Unjoined { marks, regions, unreported }
}
