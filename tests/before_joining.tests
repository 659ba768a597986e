// What a comparison with no panes has found before it joins the moved regions.
import shotjudge { Grid, Mark, Options, Region }
import /src/explain { explain }
import /src/marks { mark_differences }
import /src/settle { settle }
import ./drawing { repainted, shown }

pub data Unjoined {
  marks: List<List<Mark>>,
  regions: List<Region> = [],

  // The moved blocks that are in no region, since they had no pixel left to count.
  unreported: List<Region> = [],
}

pub fn unjoined(before: Grid, after: Grid, options: Options) -> Unjoined {
  (was, now) = (repainted(before, shown), repainted(after, shown))
  var marks = mark_differences(was, now, options)
  if not marks.flatten().has(:content) { return Unjoined { marks } }
  findings = explain(was, now, marks, options)
  regions = settle(edit marks, findings, options.merge_gap)
  unreported = findings
    .filter(block => block.is_moved_block())
    .map(block => Region { kind: :moved, area: block.area, offset: block.offset, pixel_count: 0 })
    .filter(block => not regions.any(each => Region { ..each, pixel_count: 0 } == block))

  Unjoined { marks, regions, unreported }
}
