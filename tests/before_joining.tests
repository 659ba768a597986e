// What a comparison with no panes has found before it joins the moved regions.
import shotjudge { Grid, Mark, Options, Region }
import /src/explain { explain }
import /src/marks { mark_differences }
import /src/settle { settle }
import ./drawing { repainted, shown }

pub data Unjoined { marks: List<List<Mark>>, regions: List<Region> }

pub fn unjoined(before: Grid, after: Grid, options: Options) -> Unjoined {
  (was, now) = (repainted(before, shown), repainted(after, shown))
  var marks = mark_differences(was, now, options)
  if not marks.flatten().has(:content) { return Unjoined { marks, regions: [] } }
  regions = settle(edit marks, explain(was, now, marks, options), options.merge_gap)
  Unjoined { marks, regions }
}
