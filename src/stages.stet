// The steps of a comparison, for one pane: mark the differences, explain them, check that no move
// hides anything, share the pixels out among regions, and join the moves that belong together.
part proofs/stages

import ./comparison { Comparison }
import ./explain { explain, is_explained_in_place }
import ./geometry { Offset }
import ./grid { Grid }
import ./joins { join_moves }
import ./marks {
  Mark, Marks, are_faithful, are_unsorted, covers_strip, mark_differences, mark_strip, tally,
}
import ./options { Options }
import ./regions {
  Finding, Kind, Region, are_sound, counted, is_in_pushed_region, is_in_region, is_sound,
}
import ./safeguards { safeguarded }
import ./safeguards/overlays { Overlay }
import ./settle { settle }
import ./soft_edges { is_smoothed }
import ./survey { findings_within }

pub data Sorted { marks: Marks, regions: List<Region> }

// The regions' counts add up to their classes', and each pixel of a class lies where a region of
// that class is or was.
pub spec fn adds_up(marks: [List<Mark>], regions: [Region]) -> Bool {
  are_all_counted = every class: Mark {
    class is :same | :masked or counted(regions, class) == tally(marks, class)
  }

  are_all_counted and every y, row in marks {
    every x, mark in row { mark is :same | :masked or is_in_region(regions, mark, x, y) }
  }
}

pub fn sort_differences(
  before: Grid,
  after: Grid,
  options: Options,
  overlays: [Overlay],
) -> Sorted {
  claim are_faithful(result.marks, before, after, options) and adds_up(result.marks, result.regions)
  claim every region in result.regions {
    is_sound(region.kind, region.area, region.offset, before, after, options)
      and (options.smoothing_strength > 0 or region.kind != :smoothing)
  }

  claim every y, row in result.marks {
    every x, mark in row {
      if mark == :smoothing and not is_in_pushed_region(result.regions, mark, x, y) {
        is_smoothed(before, after, x, y, options.color_tolerance, options.smoothing_strength)
      }
    }
  }

  marks = mark_differences(before, after, options)
  if not marks.any(row => row.has(:content)) { return Sorted { marks, regions: [] } }
  comparison = Comparison(before, after, marks, options)
  findings = safeguarded(explain(comparison, options.max_row_shift), comparison, overlays)
  prove are_sound(findings, comparison, options.max_row_shift)
  pieces = settled(marks, findings, options.merge_gap)
  regions = join_moves(pieces.regions, before, after, options.color_tolerance)
  Sorted { marks: take pieces.marks, regions }
}

// A picture with nothing to compare it to is one strip.
pub fn sort_strip(kind: Kind, picture: Grid, options: Options) -> Sorted {
  proved require kind is :inserted | :removed

  claim covers_strip(result.marks, picture, options.ignore)
    and adds_up(result.marks, result.regions)
  claim every region in result.regions {
    region.offset == Offset {}
      and (region.kind == :content or (region.kind == kind and region.area == picture.bounds()))
  }

  claim every row in result.marks {
    every mark in row { mark != :smoothing }
  }

  marks = mark_strip(picture, options.ignore)
  settled(marks, [Finding.whole(kind, picture.bounds())], options.merge_gap)
}

// A claim can compare two calls of this, as it can't for a function that edits its argument.
fn settled(take marks: Marks, take findings: List<Finding>, merge_gap: Size) -> Sorted {
  proved require are_unsorted(marks) and every finding in findings { finding.holds_its_parts() }

  regions = settle(edit marks, findings, merge_gap)
  Sorted { marks, regions }
}
