// Makes content of the ink in pushed rows that nothing explains, at pixels that can count it.
import ../band { Band }
import ../geometry { Offset, Rect }
import ../regions { Finding }
import ../versions { Version }
import ./chains { Chains }
import ./footprints { Footprint, footprints_in, has_mark }
import ./loose_ends { loose_ends }
import ./revisions { are_revised, content_in, has_push, without_blocks }

// Such ink is at a block's loose end, or in a change that counts no pixel. The blocks that were
// said to have brought it or taken it are dropped.
pub fn with_hidden_content(chains: Chains) -> List<Finding> {
  claim are_revised(result, chains.findings, chains.comparison)

  strips = chains.findings.filter(each => each.kind is :inserted | :removed).map(each => each.area)
  var found = Map<(Version, Int), List<Rect>>(), refuted = Set<Int>()
  for at in 0..chains.findings.size {
    invariant every key, _ in found { has_push(chains.findings, key.1) }

    for ink in loose_ends(chains, at) + uncounted_ink(chains, at, strips) {
      for (run, by) in where_counted(chains, ink, at, strips) {
        found.get_or_insert((ink.version, chains.findings[by].push), []).push(run)
        refuted.extend([at, by])
      }
    }
  }

  var findings = without_blocks(chains.findings, refuted)
  for (version, push), runs in found {
    in_order = runs.sorted_by(run => (run.y, run.x))
    findings.append(content_in(in_order, version, push, chains.comparison.options.merge_gap))
  }

  findings
}

// The ink of a shape that came or went in pushed rows, if it has no pixel to count.
fn uncounted_ink(chains: Chains, at: Int, strips: [Rect]) -> List<Footprint> {
  Finding { kind, area, push, .. } = chains.findings[at]
  if push == 0 or kind != :content { return [] }

  band = chains.comparison.pushed_band(push)
  if not stands_alone(band, area) { return [] }

  marks = chains.comparison.marks
  (was, now) = footprints_in(band, area)
  if was.is_counted(marks) or now.is_counted(marks) { return [] }

  // It also counts each pixel at its place in the other picture.
  others = was.runs.map(run => run.shifted(Offset { dy: push }))
    + now.runs.map(run => run.shifted(Offset { dy: -push }))
  outside_strips = others.filter(run => not is_in_strip(run, strips))
  if has_mark(marks, outside_strips, :content) { [] } else { [was, now] }
}

// With more than one color around it, the background could be taken for ink.
fn stands_alone(band: Band, area: Rect) -> Bool {
  sides = band.around(area, 1).without(area)
  first = sides.first_where(side => not side.is_empty()) else return false
  background = band.new_color(first.x, first.y)
  sides.all(side => side.all_pixels((x, y) => band.are_alike(band.new_color(x, y), background)))
}

// Some ink itself, or else the ends of its chains, each with the finding that leads there.
fn where_counted(
  chains: Chains,
  ink: Footprint,
  finding: Int,
  strips: [Rect],
) -> List<(Rect, Int)> {
  if ink.is_counted(chains.comparison.marks) { return ink.runs.map(run => (run, finding)) }

  var ends = List<(Rect, Int)>()
  for run in ink.runs {
    for x in run.x..run.right() {
      :differing(end_x, end_y, by) = chains.follow(ink.version, x, run.y, finding) else continue
      end = Rect(end_x, end_y, 1, 1)
      if not is_in_strip(end, strips) { ends.push((end, by)) }
    }
  }

  ends
}

// A strip's pixels are content already.
fn is_in_strip(run: Rect, strips: [Rect]) -> Bool { strips.any(strip => strip.encloses(run)) }
