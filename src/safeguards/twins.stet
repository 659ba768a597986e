// Keeps a twin from hiding ink that appeared or vanished in pushed rows.
//
// Those rows are compared with others, so ink can seem to come or go where no pixel differs. Such a
// change counts nothing, and a block that has such an end may not have moved. The truth is at the
// far end of the moves that link the ink with its twins, where a pixel does differ.
import ../band { Band }
import ../classify { moved_finding }
import ../comparison { Comparison }
import ../geometry { Offset, Rect }
import ../groups { Group, runs_where }
import ../marks { Mark }
import ../moves { Move, ink_of }
import ../regions { Finding }
import ../search { Matcher, nearest_offset }
import ../versions { Version }
import ./links { Account, Links }
import ./revisions { are_revised, content_in, has_push, is_revision }

// Pixels that have ink in one of the pictures.
data Footprint { version: Version, runs: List<Rect> }

// Where a chain of twins ends. `by` is the last finding that it followed, or the one it began at.
type Destination = differing(x: Int, y: Int, by: Int) | stayed | unseen

data Tracer {
  comparison: Comparison,
  panes: [Account],
  strips: [Rect],
  findings: [Finding],
  links: Links,
}

pub fn with_twins_traced(
  findings: [Finding],
  comparison: Comparison,
  panes: [Account] = [],
) -> List<Finding> {
  claim if every each in findings { each.push == 0 } { result == findings }
  claim are_revised(result, findings, comparison)

  if findings.all(each => each.push == 0) { return copy findings }

  bounds = comparison.before.bounds().hull(comparison.after.bounds())
  links = Links(findings, bounds, each => each.push != 0)
  strips = findings.filter(each => each.kind is :inserted | :removed).map(each => each.area)
  given = Tracer { comparison, panes, strips, findings, links }
  mended = given.with_blocks_mended()
  Tracer {
    ..given,
    findings: mended,
    links: Links(mended, bounds, each => each.push != 0),
  }.with_hidden_content()
}

// A block that did move may have been taken for two: one that went to a still twin, and one that
// came from there. This makes them one again.
fn Tracer.with_blocks_mended(self) -> List<Finding> {
  claim are_revised(result, @findings, @comparison)

  var departures = List<Int>(), arrivals = List<Int>()
  for at in 0..@findings.size {
    [ink] = @loose_ends(at) else continue
    if ink.version == :old { departures.push(at) } else { arrivals.push(at) }
  }

  var blocks = List<Finding>(), used = Set<Int>()
  for departure in departures {
    for arrival in arrivals {
      if used.has(arrival) { continue }
      blocks.push(@move_between(@findings[departure], @findings[arrival]) else continue)
      used.extend([departure, arrival])
      break
    }
  }

  blocks + without_blocks(@findings, used)
}

// The move from where one block was to where another is.
fn Tracer.move_between(self, departure: Finding, arrival: Finding) -> Finding? {
  claim if result is some(block) {
    block.push == departure.push and is_revision(block, @comparison)
  }

  band = @comparison.pushed_band(departure.push)
  (from, to) = (departure.source().shifted(band.offset()), arrival.area)
  offset = Offset { dx: to.x - from.x, dy: to.y - from.y }
  var matcher = Matcher(from)
  is_move = arrival.push == departure.push
    and from.shifted(offset) == to
    and to != departure.source()
    and max(offset.dx.abs(), offset.dy.abs()) <= @comparison.options.search_radius
    and matcher.has_moved(band, from, offset)

  if is_move { moved_finding(band, Move { from, offset }, from, to) } else { none }
}

// Ink that nothing explains is content where it's counted, and no block took it from there.
fn Tracer.with_hidden_content(self) -> List<Finding> {
  claim are_revised(result, @findings, @comparison)

  var found = Map<(Version, Int), List<Rect>>(), refuted = Set<Int>()
  for at in 0..@findings.size {
    invariant every key, _ in found { has_push(@findings, key.1) }

    for ink in @loose_ends(at) + @uncounted_ink(at) {
      for (run, by) in @where_counted(ink, at) {
        found.get_or_insert((ink.version, @findings[by].push), []).push(run)
        refuted.extend([at, by])
      }
    }
  }

  var findings = without_blocks(@findings, refuted)
  for (version, push), runs in found {
    in_order = runs.sorted_by(run => (run.y, run.x))
    findings.append(content_in(in_order, version, push, @comparison.options.merge_gap))
  }

  findings
}

// Some ink itself, or else the ends of its chains, each with the finding that leads there.
fn Tracer.where_counted(self, ink: Footprint, finding: Int) -> List<(Rect, Int)> {
  if @is_counted(ink) { return ink.runs.map(run => (run, finding)) }

  var ends = List<(Rect, Int)>()
  for run in ink.runs {
    for x in run.x..run.right() {
      :differing(end_x, end_y, by) = @follow(ink.version, x, run.y, finding) else continue
      end = Rect(end_x, end_y, 1, 1)
      if not @is_in_strip(end) { ends.push((end, by)) }
    }
  }

  ends
}

fn Tracer.is_counted(self, ink: Footprint) -> Bool { @has_mark(ink.runs, :content) }

// A strip's pixels are content already.
fn Tracer.is_in_strip(self, run: Rect) -> Bool { @strips.any(strip => strip.encloses(run)) }

fn Tracer.has_mark(self, runs: [Rect], mark: Mark) -> Bool {
  runs.any(run => @comparison.marks[run.y][run.x..run.right()].has(mark))
}

fn without_blocks(findings: [Finding], unwanted: Set<Int>) -> List<Finding> {
  claim every each in findings { each.kind == :moved or result.has(each) }
  claim every each in result { findings.has(each) }

  var kept = List<Finding>()
  for at, finding in findings {
    if not (finding.is_moved_block() and unwanted.has(at)) { kept.push(finding) }
  }

  kept
}

// Each end of a block in pushed rows whose other end is something that wasn't pushed.
fn Tracer.loose_ends(self, at: Int) -> List<Footprint> {
  block = @findings[at]
  if block.push == 0 or not block.is_moved_block() { return [] }

  band = @comparison.pushed_band(block.push)
  (was, _) = footprints_in(band, block.source().shifted(band.offset()))
  (_, now) = footprints_in(band, block.area)
  [(was, now), (now, was)]
    .filter(((end, other)) => {
      @has_stayed(other, at) or (@is_counted(end) and @slipped_unseen(other))
    })
    .map(((end, _)) => end)
}

// The ink of a shape that came or went in pushed rows, if it has no pixel to count.
fn Tracer.uncounted_ink(self, at: Int) -> List<Footprint> {
  Finding { kind, area, push, .. } = @findings[at]
  if push == 0 or kind != :content or not stands_alone(@comparison.pushed_band(push), area) {
    return []
  }

  (was, now) = footprints_in(@comparison.pushed_band(push), area)
  if @is_counted(was) or @is_counted(now) { return [] }

  // It also counts each pixel at its place in the other picture.
  others = was.runs.map(run => run.shifted(Offset { dy: push }))
    + now.runs.map(run => run.shifted(Offset { dy: -push }))
  if @has_mark(others.filter(run => not @is_in_strip(run)), :content) { [] } else { [was, now] }
}

// What an area of a band lost and gained, each at its positions in its own picture.
fn footprints_in(band: Band, area: Rect) -> (Footprint, Footprint) {
  ink = ink_of(band, Group { area, runs: runs_where([area], (x, y) => band.has_changed(x, y)) })
  lost = ink.old_runs.map(run => run.shifted(band.offset().reversed()))
  (Footprint { version: :old, runs: lost }, Footprint { version: :new, runs: ink.new_runs })
}

// With more than one color around it, the background could be taken for ink.
fn stands_alone(band: Band, area: Rect) -> Bool {
  sides = band.around(area, 1).without(area)
  first = sides.first_where(side => not side.is_empty()) else return false
  background = band.new_color(first.x, first.y)
  sides.all(side => side.all_pixels((x, y) => band.are_alike(band.new_color(x, y), background)))
}

// Whether one end of a block is a twin that didn't make way for it, or take its place.
fn Tracer.has_stayed(self, end: Footprint, block: Int) -> Bool {
  differing = runs_where(end.runs, (x, y) => @comparison.marks[y][x] != :same)
  Rect { x, y, .. } = (differing + end.runs).first() else return false

  // Two moves that met at a twin could pass ink on by further than anything may move.
  is_relay = differing.is_empty()
    and @links.finding_at(end.version.other(), x, y) is some(next)
    and @findings[next].is_moved_block()
    and @findings[next].offset != @findings[block].offset

  is_relay or @follow(end.version, x, y, block) is :stayed
}

// Whether an end that's ignored has an ignored twin nearby in the other picture, which nothing else
// explains. The push can take those two out of each other's reach.
fn Tracer.slipped_unseen(self, end: Footprint) -> Bool {
  if end.runs.is_empty() or @is_counted(end) { return false }

  (own, other) = if end.version == :old {
    (@comparison.before, @comparison.after)
  } else {
    (@comparison.after, @comparison.before)
  }

  (band, first) = (@comparison.pushed_band(0), end.runs[0])
  slip = nearest_offset(band, @comparison.options.search_radius, away => {
    is_twin = end.runs.all(run => run.all_pixels((x, y) => {
      (far_x, far_y) = (x + away.dx, y + away.dy)
      other.bounds().has(far_x, far_y)
        and @comparison.marks[far_y][far_x] != :content
        and band.are_alike(own.rows[y][x], other.rows[far_y][far_x])
    }))

    is_twin
      and @has_mark(end.runs.map(run => run.shifted(away)), :masked)
      and @links.finding_at(end.version.other(), first.x + away.dx, first.y + away.dy) is none
  })

  slip is not none
}

// Where a pixel doesn't differ, the other picture has its ink too, and a later pane may say that
// it has it somewhere else. So this goes on to where that ink is said to have come from, or gone
// to.
fn Tracer.follow(self, version: Version, start_x: Int, start_y: Int, start: Int) -> Destination {
  var x = start_x, y = start_y, by = start, seen = Set<(Int, Int)>()
  while @comparison.marks[y][x] != :content {
    if not seen.add((x, y)) { return :unseen }
    if @comparison.marks[y][x] == :masked {
      pane = @panes.last_where(each => each.area.has(x, y)) else return :unseen
      across = pane.way_out(version, x, y) else return :unseen
      (x, y) = (x + across.dx, y + across.dy)
    }

    by = @links.finding_at(version.other(), x, y) else return :stayed
    step = version.other().way_out(@findings[by].offset)
    (x, y) = (x + step.dx, y + step.dy)
  }

  :differing(x, y, by)
}
