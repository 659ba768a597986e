// Panes on generated scenes, against a slow model that cuts the pictures and compares the pieces.
import random
import shotjudge {
  Allowance, Counts, Grid, Kind, Mark, Offset, Options, Pane, Rect, Region, Report, Verdict,
  compare,
}
import /src/regions { Finding }
import ./before_joining { unjoined }
import ./drawing { page, speckle }
import ./scenes { any_options, any_panes, scene }

// What a pane has, by positions in the whole picture.
data Piece {
  marks: Map<(Int, Int), Mark>,
  regions: List<Region>,

  // The positions in later panes that differ at this one's tolerance.
  covered: List<(Int, Int)>,

  // The moved regions as they were before they were joined, and the moves that got no region.
  moves: List<Region>,
  unreported: List<Finding>,
}

fn cut_out(picture: Grid, area: Rect) -> Grid? {
  (left, top) = (max(area.x, 0), max(area.y, 0))
  (right, bottom) = (min(area.right(), picture.width), min(area.bottom(), picture.height))
  if left >= right or top >= bottom { return none }
  Grid.filled_by(right - left, bottom - top, (x, y) => picture.rows[top + y][left + x])
}

fn lone_strip(kind: Kind, picture: Grid, ignore: [Rect]) -> (List<List<Mark>>, List<Region>) {
  marks = List.filled_by(picture.height, y => List.filled_by(picture.width, x => {
    if ignore.any(area => area.has(x, y)) { Mark.masked } else { Mark.content }
  }))

  pixel_count = marks.flatten().count(mark => mark == :content)
  strip = Region { kind, area: picture.bounds(), offset: Offset {}, pixel_count }
  (marks, if pixel_count > 0 { [strip] } else { [] })
}

fn judged_alone(before: Grid, after: Grid, pane: Pane, later: [Rect], options: Options) -> Piece {
  corner = Offset { dx: max(pane.area.x, 0), dy: max(pane.area.y, 0) }
  alone = Options {
    color_tolerance: pane.color_tolerance else options.color_tolerance,
    ignore: (options.ignore + later).map(area => area.shifted(corner.reversed())),
    merge_gap: pane.merge_gap else options.merge_gap,
    smoothing_strength: pane.smoothing_strength else options.smoothing_strength,
    search_radius: pane.search_radius else options.search_radius,
    max_row_shift: pane.max_row_shift else options.max_row_shift,
  }

  var moves = List<Region>(), unreported = List<Finding>()
  (rows, regions) = match (cut_out(before, pane.area), cut_out(after, pane.area)) {
    (some(was), some(now)) => {
      pieces = unjoined(was, now, alone)
      (moves, unreported) = (pieces.regions.filter(each => each.kind == :moved), pieces.unreported)
      report = compare(was, now, alone)
      (report.marks, report.regions)
    }
    (some(was), none) => lone_strip(:removed, was, alone.ignore)
    (none, some(now)) => lone_strip(:inserted, now, alone.ignore)
    (none, none) => ([], [])
  }

  var marks = Map<(Int, Int), Mark>(), covered = List<(Int, Int)>()
  for down, row in rows {
    for across, mark in row {
      (x, y) = (corner.dx + across, corner.dy + down)
      if mark == :same { continue }
      if later.any(area => area.has(x, y)) { covered.push((x, y)) } else { marks[(x, y)] = mark }
    }
  }

  Piece {
    marks,
    covered,
    regions: placed(regions, corner),
    moves: placed(moves, corner),
    unreported: unreported.map(each => Finding { ..each, area: each.area.shifted(corner) }),
  }
}

fn placed(regions: [Region], corner: Offset) -> List<Region> {
  regions.map(each => Region { ..each, area: each.area.shifted(corner) })
}

fn counts_of(marks: [Mark]) -> Counts {
  Counts {
    differing: marks.count(mark => mark != :same),
    masked: marks.count(mark => mark == :masked),
    smoothing: marks.count(mark => mark == :smoothing),
    moved: marks.count(mark => mark == :moved),
    color: marks.count(mark => mark == :color),
    content: marks.count(mark => mark == :content),
  }
}

fn classes_over(marks: [Mark], allow: Allowance) -> List<Mark> {
  limits = [
    (Mark.smoothing, allow.smoothing),
    (Mark.moved, allow.moved),
    (Mark.color, allow.color),
    (Mark.content, allow.content),
  ]

  limits.filter(((class, limit)) => marks.count(mark => mark == class) > limit).map(each => each.0)
}

// Whether one of a pane's moves shares an end with another that a later pane finds in their
// overlap, if its rows may be pushed that far.
fn has_rival(
  before: Grid,
  after: Grid,
  own: Piece,
  panes: [Pane],
  options: Options,
  shift: Size,
) -> Bool {
  for at in 1..panes.size {
    overlap = Pane {
      ..panes[at],
      area: panes[0].area.overlap(panes[at].area),
      max_row_shift: shift,
    }

    other = judged_alone(before, after, overlap, panes[at + 1..].map(pane => pane.area), options)
    for a in own.moves {
      for b in other.moves.filter(each => each.offset != a.offset) {
        shared = [a.area.overlap(b.area), a.source().overlap(b.source())]
        if shared.any(end => not end.is_empty()) { return true }
      }

      // Blank pushed rows often get no region. They're only a rival where a pixel differs.
      for b in other.unreported.filter(each => each.offset != a.offset) {
        shared = [a.area.overlap(b.area), a.source().overlap(b.source())]
        if own.covered.any(((x, y)) => shared.any(end => end.has(x, y))) { return true }
      }
    }
  }

  false
}

// The moves of which some pixel goes into or out of a later pane that isn't inside theirs. A block
// whose pixels a strip counts has no region as a move, but gets one as content.
fn crossing_moves(own: Piece, area: Rect, later: [Pane]) -> List<Region> {
  blocks = own.unreported
    .filter(each => each.is_moved_block())
    .map(each => Region { kind: :moved, area: each.area, offset: each.offset, pixel_count: 0 })

  (own.moves + blocks).filter(region => {
    Offset { dx, dy } = region.offset
    later.any(pane => {
      not area.encloses(pane.area)
        and not region.area.all_pixels(
          (x, y) => pane.area.has(x, y) == pane.area.has(x - dx, y - dy)
        )
    })
  })
}

fn expect_as_modeled(before: Grid, after: Grid, options: Options, report: Report) {
  panes = [Pane { name: "", area: Rect(0, 0, 999, 999) }] + options.panes
  reports = [report.rest] + report.panes
  var pieces = List<Piece>()
  for at, pane in panes {
    var piece = judged_alone(before, after, pane, panes[at + 1..].map(each => each.area), options)

    // Rule 6 may take such a move away, so its pixels' classes are the report's to choose.
    if [0, 999].any(shift => has_rival(before, after, piece, panes[at..], options, shift)) {
      for (x, y) in piece.marks.keys() {
        if piece.marks.get((x, y)) == :moved { piece.marks[(x, y)] = report.marks[y][x] }
      }

      piece.regions = reports[at].regions
    }

    // Pushed rows may cross, and blocks may not. crossings.tests says which pixels are content.
    for region in if at == 0 { [] } else { crossing_moves(piece, pane.area, panes[at + 1..]) } {
      for (x, y) in piece.marks.keys() {
        is_its = region.area.has(x, y) or region.source().has(x, y)
        if is_its and report.marks[y][x] == :content {
          piece.marks[(x, y)] = :content
          piece.regions = reports[at].regions
        }
      }
    }

    pieces.push(piece)
  }

  var shared = List<Mark>(), regions = List<(Int, Region)>()
  for at, piece in pieces {
    if panes[at].allow is none { shared.append(piece.marks.values()) }
    for region in piece.regions { regions.push((at, region)) }
  }

  expect reports.map(each => each.name) == panes.map(pane => pane.name)
  for at, piece in pieces {
    own = piece.marks.values()
    expect reports[at].counts == counts_of(own) and reports[at].regions == piece.regions
    over = if panes[at].allow is some(allow) {
      classes_over(own, allow)
    } else {
      classes_over(shared, options.allow).filter(class => own.has(class))
    }

    expect reports[at].verdict == if over.is_empty() { Verdict.passed } else { Verdict.failed }
  }

  expect (report.verdict == :passed) == reports.all(each => each.verdict == :passed)
  expect report.counts == counts_of(report.marks.flatten())
  regions.sort_by(((at, region)) => (region.area.y, region.area.x, at))
  expect report.regions == regions.map(each => each.1)
  expect report.marks == List.filled_by(max(before.height, after.height), y => {
    List.filled_by(max(before.width, after.width), x => {
      pieces.filter_map(piece => piece.marks.get((x, y))).first() else Mark.same
    })
  })
}

fn expect_scene_as_modeled(seed: u64) {
  var rng = random.new(seed)
  (before, after) = scene(edit rng)
  options = Options { ..any_options(edit rng), panes: any_panes(edit rng) }
  expect_as_modeled(before, after, options, compare(before, after, options))
}

test "each pane is judged as if both pictures were cut to it" (seed: u64) {
  expect_scene_as_modeled(seed)
}

test "the model of panes holds where only a pane's pushed rows dispute a move" {
  expect_scene_as_modeled(16_049_858_577_357_213_778)
}

test "the model of panes holds where a crossing block's pixels lie in a strip" {
  expect_scene_as_modeled(2_004_289_436_107_685_718)
}

test "the model of panes holds where pushed rows that count no pixel dispute a move" {
  expect_scene_as_modeled(7_964_071_238_999_196_185)
}

// It's also made wider or taller, if that adds nothing to the area.
fn scrambled_outside(picture: Grid, area: Rect, seed: Int) -> Grid {
  width = picture.width + if area.right() <= picture.width { seed % 5 } else { 0 }
  height = picture.height + if area.bottom() <= picture.height { seed % 7 } else { 0 }
  var other = page(width, height)
  speckle(edit other, other.bounds(), seed)
  Grid.filled_by(width, height, (x, y) => {
    if area.has(x, y) { picture.rows[y][x] } else { other.rows[y][x] }
  })
}

test "nothing outside a pane changes its counts or regions" (seed: u64) {
  var rng = random.new(seed)
  (before, after) = scene(edit rng)
  options = Options { ..any_options(edit rng), panes: any_panes(edit rng) }
  for at, found in compare(before, after, options).panes {
    area = options.panes[at].area
    other_before = scrambled_outside(before, area, rng.below(99))
    other_after = scrambled_outside(after, area, rng.below(99))
    other = compare(other_before, other_after, options).panes[at]
    expect other.counts == found.counts and other.regions == found.regions
  }
}

test "a clean move is found if it stays in one pane or in the rest" (seed: u64) {
  var rng = random.new(seed)
  from = Rect(rng.between(8, 24), rng.between(8, 24), rng.between(1, 8), rng.between(1, 8))
  to = from.shifted(Offset { dx: rng.between(-7, 7), dy: rng.between(-7, 7) })
  var before = page(40, 40), after = page(40, 40)
  speckle(edit before, from, 1)
  speckle(edit after, to, 1)

  // Any pane may lie under the one that has the move, but none may cut into it from above.
  var panes =
    any_panes(edit rng).map(pane => Pane { ..pane, color_tolerance: none, search_radius: none })
  home = from.hull(to).grown(rng.between(1, 3))
  on_top = panes.filter(pane => [from, to].all(end => pane.area.overlap(end.grown(1)).is_empty()))
  panes = if rng.chance(0.5) {
    on_top
  } else {
    panes + [Pane { name: "home", area: home }] + on_top
  }

  counts = compare(before, after, Options { panes }).counts
  expect counts.content == 0 and counts.color == 0
}
