// A block that moves within pushed rows trades places with some background. Other regions usually
// count what differs there, but in rows that only one picture has, it needs a region of its own.
import ./band { Band }
import ./geometry { Offset, Rect }
import ./moves { Move }
import ./regions { Finding }
import ./rules { goes_at_most }
import ./search { Matcher, nearest_offset }
import ./versions { Version }

pub fn traded_background(band: Band, block: Finding, radius: Size) -> List<Finding> {
  claim every finding in result { is_background(finding, band, radius) }

  vacated = block.source().shifted(band.offset())
  [above, below, left, right] = block.area.without(vacated)
  var moves = List<Move>()
  for side, uncovered in vacated.without(block.area) {
    covered = if vacated.overlap(block.area).is_empty() {
      block.area
    } else {
      [below, above, right, left][side]
    }

    moves.append(trade(band, covered, uncovered, radius))
  }

  as_findings(band, moves)
}

// Pairs a bare area of the taller picture's extra rows with like background near it.
pub fn background_near(band: Band, area: Rect, radius: Size) -> List<Finding> {
  claim every finding in result { is_background(finding, band, radius) }

  as_findings(band, short_moves(band, area, band.lower_version(), radius))
}

pub spec fn is_background(finding: Finding, band: Band, radius: Int) -> Bool {
  finding.kind == :moved
    and finding.offset != Offset {}
    and finding.suits(band, radius)
    and finding.holds_its_parts()
}

fn as_findings(band: Band, moves: [Move]) -> List<Finding> {
  var findings = List<Finding>()
  for move in moves {
    offset = Offset { ..move.offset, dy: move.offset.dy + band.shift }
    if offset == Offset {} { continue }
    findings.push(Finding {
      kind: :moved,
      area: move.to(),
      offset,
      push: band.shift,
      is_notable: false,
    })
  }

  findings
}

// What a block covered is taken to have gone to what it uncovered. Across a large block that's
// further than anything may move, so each of the two is paired with background near it.
fn trade(band: Band, covered: Rect, uncovered: Rect, radius: Size) -> List<Move> {
  claim every move in result {
    goes_at_most(move.offset, radius, radius) and band.shows_move(move.from, move.offset)
  }

  step = Offset { dx: uncovered.x - covered.x, dy: uncovered.y - covered.y }
  var matcher = Matcher(covered)
  if uncovered.is_empty() or not matcher.has_moved(band, covered, step) { return [] }
  if step.dx.abs() <= radius and step.dy.abs() <= radius {
    return [Move { from: covered, offset: step }]
  }

  short_moves(band, covered, :old, radius) + short_moves(band, uncovered, :new, radius)
}

// The move that has an area as its end in one of the pictures.
fn move_with(area: Rect, version: Version, offset: Offset) -> Move {
  Move { from: if version == :old { area } else { area.shifted(offset.reversed()) }, offset }
}

// Matches as much of an area as it can. Where there's too little background nearby for all of it at
// once, it's cut into thinner slices.
fn short_moves(band: Band, whole: Rect, version: Version, radius: Size) -> List<Move> {
  claim every move in result {
    goes_at_most(move.offset, radius, radius) and band.shows_move(move.from, move.offset)
  }

  var moves = List<Move>(), pending: List<Rect> = [whole], matcher = Matcher(whole)
  while pending.pop() is some(area) {
    found = nearest_offset(
      band,
      radius,
      tried => matcher.has_moved(band, move_with(area, version, tried).from, tried),
    )
    if found is some(offset) {
      moves.push(move_with(area, version, offset))
    } else if min(area.width, area.height) > 1 {
      pending.extend(slices(area))
    }
  }

  moves
}

// Cuts an area in two, along its length.
fn slices(area: Rect) -> [Rect; 2] {
  Rect { x, y, width, height } = area
  if width < height {
    [Rect(x, y, width / 2, height), Rect(x + width / 2, y, width - width / 2, height)]
  } else {
    [Rect(x, y, width, height / 2), Rect(x, y + height / 2, width, height - height / 2)]
  }
}
