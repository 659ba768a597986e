// Joins the moved regions that share an offset, as far as the rectangle around them matches at it.
// One that took in a still divider or a real change would say that those had moved.
part proofs/joins

import ./geometry { Offset, Rect }
import ./grid { Grid }
import ./marks { Mark }
import ./regions { Region, counted }
import ./rules { matches_at }

data Pictures { before: read Grid, after: read Grid, tolerance: u8 }

// The positions of the second picture that are also in the first, an offset back.
fn Pictures.movable_by(self, offset: Offset) -> Rect {
  @after.bounds().overlap(@before.bounds().shifted(offset))
}

// The regions have to be in reading order, and so is the result. Each move joins the first that it
// can. A rectangle that doesn't match never will once it's larger, so no two that are left could be
// joined.
pub fn join_moves(regions: [Region], before: Grid, after: Grid, tolerance: u8) -> List<Region> {
  proved require moves_match(regions, before, after, tolerance)

  claim moves_match(result, before, after, tolerance)
  claim every class: Mark { counted(result, class) == counted(regions, class) }
  claim are_all_held(regions, result) and come_from(result, regions)

  pictures = Pictures { before, after, tolerance }
  var joined = List<Region>(), open = Map<Offset, List<Room>>()
  for at, region in regions {
    invariant moves_match(joined, before, after, tolerance)
    invariant every class: Mark { counted(joined, class) == counted(regions[..at], class) }
    invariant are_all_held(regions[..at], joined) and come_from(joined, regions)
    invariant every offset, rooms in open { are_rooms_for(rooms, offset, joined, pictures) }

    if region.kind == :moved {
      edit rooms = open.get_or_insert(region.offset, [])
      if find_host(region, edit rooms, joined, pictures) is some(host) {
        joined[host].area = joined[host].area.hull(region.area)
        joined[host].pixel_count += region.pixel_count
        continue
      }

      rooms.push(Room(joined.size, region))
    }

    joined.push(region)
  }

  joined.sorted_by(region => (region.area.y, region.area.x, Int(region.kind)))
}

// Returns the index of the first region that has room for a piece.
fn find_host(piece: Region, edit rooms: List<Room>, joined: [Region], pictures: Pictures) -> Int? {
  proved require are_rooms_for(rooms, piece.offset, joined, pictures)

  claim are_rooms_for(rooms, piece.offset, joined, pictures)
  claim if result is some(host) {
    is_move_by(piece.offset, joined, host)
      and pictures.match_at(joined[host].area.hull(piece.area), piece.offset)
  }

  var at = 0, flaw: (Int, Int)? = none
  while at < rooms.size {
    invariant are_rooms_for(rooms, piece.offset, joined, pictures)

    area = joined[rooms[at].host].area
    whole = area.hull(piece.area)

    // What kept the piece from one region often keeps it from the next, which then needs no scan.
    if not (flaw is some((x, y)) and whole.has(x, y)) {
      flaw = rooms[at].flaw_in(whole, pictures)
      if flaw is none { return rooms[at].host }
    }

    // No later piece starts any higher, so a region that can't reach this row is finished.
    if rooms[at].flaw_in(area.hull(Rect(area.x, piece.area.y, 1, 1)), pictures) is none {
      at += 1
    } else {
      _ = rooms.remove(at)
    }
  }

  none
}

// What's known of where a moved region could grow and still match. Its top stays that of its first
// piece, so a row that was scanned for one piece needn't be for the next.
type Room {
  // The region's index.
  host: Int,
  offset: Offset,

  // The first piece's top left corner.
  x: Int,
  y: Int,

  // For each height from 0 up, the widest rectangle that matches and has that corner on its top.
  // The first sets the columns that are looked at.
  widest: List<Rect>,
}

fn Room.new(host: Int, first: Region) -> Room {
  Rect { x, y, width, .. } = first.area
  Room { host, offset: first.offset, x, y, widest: [Rect(x, y, width, 0)] }
}

// Returns a pixel that doesn't match, in an area that the region might grow to.
fn Room.flaw_in(edit self, area: Rect, pictures: Pictures) -> (Int, Int)? {
  proved require @is_sound(pictures)

  claim @is_sound(pictures) and @host == old @host and @offset == old @offset
  claim result is not none or pictures.match_at(area, @offset)

  loop {
    while @widest.size <= area.height { @scan_next_row(pictures) }
    (columns, found) = (@widest[0], @widest[area.height])
    if found.encloses(area) { return none }
    if found.x > max(area.x, columns.x) { return @stop_at(found.x - 1) }
    if found.right() < min(area.right(), columns.right()) { return @stop_at(found.right()) }
    @widest = [@widened(area, pictures.movable_by(@offset))]
  }
}

// The pixel at which the rectangles lost a column.
fn Room.stop_at(self, column: Int) -> (Int, Int) {
  (column, @y + @widest.partition_point(each => each.x <= column < each.right()) - 1)
}

// The columns are doubled toward an area. So a region seldom starts over, and doesn't scan a wide
// blank page that no piece asks for.
fn Room.widened(self, area: Rect, movable: Rect) -> Rect {
  require movable.has(@x, @y)

  columns = @widest[0]
  var left = columns.x, right = columns.right()
  if area.x < left { left = max(left - columns.width, movable.x) }
  if area.right() > right { right = min(right + columns.width, movable.right()) }
  Rect(left, @y, right - left, 0)
}

fn Room.scan_next_row(edit self, pictures: Pictures) {
  proved require @is_sound(pictures)

  claim @is_sound(pictures) and @host == old @host and @offset == old @offset

  last = @widest[@widest.size - 1]
  (was, now) =
    (pictures.before.rows[last.bottom() - @offset.dy], pictures.after.rows[last.bottom()])
  (dx, tolerance) = (@offset.dx, pictures.tolerance)
  var left = @x, right = @x
  while left > last.x and was[left - 1 - dx].distance(now[left - 1]) <= tolerance { left -= 1 }
  while right < last.right() and was[right - dx].distance(now[right]) <= tolerance { right += 1 }
  @widest.push(Rect(left, @y, right - left, last.height + 1))
}
