// Joins the moved regions that share an offset, as far as the rectangle around them matches at it.
// One that took in a still divider or a real change would say that those had moved.
import ./geometry { Offset, Rect, nowhere }
import ./grid { Grid }
import ./regions { Region }

// The regions have to be in reading order, and so is the result. Each move joins the first that it
// can. A rectangle that doesn't match never will once it's larger, so no two that are left could be
// joined.
pub fn join_moves(regions: [Region], before: Grid, after: Grid, tolerance: u8) -> List<Region> {
  ahead = areas_ahead(regions)
  var joined = List<Region>(), open = Map<Offset, List<Room>>()
  for at, region in regions {
    if region.kind == :moved {
      edit rooms = open.get_or_insert(region.offset, [])
      if find_host(region.area, edit rooms, joined, before, after, tolerance) is some(host) {
        joined[host].area = joined[host].area.hull(region.area)
        joined[host].pixel_count += region.pixel_count
        continue
      }

      rooms.push(Room(joined.size, region, ahead[at]))
    }

    joined.push(region)
  }

  joined.sorted_by(region => (region.area.y, region.area.x, Int(region.kind)))
}

// For each region, the rectangle around it and the later ones that have its offset.
fn areas_ahead(regions: [Region]) -> List<Rect> {
  var ahead = List.filled(regions.size, nowhere), latest = Map<Offset, Rect>()
  for at, region in reverse regions {
    ahead[at] = region.area.hull(latest.get(region.offset) else nowhere)
    latest[region.offset] = ahead[at]
  }

  ahead
}

// Returns the index of the first region that has room for a piece.
fn find_host(
  piece: Rect,
  edit rooms: List<Room>,
  joined: [Region],
  before: Grid,
  after: Grid,
  tolerance: u8,
) -> Int? {
  for edit room in rooms {
    room.scan_to(max(joined[room.host].area.bottom(), piece.bottom()), before, after, tolerance)
  }

  // No later piece starts any higher, so a region that can't reach this row is finished.
  rooms.retain(room => room.holds(joined[room.host].area.hull(Rect(room.x, piece.y, 1, 1))))
  rooms.first_where(room => room.holds(joined[room.host].area.hull(piece)))?.host
}

// Where a moved region could grow and still match. Its top stays that of its first piece, so each
// row below that is scanned just once, however many pieces are tried.
type Room {
  // The region's index.
  host: Int,
  offset: Offset,

  // The first piece's top left corner.
  x: Int,
  y: Int,

  // For each height from 0 up, the widest rectangle that matches and has that corner on its top.
  widest: List<Rect>,
}

// No column outside `bounds` is ever scanned.
fn Room.new(host: Int, first: Region, bounds: Rect) -> Room {
  Rect { x, y, .. } = first.area
  Room { host, offset: first.offset, x, y, widest: [Rect(bounds.x, y, bounds.width, 0)] }
}

fn Room.scan_to(edit self, bottom: Int, before: Grid, after: Grid, tolerance: u8) {
  for height in @widest.size..=bottom - @y {
    (last, row) = (@widest[height - 1], @y + height - 1)
    (was, now, dx) = (before.rows[row - @offset.dy], after.rows[row], @offset.dx)
    var left = @x, right = @x
    while left > last.x and was[left - 1 - dx].distance(now[left - 1]) <= tolerance { left -= 1 }
    while right < last.right() and was[right - dx].distance(now[right]) <= tolerance { right += 1 }
    @widest.push(Rect(left, @y, right - left, height))
  }
}

// The area's rows have to have been scanned.
fn Room.holds(self, area: Rect) -> Bool { @widest[area.bottom() - @y].encloses(area) }
