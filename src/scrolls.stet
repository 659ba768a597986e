// Finds content that slid within its own bounds, as in a pane that scrolled or a card on a photo.
//
// Nothing says what should come into view at one end, or where the other end went. So only the
// middle is explained, and the ends are left to be judged as changes of their own.
import ./band { Band }
import ./geometry { Offset, Rect }
import ./groups { Group, pixel_count }
import ./moves { Move }
import ./search { Matcher, nearest_offset }

// The part that's both moved from and moved onto.
pub fn middle(move: Move) -> Rect { move.from.overlap(move.to()) }

// Returns the shortest slide of a group's whole area that explains most of its pixels.
pub fn find_scroll(band: Band, group: Group, radius: Size) -> Move? {
  claim if result is some(move) { move.is_sound(band, radius) }

  total = pixel_count(group.runs)
  reach = min(radius, max(group.area.width, group.area.height) / 2)
  var matcher = Matcher(group.runs[0])
  offset = try nearest_offset(band, reach, tried => {
    move = slide(group.area, tried)
    explained = middle(move)
    explained.width * explained.height * 2 > total
      and matcher.has_moved(band, move.from, tried)
      and group.runs.sum(run => explained.overlap(run).width) * 2 > total
  })

  slide(group.area, offset)
}

fn slide(area: Rect, offset: Offset) -> Move {
  Move { from: area.overlap(area.shifted(offset.reversed())), offset }
}
