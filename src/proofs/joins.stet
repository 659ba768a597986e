// What stays true while the moved regions are joined.
part of joins

pub spec fn moves_match(regions: [Region], before: Grid, after: Grid, tolerance: Int) -> Bool {
  every region in regions {
    region.kind != :moved or matches_at(before, after, region.area, region.offset, tolerance)
  }
}

// A move lies within one that has its offset, and any other region is just as it was.
pub spec fn are_all_held(pieces: [Region], joined: [Region]) -> Bool {
  every piece in pieces {
    any whole in joined { holds(whole, piece) }
  }
}

// No region is made up.
pub spec fn come_from(joined: [Region], pieces: [Region]) -> Bool {
  every whole in joined {
    any piece in pieces { holds(whole, piece) }
  }
}

spec fn holds(whole: Region, piece: Region) -> Bool {
  if piece.kind == :moved {
    whole.kind == :moved and whole.offset == piece.offset and whole.area.includes(piece.area)
  } else {
    whole == piece
  }
}

spec fn Pictures.match_at(self, area: Rect, offset: Offset) -> Bool {
  matches_at(@before, @after, area, offset, @tolerance)
}

spec fn is_move_by(offset: Offset, regions: [Region], at: Int) -> Bool {
  0 <= at < regions.size and regions[at].kind == :moved and regions[at].offset == offset
}

spec fn are_rooms_for(rooms: [Room], offset: Offset, joined: [Region], pictures: Pictures) -> Bool {
  every room in rooms {
    room.offset == offset and is_move_by(offset, joined, room.host) and room.is_sound(pictures)
  }
}

spec fn Room.is_sound(self, pictures: Pictures) -> Bool {
  every area in @widest {
    area.y == @y and area.x <= @x <= area.x + area.width and pictures.match_at(area, @offset)
  }
}
