// Short summaries of rows, which say how alike two rows are without reading their pixels again.
// Unlike hashes, they stay close when a row has noise, new smoothing or a small edit.
import ./grid { Color, Grid }
import ./marks { Mark, Marks }

const cell_count = 32

// The weights keep hues apart, and leave a cell's mean fine enough to show one changed pixel.
fn level(color: Color) -> Int {
  59 * Int(color.red) + 139 * Int(color.green) + 37 * Int(color.blue) + 22 * Int(color.alpha)
}

const max_level = level(Color(255, 255, 255))

pub type Profile {
  // The range of each cell's mean level. It's a range since a masked pixel could be anything.
  low: [u16; cell_count] = [0; cell_count],
  high: [u16; cell_count] = [0; cell_count],

  // Its distance from the row above, or 0 if it repeats that row to within the tolerance.
  pub novelty: Int = 0,
}

pub fn Profile.distance(self, other: Profile) -> Int {
  var total: u32 = 0
  for cell in 0..cell_count {
    floor = max(@low[cell], other.low[cell])
    ceiling = min(@high[cell], other.high[cell])
    total += u32(max(floor, ceiling) - ceiling)
  }

  total
}

// Summarizes the first `width` pixels of each row.
pub fn profile_rows(grid: Grid, width: Size, marks: Marks, tolerance: u8) -> List<Profile> {
  var profiles = List<Profile>()
  for y, row in grid.rows {
    var profile = summarize(row[..width], marks[y])
    if y > 0 and not repeats(row[..width], grid.rows[y - 1], tolerance) {
      profile.novelty = profile.distance(profiles[y - 1])
    }

    profiles.push(profile)
  }

  profiles
}

fn summarize(row: [Color], marks: [Mark]) -> Profile {
  var profile = Profile {}
  for cell in 0..cell_count {
    (start, end) = (cell * row.size / cell_count, (cell + 1) * row.size / cell_count)
    if start == end { continue }
    var known = 0, unknown = 0
    for x in start..end {
      if marks[x] == :masked { unknown += max_level } else { known += level(row[x]) }
    }

    profile.low[cell] = u16(known / (end - start))
    profile.high[cell] = u16((known + unknown) / (end - start))
  }

  profile
}

pub fn repeats(row: [Color], above: [Color], tolerance: u8) -> Bool {
  for x, color in row {
    if color.distance(above[x]) > tolerance { return false }
  }

  true
}
