// The ink that a finding in pushed rows has in each picture.
import ../band { Band }
import ../geometry { Rect }
import ../groups { Group, runs_where }
import ../marks { Mark, Marks }
import ../moves { ink_of }
import ../versions { Version }

// Pixels that have ink in one of the pictures.
pub data Footprint { version: Version, runs: List<Rect> }

// What an area of a band lost and gained, each at its positions in its own picture.
pub fn footprints_in(band: Band, area: Rect) -> (Footprint, Footprint) {
  ink = ink_of(band, Group { area, runs: runs_where([area], (x, y) => band.has_changed(x, y)) })
  lost = ink.old_runs.map(run => run.shifted(band.offset().reversed()))
  (Footprint { version: :old, runs: lost }, Footprint { version: :new, runs: ink.new_runs })
}

// Whether any of its pixels differs and isn't masked.
pub fn Footprint.is_counted(self, marks: Marks) -> Bool { has_mark(marks, @runs, :content) }

pub fn has_mark(marks: Marks, runs: [Rect], mark: Mark) -> Bool {
  runs.any(run => marks[run.y][run.x..run.right()].has(mark))
}
