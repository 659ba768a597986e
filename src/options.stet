// What a caller can choose about a comparison.
import ./geometry { Rect }

pub type Percent = Int where 0 <= it <= 100

// An allowance that no picture can exceed.
pub const unlimited: Size = 1 << 56

// How many pixels of each class a comparison may have and still pass.
pub data Allowance {
  smoothing: Size = unlimited,
  moved: Size = 0,
  color: Size = 0,
  content: Size = 0,
}

pub data Options {
  // Two colors match if no channel differs by more than this, once they're multiplied by alpha.
  color_tolerance: u8 = 0,

  // Differences in these areas are masked. They may overlap, or reach outside the pictures.
  ignore: List<Rect> = [],
  allow: Allowance = Allowance {},

  // Differences with at most this many pixels between them belong to one region. The default
  // bridges the spaces in ordinary text.
  merge_gap: Size = 8,

  // How far smoothing may change a pixel, as a share of its edge's contrast. 0 turns it off.
  smoothing_strength: Percent = 60,

  // How far to look for a moved block, along each axis. 0 turns the search off.
  search_radius: Size = 32,

  // How far inserted or removed strips may have pushed a row. 0 turns alignment off.
  max_row_shift: Size = 1000,

  // Parts of the page that are each judged on their own. Where they overlap, the last one counts.
  panes: List<Pane> = [],
}

// It's judged as if both pictures were cut to its area, which may reach outside them. What it
// doesn't set, it takes from the comparison.
pub data Pane {
  name: Text,
  area: Rect,
  color_tolerance: u8? = none,

  // Without one, it shares the comparison's with the rest and the other panes that have none.
  allow: Allowance? = none,
  merge_gap: Size? = none,
  smoothing_strength: Percent? = none,
  search_radius: Size? = none,
  max_row_shift: Size? = none,
}

// What belongs to no pane is judged like a first pane that covers everything and sets nothing.
pub fn rest_pane() -> Pane { Pane { name: "", area: Rect(0, 0, unlimited, unlimited) } }

// All that the searches within a band of rows may know. It has no `max_row_shift`, so they find the
// same whether rows are aligned or not.
pub data BandOptions {
  merge_gap: Size,
  smoothing_strength: Percent,
  search_radius: Size,
  has_ignored_areas: Bool,
}

pub fn BandOptions.of(options: Options) -> BandOptions {
  BandOptions {
    merge_gap: options.merge_gap,
    smoothing_strength: options.smoothing_strength,
    search_radius: options.search_radius,
    has_ignored_areas: not options.ignore.is_empty(),
  }
}
