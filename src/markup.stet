// Draws the picture for review: the second screenshot, faded, with its differences in color.
part proofs/markup

import ./geometry { Rect }
import ./grid { Color, Grid }
import ./groups { runs_where }
import ./marks { Mark, Marks }
import ./regions { Region }
import ./rules { differ_only_where_hidden }

const paper = Color(255, 255, 255)
const pane_edge = Color(170, 70, 200)

// Each mark is drawn between two colors, for the picture's darkest and lightest pixels. That keeps
// text legible, and shows what has gone as a pale trace beside what's there now.
table shades(mark: Mark) -> (Color, Color) {
  :same      => (Color(190, 190, 190), paper)
  :masked    => (Color(90, 100, 110), Color(170, 180, 190))
  :smoothing => (Color(0, 150, 60), Color(170, 235, 170))
  :moved     => (Color(0, 80, 230), Color(220, 236, 255))
  :color     => (Color(200, 115, 0), Color(255, 215, 90))
  :content   => (Color(205, 0, 25), Color(255, 165, 165))
}

pub fn mark_up(after: Grid, marks: Marks, framed: [Region], panes: [Rect]) -> Grid {
  var picture = Grid.filled_by(marks[0].size, marks.size, (x, y) => {
    (dark, light) = shades(marks[y][x])
    blend(dark, light, lightness(after, x, y))
  }) catch _ {
    panic("the marks cover two grids, which can't be empty")
  }

  for area in panes { draw_frame(edit picture, area, pane_edge, marks) }

  // The most serious frames are drawn last.
  for region in framed.sorted_by(each => -Int(each.kind)) {
    (ink, _) = shades(region.kind.class)
    draw_frame(edit picture, region.area.grown(2), ink, marks)
  }

  picture
}

// Those of one pane's regions that get a frame.
pub fn worth_framing(regions: [Region]) -> List<Region> {
  // Pushed rows are cut into pieces around each change, and frames on those would cross the text.
  has_strips = regions.any(region => region.kind is :inserted | :removed)
  regions.filter(region => region.kind != :smoothing and not (region.kind == :moved and has_strips))
}

// No frame covers a differing pixel.
fn draw_frame(edit picture: Grid, area: Rect, ink: Color, marks: Marks) {
  for side in picture.bounds().overlap(area).outline() {
    for run in runs_where([side], (x, y) => marks[y][x] == :same) { picture.fill(run, ink) }
  }
}

// How light a position looks when the picture is laid on white paper.
fn lightness(picture: Grid, x: Int, y: Int) -> u8 {
  color = if picture.bounds().has(x, y) { picture.rows[y][x] } else { paper }
  mix(255, color.brightness(), color.alpha)
}

fn blend(from: Color, to: Color, amount: u8) -> Color {
  Color(
    mix(from.red, to.red, amount),
    mix(from.green, to.green, amount),
    mix(from.blue, to.blue, amount),
  )
}

fn mix(from: u8, to: u8, amount: u8) -> u8 {
  u8((Int(from) * (255 - Int(amount)) + Int(to) * amount) / 255)
}
