// Judges two versions of a small page, and saves the picture for review as review.ppm.
import io
import shotjudge { Color, Grid, Options, Rect, Report, compare }

const paper = Color(255, 255, 255)
const ink = Color(30, 40, 60)
const green = Color(40, 160, 90)
const clock = Rect(280, 4, 36, 16)

// A real program would get its pictures from Grid.from_rgba(width, height, bytes).
fn approved_page() -> Grid {
  var page = Grid.filled(320, 180, paper)
  page.fill(Rect(0, 0, 320, 24), ink)
  page.fill(Rect(284, 8, 20, 8), paper)                // The clock
  page.fill(Rect(16, 40, 32, 32), ink)                 // A logo
  page.fill(Rect(80, 44, 64, 24), Color(30, 90, 220))  // A button
  page.fill(Rect(180, 44, 20, 20), green)              // An icon
  add_chart(edit page, 100)
  page
}

fn new_page() -> Grid {
  var page = Grid.filled(320, 200, paper)
  page.fill(Rect(0, 0, 320, 24), ink)
  page.fill(Rect(284, 8, 28, 8), paper)  // The clock has ticked.
  page.fill(Rect(16, 40, 32, 32), ink)
  page.fill(Rect(48, 40, 1, 32), Color(170, 175, 180))   // The logo's edge is softer.
  page.fill(Rect(80, 44, 64, 24), Color(200, 40, 40))    // The button is red.
  page.fill(Rect(186, 47, 20, 20), green)                // The icon has slipped.
  page.fill(Rect(250, 50, 12, 12), ink)                  // This badge is new.
  page.fill(Rect(0, 90, 320, 20), Color(255, 240, 190))  // This banner pushes the chart down.
  add_chart(edit page, 120)
  page
}

fn add_chart(edit page: Grid, top: Int) {
  for bar, length in [200, 120, 260] { page.fill(Rect(16, top + 24 * bar, length, 10), green) }
}

fn judge_pages() -> Report {
  compare(approved_page(), new_page(), Options { color_tolerance: 2, ignore: [clock] })
}

fn to_ppm(picture: Grid) -> List<u8> {
  var file = "P6 {picture.width} {picture.height} 255\n".into_bytes()
  for row in picture.rows {
    for color in row { file.extend([color.red, color.green, color.blue]) }
  }

  file
}

fn main() {
  report = judge_pages()
  Console.print("{report.verdict}: {report.counts.differing.with_commas()} pixels differ")
  for region in report.regions { Console.print("{region}") }
  io.save("review.ppm", to_ppm(report.marked_up))
}
