// Pushed rows hide nothing that appeared or vanished.
import shotjudge { Allowance, Grid, Options, Rect, Report, compare, unlimited }
import ./drawing { black, blue, page }

fn picture(height: Int, banner: Rect, boxes: [Rect]) -> Grid {
  page(100, height, [(banner, blue)] + boxes.map(box => (box, black)))
}

const no_banner = Rect(0, 0, 0, 0)

fn allowing(content: Size) -> Options { Options { allow: Allowance { moved: unlimited, content } } }

fn content_of(report: Report) -> List<Text> {
  report.regions.filter(region => region.kind == :content).map(region => "{region}")
}

// Four lines, which a banner of some height has pushed down, and some boxes.
fn article(height: Int, banner: Rect, boxes: [Rect]) -> Grid {
  lines = [(10, 50), (30, 60), (140, 30), (150, 60)]
  picture(height, banner, lines.map(((y, width)) => Rect(30, y + banner.height, width, 4)) + boxes)
}

const column_banner = Rect(25, 0, 75, 40)
const sidebar_box = Rect(5, 100, 8, 8)

test "a box that's lost from pushed rows hasn't moved to its twin in a still sidebar" {
  short = article(160, no_banner, [sidebar_box, Rect(30, 60, 8, 8)])
  long = article(200, column_banner, [sidebar_box])
  options = Options { ..allowing(3000), ignore: each([], [Rect(0, 0, 25, 200)]) }
  (lost, gained) = (compare(short, long, options), compare(long, short, options))
  expect content_of(lost) == ["content: 8x8 at (30, 100), offset (0, 40), 64 pixels"]
  expect content_of(gained) == ["content: 8x8 at (30, 60), offset (0, -40), 64 pixels"]
  for report in [lost, gained] {
    expect report.verdict == :failed and report.counts.content == 3064
    expect report.regions.all(region => region.offset.dx == 0)
  }
}

test "if it was only pushed, the banner is all the content" {
  short = article(160, no_banner, [sidebar_box, Rect(30, 60, 8, 8)])
  long = article(200, column_banner, [sidebar_box, Rect(30, 100, 8, 8)])
  for report in [compare(short, long, allowing(3000)), compare(long, short, allowing(3000))] {
    expect report.verdict == :passed and report.counts.content == 3000
  }
}
