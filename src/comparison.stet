// What the steps that explain differences work from: two pictures, their marks and the settings.
import ./alignment { Stretch }
import ./band { Band }
import ./geometry { Offset }
import ./grid { Grid }
import ./marks { Marks }
import ./options { BandOptions, Options }
import ./rules { is_differing }

// The pictures are cut to one pane. Its `max_row_shift` is left out, and only the steps that align
// rows are given it. That's how the others are proved to find the same with alignment on or off.
pub data Comparison {
  before: read Grid,
  after: read Grid,
  marks: read Marks,
  tolerance: u8,
  options: BandOptions,
}

pub fn Comparison.new(before: Grid, after: Grid, marks: Marks, options: Options) -> Comparison {
  Comparison {
    before,
    after,
    marks,
    tolerance: options.color_tolerance,
    options: BandOptions.of(options),
  }
}

// How many rows taller the second picture is.
pub fn Comparison.growth(self) -> Int { @after.height - @before.height }

pub fn Comparison.in_place(self) -> Stretch { Stretch.in_place(@before, @after) }

pub fn Comparison.at_end(self) -> Stretch { Stretch.at_end(@before, @after) }

pub fn Comparison.band(self, rows: Stretch) -> Band { Band(@before, @after, rows, @tolerance) }

// All the rows that a push could have brought from the first picture to the second.
pub fn Comparison.pushed_band(self, shift: Int) -> Band {
  area = @after.bounds().overlap(@before.bounds().shifted(Offset { dy: shift }))
  Band { before: @before, after: @after, area, shift, tolerance: @tolerance }
}

// Every position has a mark, which is `:same` unless the pixel differs.
pub spec fn Comparison.is_marked(self) -> Bool {
  @marks.size == max(@before.height, @after.height) and every y, row in @marks {
    row.size == max(@before.width, @after.width) and every x, mark in row {
      (mark != :same) == is_differing(@before, @after, x, y, @tolerance)
    }
  }
}
