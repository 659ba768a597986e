// What the scripts that judge large pictures share.
import shotjudge { Color, Grid, Kind, Options, Pane, Report }
import ./timing { Timed, timed }

pub const white = Color(255, 255, 255)
pub const black = Color(0, 0, 0)

pub data WrongKinds { name: Text, found: List<Kind> }

pub fn judge(name: Str, before: Grid, after: Grid, expected: [Kind], take panes: List<Pane> = []) {
  report = announced(name, before, after, Options { panes })
  found = Set.of(report.regions.map(region => region.kind))
  if found != Set.of(expected) { fail WrongKinds { name, found: found.keys() } }
}

pub data WrongCount { name: Text, found: Int }

// For a pair whose differences are all moves.
pub fn count_moves(name: Str, before: Grid, after: Grid, expected: Int) {
  found = announced(name, before, after, Options {}).regions
  if found.any(region => region.kind != :moved) {
    fail WrongKinds { name, found: Set.of(found.map(region => region.kind)).keys() }
  }

  if found.size != expected { fail WrongCount { name, found: found.size } }
}

fn announced(name: Str, before: Grid, after: Grid, options: Options) -> Report {
  Timed { report, time } = timed(before, after, options)
  Console.print("{name}: {report.regions.size} regions in {time.ms()} ms")
  report
}
