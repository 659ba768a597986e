// What the scripts that judge large pictures share.
import shotjudge { Color, Grid, Kind, Options, Pane, compare }

pub const white = Color(255, 255, 255)
pub const black = Color(0, 0, 0)

pub data WrongKinds { name: Text, found: List<Kind> }

pub fn judge(name: Str, before: Grid, after: Grid, expected: [Kind], take panes: List<Pane> = []) {
  start = Clock.monotonic()
  report = compare(before, after, Options { panes })
  Console.print("{name}: {report.regions.size} regions in {(Clock.monotonic() - start).ms()} ms")
  found = Set.of(report.regions.map(region => region.kind))
  if found != Set.of(expected) { fail WrongKinds { name, found: found.keys() } }
}
