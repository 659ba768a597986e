// Compares how long two comparisons take. Times are only compared with each other, so what passes
// on a fast machine does on a slow one too.
import shotjudge { Grid, Options, Report, compare }

pub data Timed { report: Report, time: Duration }

pub fn timed(before: Grid, after: Grid, options: Options) -> Timed {
  start = Clock.monotonic()
  report = compare(before, after, options)
  Timed { report, time: Clock.monotonic() - start }
}

pub data Limit {
  max_slowdown: Int,

  // Shorter times are mostly noise, so the usual one is taken to be at least this.
  least_measured: Duration,
}

pub data TooSlow { name: Text }

// It gets three tries, since other work on the machine can slow any one of them.
pub fn check_speed(name: Str, limit: Limit, usual: fn() -> Duration, tried: fn() -> Duration) {
  for _ in 0..3 {
    (expected, taken) = (usual(), tried())
    Console.print("{name}: {taken.ms()} ms, against {expected.ms()} ms")
    if taken <= max(expected, limit.least_measured) * limit.max_slowdown { return }
  }

  fail TooSlow { name }
}
