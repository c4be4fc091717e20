// What the scripts in this folder share. It has no `main`, so it isn't run as one.

const round_time = 2ms

pub fn check(is_true: Bool, rule: Str) {
  if not is_true { panic("expected that {rule}") }
}

// Checks that `subject` takes at most `ratio` times as long as `baseline`. They're timed in turn,
// so the machine's speed doesn't matter. A busy machine can only slow a try down, so the best of
// `tries` counts. Other programs can interrupt several short tries in a row, so a time that's too
// long may get up to `retries` more.
pub fn check_times<E>(
  rule: Str,
  ratio: Int,
  tries: Int,
  baseline: fn() -> Duration fails E,
  subject: fn() -> Duration fails E,
  retries: Int = 0,
) fails E {
  var best_baseline = 1h, best = 1h
  for done in 0..tries + retries {
    if done >= tries and best <= best_baseline * ratio { break }
    best_baseline = min(best_baseline, baseline())
    best = min(best, subject())
  }

  Console.print("{rule}: {best} against {best_baseline}")
  check(best <= best_baseline * ratio, rule)
}

// For work that's too quick to time. It's repeated for one short round, and this returns how long a
// million passes would take at that rate.
pub fn time_a_million<E>(pass: fn() fails E) -> Duration fails E {
  var passes = 0
  start = Clock.monotonic()
  while Clock.monotonic() - start < round_time {
    pass()
    passes += 1
  }

  round_time * 1_000_000 / max(passes, 1)
}
