// Compares the time of the same work in a small family and a large one.

// Going through the large family makes a change thousands of times slower, and noise far less.
const allowed_ratio = 20

// The best of several tries, so that a busy machine doesn't count.
pub fn time_of<E>(work: fn() fails E) -> Duration {
  var best = 24h
  for _ in 0..10 {
    start = Clock.monotonic()
    for _ in 0..5 { work() }
    best = min(best, Clock.monotonic() - start)
  }

  best
}

pub fn is_slow(label: Str, in_small: Duration, in_large: Duration) -> Bool {
  Console.print("{label}: {in_small} in a small family, {in_large} in a large one")
  in_large > in_small * allowed_ratio
}

// A script's exit code.
pub fn verdict(slow_count: Int) -> u8 {
  if slow_count == 0 { return 0 }
  Console.print("{slow_count} kinds of change slow down as the family grows")
  1
}
