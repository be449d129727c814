// Compares the time of the same work in a small family and a large one.

import copies { Dataset }
import ./checking { check }

// Going through the large family makes a change thousands of times slower, and noise far less.
const allowed_ratio = 20

// Two datasets that differ only in the size of their families.
pub data Families { small: Dataset, large: Dataset, slow: List<Text> = [] }

pub fn Families.compare<E>(edit self, label: Str, work: fn(edit Dataset) fails E) {
  in_small = time_of(() => work(edit @small))
  in_large = time_of(() => work(edit @large))
  Console.print("{label}: {in_small} in a small family, {in_large} in a large one")
  if in_large > in_small * allowed_ratio { @slow.push(label) }
}

// Call this last, so that a script names all that's slow.
pub fn Families.check_none_slow(self) { check("what slows down as the family grows", @slow, []) }

// The best of several tries, so that a busy machine doesn't count.
fn time_of<E>(work: fn() fails E) -> Duration {
  var best = 24h
  for _ in 0..10 {
    start = Clock.monotonic()
    for _ in 0..5 { work() }
    best = min(best, Clock.monotonic() - start)
  }

  best
}
