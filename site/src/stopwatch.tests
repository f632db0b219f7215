// These aren't page tests, since a page test's clock only reads whole milliseconds.

// How far a show gets in 90 real seconds, on a screen with that many frames a second.
fn shown_in_90_seconds(frame_rate: Int, slowdown: Slowdown) -> Int {
  start = Clock.monotonic()
  var watch = Stopwatch(start), shown = 0
  for frame in 1..=90 * frame_rate {
    shown += watch.lap(start + 1s * frame / frame_rate, slowdown)
  }

  shown
}

test "the music lasts 90 seconds on any screen" {
  expect shown_in_90_seconds(each(60, 120, 144, 240), 1) == 90_000
}

test "slow motion has the same speed on any screen" {
  expect shown_in_90_seconds(each(60, 120, 144, 240), 3) == 30_000
}

test "a show waits for a page that has stalled, and doesn't catch up afterward" {
  start = Clock.monotonic()
  var watch = Stopwatch(start)
  expect watch.lap(start + 5s, 1) == 300
  expect watch.lap(start + 5016ms, 1) == 16
}
