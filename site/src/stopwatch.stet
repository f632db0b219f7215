// Turns readings of the browser's clock into milliseconds of a show.

// If the page stalls for more milliseconds than this, the show waits for it.
const longest_lap = 300

// How many real milliseconds each of the show's takes.
pub type Slowdown = Int where 1 <= it <= longest_lap

pub type Stopwatch { counted_to: MonotonicTime }

pub fn Stopwatch.new(now: MonotonicTime) -> Stopwatch { Stopwatch { counted_to: now } }

// How far the show moves on, in milliseconds.
pub fn Stopwatch.lap(edit self, now: MonotonicTime, slowdown: Slowdown) -> Size {
  // Short of a stall, no time is lost or made up. What's too short to count waits for the next lap.
  claim if 0s <= now - old @counted_to <= 300ms {
    (@counted_to - old @counted_to).micros() == 1000 * slowdown * result
      and 0 <= (now - @counted_to).micros() < 1000 * slowdown
  }

  @counted_to = max(@counted_to, now - Duration.from_ms(longest_lap))
  passed = max((now - @counted_to).ms(), 0) / slowdown
  @counted_to += Duration.from_ms(passed * slowdown)
  passed
}
