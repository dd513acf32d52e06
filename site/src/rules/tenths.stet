// The ticks that winding stops at.
import ./space { ticks_a_second }

const tenth = ticks_a_second / 10

pub fn tenth_before(tick: Int) -> Int {
  claim result % 12 == 0 and tick - 12 <= result < tick

  (tick - 1).floor_div(tenth) * tenth
}

pub fn tenth_after(tick: Int) -> Int {
  claim result % 12 == 0 and tick < result <= tick + 12

  (tick.floor_div(tenth) + 1) * tenth
}

// Where a drag to this tick lands, which is the nearest whole tenth of a second, or the end.
pub fn nearest_stop(tick: Int, end: Int) -> Int {
  require 0 <= tick <= end
  claim 0 <= result <= end and (result % 12 == 0 or result == end)
  claim (result - tick).abs() <= min(6, end - tick)

  (earlier, later) = (tenth_before(tick + 1), min(tenth_after(tick), end))
  if tick - earlier < later - tick { earlier } else { later }
}
