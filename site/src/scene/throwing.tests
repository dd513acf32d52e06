import test_tabs { css, wait }
import ../helpers { numbers_in, open_game, throw_at, throw_to_miss }

with test_tabs

test "the spray arrives inside the target's ellipse, and fills it" {
  tab = open_game()
  (rx, ry) =
    (numbers_in(tab, ".target ellipse", "rx")[0], numbers_in(tab, ".target ellipse", "ry")[0])

  // This is clear of the wheel, and the spray takes 1.2 seconds to get there.
  throw_at(tab, 320, 300)
  wait(1200ms)
  drops = numbers_in(tab, ".spray", "d").chunks(4).list()
  furthest = drops.map(drop => ((drop[0] - 320.0) / rx).hypot((drop[1] - 300.0) / ry)).max()
  expect drops.size == 60 and 0.95 < (furthest else 0.0) <= 1.0
}

test "each practice pail is drawn where it can be seen, and the miller swings for every throw" {
  set_time_limit(120s)
  tab = open_game()
  tab.click("Practice")
  for pail in tab.bounding_boxes(css(".pail:not(.miller .pail)")) {
    expect tab.bounding_boxes(css(".pail, .smock, .face")).count(part => part.overlaps(pail)) == 1
  }

  expect tab.count(css(".pail")) == 6 and tab.count(css(".swung")) == 0
  for left in reverse 0..6 {
    throw_to_miss(tab)
    expect tab.count(css(".pail")) == left and tab.count(css(".swung")) == 1
    wait(500ms)
  }
}

test "water that misses makes ripples where it falls" {
  tab = open_game()
  throw_to_miss(tab)
  wait(1s)
  expect tab.count(css(".ripple")) == 0
  wait(1s)
  expect tab.count(css(".ripple")) == 40
  expect 280.0 < numbers_in(tab, ".ripple:last-of-type", "cx")[0] < 380.0
}
