import test_tabs { wait }
import ../helpers { numbers_in, open_game, throw_at }

with test_tabs

test "the spray arrives inside the target's ellipse, and fills it" {
  tab = open_game()
  (rx, ry) =
    (numbers_in(tab, ".target ellipse", "rx")[0], numbers_in(tab, ".target ellipse", "ry")[0])

  // This is clear of the wheel, and the spray takes 1.2 seconds to get there.
  throw_at(tab, 320, 300)
  wait(1200ms)
  drops = numbers_in(tab, ".spray", "d").chunks(4).list()
  furthest = drops.map(drop => ((drop[0] - 320.0) / rx).hypot((drop[1] - 300.0) / ry)).max()
  expect drops.size == 60 and 0.95 < (furthest else 0.0) <= 1.0
}
