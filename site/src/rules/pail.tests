fn on_arrival(take drop: Drop) -> Point {
  var flying = drop
  for _ in 0..ticks_to_aim { flying = flying.flown() }
  flying.at
}

expect Aim.toward(640, 150) == Aim { x: 640, y: 150 }
expect Aim.toward(-5, 9000) == Aim { x: 300, y: 480 }

test "the middle of the spray goes through the place that it's aimed at" (aim: Aim) {
  miss = on_arrival(aim.middle_drop()).minus(at_pixel(aim.x, aim.y))
  expect miss.x.abs() < pixel / 100 and miss.y.abs() < pixel / 100
}

test "the spray arrives wider than a bucket, and within 40 pixels of its aim" (aim: Aim) {
  misses = aim.spray().map(drop => on_arrival(drop).minus(at_pixel(aim.x, aim.y)))
  expect misses.all(miss => miss.x.abs() <= 40 * pixel and miss.y.abs() <= 40 * pixel)
  expect misses.any(miss => miss.x > 30 * pixel) and misses.any(miss => miss.x < -30 * pixel)
}
