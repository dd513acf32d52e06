fn loaded(bucket: Int) -> List<Int> {
  List.filled_by(bucket_count, other => if other == bucket { 40 } else { 0 })
}

fn after(ticks: Int, loads: [Int], take start: Wheel = Wheel()) -> Wheel {
  var wheel = start
  for _ in 0..ticks { wheel.advance(loads) }
  wheel
}

test "the buckets hang round the rim, and go clockwise as the turning grows" {
  expect Wheel().mouths()[2] == at_pixel(750, 290)
  expect Wheel().mouths()[7] == at_pixel(450, 290)
  expect Wheel { turning: turn / 4 }.mouths()[2] == at_pixel(600, 440)
}

test "water on the right turns the wheel clockwise, and water on the left turns it back" {
  expect after(60, loaded(2)).turning > 0
  expect after(60, loaded(7)).turning == -after(60, loaded(2)).turning
}

test "a wheel that's evenly loaded stays still" {
  expect after(60, List.filled(bucket_count, 40)) == Wheel()
}

test "a full bucket swings through the bottom, and then the wheel reverses" {
  expect after(200, loaded(2)).speed > 0
  swung = after(320, loaded(2))
  expect swung.speed < 0 and swung.turning > turn / 4
}

test "an empty wheel coasts to a dead stop" {
  wheel = after(1200, List.filled(bucket_count, 0), start: Wheel { speed: 50_000 })
  expect wheel.speed == 0 and wheel.turning > 0
}

test "the end of the rope stops the wheel and jerks it back" {
  way = each(-1, 1)
  start = Wheel { turning: way * (most_turning - 10), speed: way * 90_000 }
  wheel = after(1, List.filled(bucket_count, 0), start: start)
  expect wheel == Wheel { turning: way * most_turning, speed: way * -29_947 }
}
