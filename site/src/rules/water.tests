import ./space { at_pixel }

// Ten mouths in a row along the top, far from where any test's drops are, except for those given.
fn mouths_at(first: [Point]) -> List<Point> {
  List.filled_by(bucket_count, number => first.get(number) else at_pixel(2000 + 100 * number, 0))
}

fn water_with(take flight: List<Drop>, loads: [Int] = []) -> Water {
  require loads.size <= bucket_count and loads.all(load => 0 <= load <= bucket_capacity)
  require flight.size + loads.sum() <= drop_count

  buckets = List.filled_by(bucket_count, number => Bucket { drops: loads.get(number) else 0 })
  pond = drop_count - flight.size - loads.sum()
  Water { flight, buckets, pond }
}

fn falling_at(x: Int, y: Int, speed: Int = 5) -> Drop {
  Drop { at: at_pixel(x, y), velocity: at_pixel(0, speed) }
}

const one_mouth = mouths_at([at_pixel(600, 200)])

fn run(edit water: Water, ticks: Int, mouths: [Point], leak: Leak = :slow) {
  for _ in 0..ticks { water.advance(leak, mouths, mouths) }
}

test "a thrown pailful comes out of the pond, and one that misses goes back to it" {
  var water = Water()
  water.throw(Aim { x: 400, y: 300 })
  expect (water.flight.size, water.in_buckets(), water.pond) == (60, 0, 240)
  run(edit water, 300, mouths_at([]))
  expect water.is_settled() and water.flight.is_empty()
}

test "a bucket catches the drops that fall through its mouth, however fast, and no others" {
  caught = [falling_at(573, 198), falling_at(627, 198), falling_at(600, 199, speed: 300)]
  beside = [falling_at(572, 198), falling_at(628, 198)]
  others = [falling_at(600, 100), falling_at(600, 201), falling_at(600, 202, speed: -5)]
  var water = water_with(caught[..] + beside + others)
  run(edit water, 1, one_mouth)
  expect water.loads()[0] == 3
  expect water.flight == (beside[..] + others).map(drop => drop.flown())
}

test "a rising bucket scoops up a drop that hangs above it" {
  var water = water_with([falling_at(600, 203, speed: 0)])
  water.advance(:slow, mouths_at([at_pixel(600, 206)]), one_mouth)
  expect water.loads()[0] == 1
}

test "a full bucket lets the rest of the spray go by" {
  var water = water_with(List.filled(5, falling_at(600, 198)), loads: [38])
  run(edit water, 1, one_mouth)
  expect water.loads()[0] == 40 and water.flight.size == 3
}

test "a full bucket leaks faster than one that's nearly empty" {
  var water = water_with([], loads: [40, 5])
  run(edit water, 120, mouths_at([]))

  // In a second, the pressures come to about 120 × 54 and 120 × 21, and a drop takes 1,440.
  expect water.loads()[..2] == [36, 4]
}

test "every kind of leak empties a bucket, the bigger ones sooner" {
  (leak, seconds) = each((Leak.slow, 15), (Leak.brisk, 11), (Leak.gushing, 7))
  var water = water_with([], loads: [40])
  run(edit water, (seconds - 1) * 120, one_mouth, leak: leak)
  expect water.in_buckets() > 0
  run(edit water, 120, one_mouth, leak: leak)
  expect water.in_buckets() == 0
}

test "a leak drips into the bucket below" {
  var water = water_with([], loads: [40])
  run(edit water, 240, mouths_at([at_pixel(600, 200), at_pixel(600, 300)]))
  expect water.loads()[1] > 0
}
