// All the water that there is. Each drop is in flight, in a bucket or in the pond.
import ./flow { Sweep }
import ./pail { Aim, Drop, pailful }
import ./space { Point, pixel }
import ./wheel { bucket_capacity, bucket_count }

pub const drop_count = 300

// The other claims name these, so this is what ties them to the numbers that players are told.
claim drop_count == 300 and bucket_capacity == 40 and pailful == 60

pub const bucket_width = 54 * pixel
pub const bucket_depth = 40 * pixel

// Each tick, a bucket's pressure grows by the number of drops in it and by the base, so a full one
// leaks faster. A drop falls out whenever the pressure reaches the threshold.
pub table Leak | label: Str      | base: Int | threshold: Int {
  slow         | "Slow leaks"    | 16        | 1440
  brisk        | "Brisk leaks"   | 10        | 800
  gushing      | "Gushing leaks" | 8         | 480
}

pub data Bucket { drops: Int = 0, pressure: Int = 0 }

pub type Water {
  pub readonly flight: List<Drop>,
  pub readonly buckets: List<Bucket>,
  pub readonly pond: Int,
}
  claim @flight.size + @buckets.sum(bucket => bucket.drops) + @pond == drop_count
  claim @pond >= 0 and @buckets.size == bucket_count
  claim every bucket in @buckets { 0 <= bucket.drops <= bucket_capacity }

pub fn Water.new() -> Water {
  claim result.pond == drop_count

  Water { flight: [], buckets: List.filled(bucket_count, Bucket {}), pond: drop_count }
}

pub fn Water.loads(self) -> List<Int> {
  claim result.size == bucket_count
  claim every number, bucket in @buckets { result[number] == bucket.drops }

  @buckets.map(bucket => bucket.drops)
}

pub fn Water.in_buckets(self) -> Int { @buckets.sum(bucket => bucket.drops) }

pub fn Water.is_settled(self) -> Bool {
  claim result == (@flight.is_empty() and @buckets.all(bucket => bucket.drops == 0))

  @pond == drop_count
}

pub fn Water.can_fill_pail(self) -> Bool { @pond >= pailful }

// Dips a pailful out of the pond, and throws it.
pub fn Water.throw(edit self, aim: Aim) {
  require @pond >= pailful
  claim @pond == old @pond - pailful and @flight.size == old @flight.size + pailful
  claim @flight == old @flight + aim.spray() and @buckets == old @buckets

  @flight.append(aim.spray())
  @pond -= pailful
}

// Runs for one tick, in which the buckets' mouths have moved from `before` to `after`.
pub fn Water.advance(edit self, leak: Leak, before: [Point], after: [Point]) {
  require before.size == bucket_count and after.size == bucket_count
  claim @pond >= old @pond and Sweep { before, after }.is_tick_after(self, old self)

  @fly(before, after)
  spec flown = self
  for number in 0..bucket_count {
    invariant Sweep { before, after }.has_leaked(number, flown, self)

    if @buckets[number].drops == 0 { continue }
    hole = after[number].plus(Point { y: bucket_depth })
    @seep(number, leak, Drop { at: hole, velocity: after[number].minus(before[number]) })
  }
}

fn Water.fly(edit self, before: [Point], after: [Point]) {
  require before.size == bucket_count and after.size == bucket_count
  claim @pond >= old @pond and Sweep { before, after }.has_flown(old @flight, old self, self)

  airborne = replace(edit @flight, [])
  for done, drop in airborne {
    invariant @flight.size + @buckets.sum(bucket => bucket.drops) + @pond
      == drop_count - (airborne.size - done)
    invariant Sweep { before, after }.has_flown(airborne[..done], old self, self)

    flown = drop.flown()
    entered = mouth_entered(drop.at, flown.at, before, after)
    if entered is some(number) and @buckets[number].drops < bucket_capacity {
      @buckets[number].drops += 1
    } else if flown.is_in_pond() {
      @pond += 1
    } else {
      @flight.push(flown)
    }
  }
}

// The bucket whose mouth a drop has gone down through, in moving from one place to the other. Both
// are moving, so this compares them before and after the tick, and neither is too fast to be
// caught.
fn mouth_entered(from: Point, to: Point, before: [Point], after: [Point]) -> Int? {
  require before.size == bucket_count and after.size == bucket_count

  for number, mouth in after {
    has_gone_by = to.y >= mouth.y and from.y < before[number].y
    if has_gone_by and (to.x - mouth.x).abs() <= bucket_width / 2 { return number }
  }

  none
}

fn Water.seep(edit self, number: Int, leak: Leak, drip: Drop) {
  require 0 <= number < bucket_count and @buckets[number].drops > 0
  claim @pond == old @pond
  claim every other in 0..bucket_count { other == number or @buckets[other] == old @buckets[other] }
  claim if @buckets[number].drops == old @buckets[number].drops {
    @flight == old @flight
  } else {
    @buckets[number].drops == old @buckets[number].drops - 1 and @flight == old @flight + [drip]
  }

  edit bucket = @buckets[number]
  bucket.pressure += bucket.drops + leak.base
  if bucket.pressure < leak.threshold { return }
  bucket.pressure -= leak.threshold
  bucket.drops -= 1
  @flight.push(drip)
}
