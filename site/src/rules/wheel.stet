// The wheel, which is turned by the weight of the water in its buckets.
import ./space { Point, at_pixel, pixel, sine_times, turn }

pub const bucket_count = 10
pub const bucket_capacity = 40
pub const hub = at_pixel(600, 290)
pub const radius = 150 * pixel

// The ferry's rope runs out after this much turning in either direction.
pub const most_turning = 13 * turn / 10

// A torque of this size adds one step a tick to the speed.
const inertia = 500_000

// Each tick, the axle takes this fraction of the speed, and then a fixed amount as well. It's the
// fixed amount that brings the wheel to a dead stop.
const drag_divisor = 660
const friction = 22

// The turning is the net angle since the start, and the speed is in steps a tick. Both count
// clockwise as positive.
pub type Wheel { pub readonly turning: Int = 0, pub readonly speed: Int = 0 }
  claim -most_turning <= @turning <= most_turning

pub fn Wheel.new() -> Wheel {
  claim result.turning == 0 and result.speed == 0

  Wheel {}
}

// The middle of each bucket's mouth, clockwise from the one that starts just right of the top. The
// buckets hang freely, so their mouths always face up.
pub fn Wheel.mouths(self) -> List<Point> {
  claim result.size == bucket_count
  claim every mouth in result { (mouth.x - hub.x).abs() <= radius }

  List.filled_by(bucket_count, bucket => @mouth(bucket))
}

fn Wheel.mouth(self, bucket: Int) -> Point {
  spacing = turn / bucket_count
  angle = @turning + bucket * spacing + spacing / 2
  Point { x: hub.x + sine_times(radius, angle), y: hub.y - sine_times(radius, angle + turn / 4) }
}

spec fn are_possible(loads: [Int]) -> Bool { loads.all(load => 0 <= load <= bucket_capacity) }

// How hard the water pulls the wheel clockwise: each load times how far right of the hub it hangs.
pub spec fn pull_of(loads: [Int], mouths: [Point]) -> Int {
  require loads.size <= mouths.size

  range_list(0, loads.size).sum(bucket => loads[bucket] * (mouths[bucket].x - hub.x))
}

// Whether the wheel has turned for one tick as this pull allows. Unless the rope has run out, it
// has moved by its speed, and has gathered speed only in the direction of the pull.
pub spec fn Wheel.is_tick_after(self, was: Wheel, pull: Int) -> Bool {
  (@turning - was.turning).abs() <= was.speed.abs() + pull.abs() / inertia
    and if @turning.abs() < most_turning {
      @turning == was.turning + @speed
        and (pull > 0 or @speed <= max(was.speed, 0))
        and (pull < 0 or @speed >= min(was.speed, 0))
    }
}

// Runs for one tick, with the given number of drops in each bucket.
pub fn Wheel.advance(edit self, loads: [Int]) {
  require loads.size == bucket_count
  claim @is_tick_after(old self, pull_of(loads, (old self).mouths()))

  // With no water on it, the wheel can only slow down.
  claim if loads.all(load => load == 0) { @speed == 0 or @speed.abs() < old @speed.abs() }

  // Only the end of the rope can turn the wheel round with a jolt.
  claim if (old @speed) * @speed <= 0 and @turning.abs() < most_turning and are_possible(loads) {
    (@turning - old @turning).abs() <= bucket_count * bucket_capacity * radius / inertia
  }

  var torque = 0
  for bucket, load in loads {
    invariant if are_possible(loads) { torque.abs() <= bucket * bucket_capacity * radius }
    invariant torque == pull_of(loads[..bucket], @mouths())

    if load != 0 { torque += load * (@mouth(bucket).x - hub.x) }
  }

  @speed = slowed(@speed + torque / inertia)

  wanted = @turning + @speed
  @turning = wanted.clamp(-most_turning, most_turning)

  // When the rope runs out, it jerks the wheel back.
  if @turning != wanted { @speed = -@speed / 3 }
}

fn slowed(speed: Int) -> Int {
  // Friction never speeds the wheel up or turns it round, and always slows one that's moving.
  claim if speed == 0 { result == 0 } else { result.abs() < speed.abs() and result * speed >= 0 }

  dragged = speed - speed / drag_divisor
  dragged - dragged.clamp(-friction, friction)
}
