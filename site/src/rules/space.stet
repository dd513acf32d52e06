// The units that the rules measure in. They're all whole numbers, so a throw plays out the same way
// on every device, and a forecast of it is exact.

// One unit of the picture's viewBox.
pub const pixel = 100_000
pub const meter = 40 * pixel
pub const ticks_a_second = 120

pub const scene_width = 1200
pub const scene_height = 760

// A place in the scene, or a move that's made in one tick. Here y points down.
pub data Point { x: Int = 0, y: Int = 0 }

pub fn Point.plus(self, other: Point) -> Point { Point { x: @x + other.x, y: @y + other.y } }
pub fn Point.minus(self, other: Point) -> Point { Point { x: @x - other.x, y: @y - other.y } }

pub fn at_pixel(x: Int, y: Int) -> Point { Point { x: x * pixel, y: y * pixel } }

// Angles are measured in steps, and this many make a whole turn.
pub const turn = 40_000_000

// The sine of the angle times the length. It's Bhaskara's approximation, which needs only whole
// numbers, and is off by less than a five-hundredth of the length.
pub fn sine_times(length: Int, angle: Int) -> Int {
  claim result.abs() <= length.abs()

  half = turn / 2
  around = angle.floor_mod(turn)

  // Folding the angle before it's rounded makes the wheel's left side mirror its right exactly.
  along = min(around % half, half - around % half) / 1000
  span = half / 1000
  arch = along * (span - along)
  millionths = 16_000_000 * arch / (5 * span * span - 4 * arch)
  height = length * millionths / 1_000_000
  if around < half { height } else { -height }
}
