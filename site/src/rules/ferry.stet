// The ferry and its landings. Positions are measured from the middle of the pond, with east, to the
// right, as positive.
import ./space { meter, ticks_a_second, turn }
import ./wheel { Wheel }

pub table Landing | title: Str      | meters: Int {
  heron           | "Heron Steps"   | -11
  willow          | "Willow Wharf"  | -7
  bakery          | "Bakery"        | -3
  orchard         | "Orchard"       | 3
  chapel          | "Chapel Stairs" | 7
  inn             | "Otter Inn"     | 11
}

pub fn Landing.position(self) -> Int { @meters * meter }

// The ferry is beside a landing if it's this close to it.
pub const reach = meter

// The fastest that the ferry can go while it calls, which is 0.6 meters a second.
pub const calling_speed = 6 * meter / 10 / ticks_a_second

// The ferry has no position of its own to drift. The wheel winds one unit of rope with each step.
pub fn position(wheel: Wheel) -> Int {
  // Each clockwise turn takes the ferry exactly ten meters east, and it never leaves the pond.
  claim result * turn == wheel.turning * 10 * meter
  claim -13 * meter <= result <= 13 * meter

  wheel.turning
}

pub fn Landing.is_beside(self, ferry: Int) -> Bool {
  claim result == ((@meters - 1) * meter <= ferry <= (@meters + 1) * meter)

  (ferry - @position()).abs() <= reach
}

// Whether a ferry that has made this move in one tick is calling here.
pub fn Landing.is_called_at(self, from: Int, to: Int) -> Bool {
  @is_beside(to) and (to - from).abs() <= calling_speed
}

pub proof fn is_beside_one_landing_at_most(ferry: Int, a: Landing, b: Landing) {
  require -13 * meter <= ferry <= 13 * meter
  claim if a.is_beside(ferry) and b.is_beside(ferry) { a == b }
}
