// A thrown pailful, and how its drops fly.
import ./space { Point, at_pixel, pixel }

pub const pailful = 60

// Where the water leaves the pail.
pub const hand = at_pixel(215, 215)

// The middle of the spray gets to the place that it's aimed at this many ticks after the throw.
pub const ticks_to_aim = 144

// A drop falls this much faster with each tick.
const gravity = 5000

pub const pond_surface = 560 * pixel

// The miller can aim at any pixel within these limits.
pub const nearest_aim = 300
pub const furthest_aim = 900
pub const highest_aim = 80
pub const lowest_aim = 480

pub type AimX = Int where nearest_aim <= it <= furthest_aim
pub type AimY = Int where highest_aim <= it <= lowest_aim
pub data Aim { x: AimX, y: AimY }

// The closest that the miller can aim to the given pixel.
pub fn Aim.toward(x: Int, y: Int) -> Aim {
  Aim { x: x.clamp(nearest_aim, furthest_aim), y: y.clamp(highest_aim, lowest_aim) }
}

pub data Drop { at: Point, velocity: Point }

pub fn Drop.is_in_pond(self) -> Bool { @at.y >= pond_surface }

pub spec fn Drop.next_x(self) -> Int { @at.x + @velocity.x }
pub spec fn Drop.next_y(self) -> Int { @at.y + @velocity.y + gravity }

// Whether this is the earlier drop a tick later, with nothing but gravity acting on it.
pub spec fn Drop.is_tick_after(self, earlier: Drop) -> Bool {
  @at.x == earlier.next_x()
    and @at.y == earlier.next_y()
    and @velocity.x == earlier.velocity.x
    and @velocity.y == earlier.velocity.y + gravity
}

// The same drop, one tick later.
pub fn Drop.flown(self) -> Drop {
  claim result.is_tick_after(self)

  velocity = Point { x: @velocity.x, y: @velocity.y + gravity }
  Drop { at: @at.plus(velocity), velocity }
}

// The drop at the middle of the spray, as it leaves the pail.
pub fn Aim.middle_drop(self) -> Drop {
  gap = at_pixel(@x, @y).minus(hand)
  lift = gravity * (ticks_to_aim + 1) / 2
  Drop { at: hand, velocity: Point { x: gap.x / ticks_to_aim, y: gap.y / ticks_to_aim - lift } }
}

// The drops fan out in a sunflower's pattern, which looks scattered but is the same for every
// throw.
const scatter = List.filled_by(pailful, number => {
  angle = F64(number) * 2.399963
  distance = ((F64(number) + 0.5) / F64(pailful)).sqrt() * F64(pixel) / F64(ticks_to_aim)
  (across, down) = (angle.cos() * distance * 34.0, angle.sin() * distance * 40.0)
  Point { x: across.to_int_clamped(), y: down.to_int_clamped() }
})

pub fn Aim.spray(self) -> List<Drop> {
  claim result.size == pailful and every drop in result { drop.at == hand }

  middle = @middle_drop()
  List.filled_by(pailful, number => Drop {
    at: hand,
    velocity: middle.velocity.plus(scatter[number]),
  })
}
