// A route that's being sailed, by the player or by the miller, and the way to each of its moments.
// The words that its claims use are defined in replay.stet.
import ./leg { Leg, has_one_more_throw }
import ./levels { Level, Toss, levels }
import ./logbook { Logbook }
import ./pail { Aim }
import ./replay { are_in_turn, are_legs_of, has_gone_back, has_thrown, is_moment_of, outset_of }
import ./voyage { Kind }

pub type Play {
  pub readonly level_number: Int,
  pub readonly kind: Kind,

  // The logbook at the moment that's shown.
  pub readonly log: Logbook,

  // There's one for each throw, in order. Those that the logbook hasn't got to are still ahead.
  pub readonly legs: List<Leg>,
}
  claim 0 <= @level_number < levels.size
  // A voyage has three pails, or six in practice, and no more throws, counting those ahead.
  claim @log.voyage.pail_count == (if @kind == :practice { 6 } else { 3 })
  claim @log.throws.size <= @legs.size <= (if @kind == :practice { 6 } else { 3 })
  // Each moment comes of the throw before it, and no throw is ever passed over.
  claim are_in_turn(@legs, outset_of(self))
  claim is_moment_of(@log, outset_of(self), @legs)
  claim if @legs.get(@log.throws.size) is some(next) {
    @log.voyage.tick < next.tick() or (@kind == :demonstration and @log.voyage.tick == next.tick())
  }
  // The miller's throws are always the route's own.
  claim if @kind == :demonstration { are_legs_of(@legs, levels[@level_number].tosses) }
  // The miller's voyage never becomes the player's, practice never becomes a voyage that counts,
  // and a voyage never moves to another route.
  claim every method { @kind == old @kind and @level_number == old @level_number }

pub fn Play.new(level_number: Int, kind: Kind = :scored) -> Play {
  require 0 <= level_number < levels.size
  claim result.level_number == level_number and result.kind == kind
  claim result.log.throws.is_empty() and result.log.voyage.tick == 0
  claim kind == :demonstration or result.legs.is_empty()

  log = Logbook(levels[level_number].voyage(kind: kind))
  legs = if kind == :demonstration { millers_legs(levels[level_number]) } else { [] }
  Play { level_number, kind, log, legs }
}

pub fn Play.level(self) -> read Level { levels[@level_number] }
pub fn Play.can_throw(self) -> Bool { @log.voyage.can_throw() and @kind != :demonstration }

pub fn Play.can_take_back(self) -> Bool {
  @log.voyage.pails_thrown() > 0 and @kind != :demonstration
}

// Every throw, whether it's been made or is still ahead.
pub fn Play.tosses(self) -> List<Toss> {
  claim are_legs_of(@legs, result)

  @legs.map(leg => Toss { tick: leg.tick(), aim: leg.aim })
}

// The logbook as it will be at the voyage's end.
pub fn Play.end(self) -> read Logbook {
  claim if @legs.is_empty() { result == @log } else { result == @legs[@legs.size - 1].end }

  if @legs.last() is some(last) { last.end } else { @log }
}

// The tick that's shown, which stays at the end while a finished wheel runs down.
pub fn Play.moment(self) -> Int { min(@log.voyage.tick, @end().voyage.tick) }

// Where the next throw ahead is aimed, if time has got to it.
fn due_aim(legs: [Leg], log: Logbook) -> Aim? {
  next = try legs.get(log.throws.size)
  if next.tick() <= log.voyage.tick { next.aim } else { none }
}

// Where the miller is about to throw, if it's time to.
pub fn Play.millers_aim(self) -> Aim? {
  if @kind == :demonstration { due_aim(@legs, @log) } else { none }
}

// Throws the player's pail, and drops the throws ahead. Returns false if the player may not.
pub fn Play.throw(edit self, aim: Aim) -> Bool {
  claim result == (old @log.voyage.can_throw() and @kind != :demonstration)
  claim if result { has_thrown(self, old self, aim) } else { identical(self, old self) }
  claim if result {
    @legs.size == @log.throws.size and @legs[..@legs.size - 1] == old @legs[..@log.throws.size]
  }

  if not @can_throw() { return false }
  @legs.truncate(@log.throws.size)
  @legs.push(Leg(@log, aim))
  @log.throw(aim)
  true
}

// Throws the miller's pail. Returns false if none is due.
pub fn Play.throw_for_miller(edit self) -> Bool {
  claim result == (old @millers_aim() is not none and old @log.voyage.can_throw())
  claim @legs == old @legs
  claim if result {
    @kind == :demonstration
      and has_thrown(self, old self, @level().tosses[old @log.throws.size].aim)
  } else {
    identical(self, old self)
  }

  @log.throw(@millers_aim() else return false)
  true
}

// Runs for one tick, and makes again any throws of the player's that it gets to. The miller's wait
// for `throw_for_miller`.
pub fn Play.advance(edit self) {
  require @millers_aim() is none
  claim @legs == old @legs and @log.voyage.tick == old @log.voyage.tick + 1
  claim if @log.throws.size == old @log.throws.size { (old @log.voyage).advanced() == @log.voyage }

  @log.advance()
  if @kind == :demonstration { return }
  while due_aim(@legs, @log) is some(aim) {
    invariant is_moment_of(@log, outset_of(self), @legs)
    invariant @log.voyage.tick == old @log.voyage.tick + 1
    invariant old @log.throws.size <= @log.throws.size <= @legs.size
    invariant if @legs.get(@log.throws.size) is some(next) { @log.voyage.tick <= next.tick() }
    invariant if @log.throws.size == old @log.throws.size {
      (old @log.voyage).advanced() == @log.voyage
    }

    prove @log == @legs[@log.throws.size].before
    @log.throw(aim)
  }
}

// Goes to this tick, or to the nearer end of the voyage, with each throw up to then made.
pub fn Play.wind_to(edit self, tick: Int) {
  claim @legs == old @legs
  claim if @legs.first() is some(first) {
    @log.voyage.tick == max(first.tick(), min(tick, @end().voyage.tick))
      and due_aim(@legs, @log) is none
  } else {
    identical(self, old self)
  }

  first = @legs.first() else return
  moment = tick.clamp(first.tick(), @end().voyage.tick)
  latest = @legs.last_where(leg => leg.tick() <= moment) else first
  @log = latest.at(moment)
  proof has_one_more_throw(latest, @log)
}

// Goes back to the moment of the latest throw that's been made, and returns where that was aimed.
pub fn Play.take_back(edit self) -> Aim? {
  claim if @kind != :demonstration and old @log.throws.size > 0 {
    has_gone_back(self, old self) and result is not none and result == old @log.throws.last()?.aim
  } else {
    identical(self, old self) and result is none
  }

  if not @can_take_back() { return none }
  latest = @log.throws.size - 1
  proof has_one_more_throw(@legs[latest], @log)
  aim = @legs[latest].aim
  @log = @legs[latest].before
  @legs.truncate(latest)
  aim
}

// The miller's whole voyage, sailed ahead of time.
fn millers_legs(level: Level) -> List<Leg> {
  claim are_in_turn(result, level.voyage()) and are_legs_of(result, level.tosses)

  var legs = List<Leg>()
  for done, toss in level.tosses {
    invariant are_in_turn(legs, level.voyage()) and are_legs_of(legs, level.tosses[..done])

    before = if legs.last() is some(latest) {
      latest.at(toss.tick)
    } else {
      Logbook(level.voyage())
    }

    proof if legs.last() is some(latest) { has_one_more_throw(latest, before) }
    if before.voyage.tick != toss.tick { panic("the miller's first toss isn't at the start") }
    legs.push(Leg(before, toss.aim))
  }

  legs
}
