// A route that's being sailed, by the player or by the miller, and the way to each of its moments.
import ./leg { Leg }
import ./levels { Level, Toss, levels }
import ./logbook { Fix, Logbook }
import ./pail { Aim }
import ./voyage { Voyage }

pub type Play {
  pub readonly level_number: Int,

  // Whether the miller is showing how it's done. The player can't throw then, and nothing is
  // recorded.
  pub readonly is_watching: Bool,

  // The logbook at the moment that's shown.
  pub readonly log: Logbook,

  // There's one for each throw, in order. Those that the logbook hasn't got to are still ahead.
  pub readonly legs: List<Leg>,
}
  claim 0 <= @level_number < levels.size and is_whole_log(@log, levels[@level_number])
  // A voyage never has more than three throws, counting those ahead.
  claim @log.throws.size <= @legs.size <= 3
  claim every thrown, leg in @legs {
    is_whole_log(leg.before, levels[@level_number]) and leg.before.throws.size == thrown
  }
  // The miller's voyage never becomes the player's, and a voyage never moves to another route.
  claim every method {
    @is_watching == old @is_watching and @level_number == old @level_number
  }

// Whether it's a voyage on this level, with every one of its throws and calls written down.
spec fn is_whole_log(log: Logbook, level: Level) -> Bool {
  log.voyage.route == level.route
    and log.voyage.leak == level.leak
    and log.calls.size == log.voyage.calls
    and log.throws.size == 3 - log.voyage.pails_left
}

pub fn Play.new(level_number: Int, is_watching: Bool = false) -> Play {
  require 0 <= level_number < levels.size
  claim result.level_number == level_number and result.is_watching == is_watching
  claim result.log.throws.is_empty() and result.log.voyage.tick == 0
  claim result.tosses() == if is_watching { levels[level_number].tosses } else { [] }

  log = Logbook(levels[level_number].voyage())
  legs = if is_watching { legs_of(log, levels[level_number].tosses) } else { [] }
  Play { level_number, is_watching, log, legs }
}

// The first toss has to be made at the start.
fn legs_of(start: Logbook, tosses: [Toss]) -> List<Leg> {
  var legs = List<Leg>()
  for toss in tosses {
    before = if legs.last() is some(latest) { latest.at(toss.tick) } else { start }
    if before.voyage.tick != toss.tick { panic("the first toss is late") }
    legs.push(Leg(before, toss.aim))
  }

  legs
}

pub fn Play.level(self) -> read Level { levels[@level_number] }
pub fn Play.can_throw(self) -> Bool { @log.voyage.can_throw() and not @is_watching }
pub fn Play.can_take_back(self) -> Bool { @log.voyage.pails_thrown() > 0 and not @is_watching }

// Every throw, whether it's been made or is still ahead.
pub fn Play.tosses(self) -> List<Toss> { @legs.map(leg => Toss { tick: leg.tick(), aim: leg.aim }) }

// The logbook as it will be at the voyage's end.
pub fn Play.end(self) -> read Logbook {
  if @legs.last() is some(last) { last.end } else { @log }
}

// The tick that's shown, which stays at the end while a finished wheel runs down.
pub fn Play.moment(self) -> Int { min(@log.voyage.tick, @end().voyage.tick) }

// Where the next throw ahead is aimed, if time has got to it.
fn Play.due_aim(self) -> Aim? {
  next = try @legs.get(@log.throws.size)
  if next.tick() <= @log.voyage.tick { next.aim } else { none }
}

// Where the miller is about to throw, if it's time to.
pub fn Play.millers_aim(self) -> Aim? {
  if @is_watching { @due_aim() } else { none }
}

// Whether this is the earlier play with one more pail thrown, and its moment kept.
pub spec fn Play.has_thrown(self, was: Play, aim: Aim) -> Bool {
  @log.voyage == was.log.voyage.thrown(aim)
    and @log.throws.last()?.aim == aim
    and @legs.get(was.log.throws.size)?.before == was.log
}

// Throws the player's pail, and drops the throws ahead. Returns false if the player may not.
pub fn Play.throw(edit self, aim: Aim) -> Bool {
  claim result == (old @log.voyage.can_throw() and not @is_watching)
  claim if result { @has_thrown(old self, aim) } else { identical(self, old self) }

  if not @can_throw() { return false }
  @legs.truncate(@log.throws.size)
  @legs.push(Leg(@log, aim))
  @log.throw(aim)
  true
}

// Throws the miller's pail. Returns false if none is due.
pub fn Play.throw_for_miller(edit self) -> Bool {
  claim result == (old @millers_aim() is not none and old @log.voyage.can_throw())
  claim if result {
    @is_watching and @has_thrown(old self, @level().tosses[old @log.throws.size].aim)
  } else {
    identical(self, old self)
  }

  @log.throw(@millers_aim() else return false)
  true
}

// Runs for one tick, and makes again any throws of the player's that it gets to. The miller's wait
// for `throw_for_miller`.
pub fn Play.advance(edit self) {
  require @millers_aim() is none

  @log.advance()
  if @is_watching { return }
  while @due_aim() is some(aim) { @log.throw(aim) }
}

// Goes to this tick, or to the nearer end of the voyage, with each throw up to then made.
pub fn Play.wind_to(edit self, tick: Int) {
  first = @legs.first() else return
  moment = tick.clamp(first.tick(), @end().voyage.tick)
  latest = @legs.last_where(leg => leg.tick() <= moment) else first
  @log = latest.at(moment)
}

// Whether this is the earlier play, back at the moment of its latest throw, without that throw or
// any later one.
pub spec fn Play.has_gone_back(self, was: Play) -> Bool {
  latest = was.log.throws.size - 1
  @log == was.legs[latest].before and @legs == was.legs[..latest]
}

// Goes back to the moment of the latest throw that's been made, and returns where that was aimed.
pub fn Play.take_back(edit self) -> Aim? {
  claim if not @is_watching and old @log.voyage.pails_left < 3 {
    @has_gone_back(old self) and result is not none and result == old @log.throws.last()?.aim
  } else {
    identical(self, old self) and result is none
  }

  if not @can_take_back() { return none }
  latest = @log.throws.size - 1
  aim = @legs[latest].aim
  @log = @legs[latest].before
  @legs.truncate(latest)
  aim
}
