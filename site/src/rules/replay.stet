// The words for play.stet's claims, and the proof that every moment is the one that a plain replay
// of its throws would bring. None of this is ever run.
import ./leg { Leg }
import ./levels { Toss, levels }
import ./logbook { Logbook }
import ./pail { Aim }
import ./play { Play }
import ./voyage { Voyage }

// The voyage before anything is thrown.
pub spec fn outset_of(play: Play) -> Voyage { levels[play.level_number].voyage(kind: play.kind) }

// Whether it's a voyage with this outset, with every one of its throws and calls written down.
spec fn is_whole_log(log: Logbook, outset: Voyage) -> Bool {
  log.voyage.route == outset.route
    and log.voyage.leak == outset.leak
    and log.voyage.pail_count == outset.pail_count
    and log.calls.size == log.voyage.calls
    and log.throws.size == outset.pail_count - log.voyage.pails_left
}

// The logbook just after this many of the throws.
spec fn after_throws(outset: Voyage, legs: [Leg], thrown: Int) -> Logbook? {
  if thrown == 0 { Logbook(outset) } else { (try legs.get(thrown - 1)).start() }
}

// Whether the logbook is of a moment that comes of making its throws by these legs, and waiting.
pub spec fn is_moment_of(log: Logbook, outset: Voyage, legs: [Leg]) -> Bool {
  is_whole_log(log, outset) and log.has_waited_since(after_throws(outset, legs, log.throws.size))
}

// Whether each leg begins at a moment of the one before.
pub spec fn are_in_turn(legs: [Leg], outset: Voyage) -> Bool {
  every thrown, leg in legs {
    leg.before.throws.size == thrown and is_moment_of(leg.before, outset, legs)
  }
}

// Whether the legs make just these tosses.
pub spec fn are_legs_of(legs: [Leg], tosses: [Toss]) -> Bool {
  legs.size == tosses.size and every number, leg in legs {
    leg.tick() == tosses[number].tick and leg.aim == tosses[number].aim
  }
}

// Whether the play is the earlier one with one more pail thrown, and its moment kept.
pub spec fn has_thrown(play: Play, was: Play, aim: Aim) -> Bool {
  play.log.voyage == was.log.voyage.thrown(aim)
    and play.log.throws.last()?.aim == aim
    and play.legs.get(was.log.throws.size)?.before == was.log
}

// Whether the play is the earlier one, back at the moment of its latest throw, without that throw
// or any later one.
pub spec fn has_gone_back(play: Play, was: Play) -> Bool {
  latest = was.log.throws.size - 1
  play.log == was.legs[latest].before and play.legs == was.legs[..latest]
}

// The logbook of someone who makes these throws, each at its moment, and just waits for this tick.
spec fn by_waiting(outset: Voyage, tosses: [Toss], tick: Int) -> Logbook? {
  last = tosses.last() else return Logbook(outset).after(tick)
  before = try by_waiting(outset, tosses[..tosses.size - 1], last.tick)
  (try before.thrown(last.aim)).after(tick - last.tick)
}

// However a moment was reached, it's the one that waiting brings. So is the slider's end.
pub proof fn is_as_if_by_waiting(play: Play, tosses: [Toss]) {
  require are_legs_of(play.legs, tosses)

  spec (outset, made, now) = (outset_of(play), play.log.throws.size, play.log.voyage.tick)
  claim by_waiting(outset, tosses[..made], now) == play.log
  claim if play.legs.last() is some(last) {
    by_waiting(outset, tosses, last.end.voyage.tick) == last.end
  }

  // The throws that are made are just those up to this moment, but for one that the miller is
  // aiming.
  claim every toss in tosses[..made] { toss.tick <= now }
  claim every toss in tosses[made..] {
    toss.tick > now or (play.kind == :demonstration and toss.tick == now)
  }

  // Each leg begins at a moment of the one before, so this goes back through them to the start.
  is_reached_by_waiting(play.log, outset, play.legs, tosses, made)
  if play.legs.last() is some(last) {
    is_reached_by_waiting(last.end, outset, play.legs, tosses, tosses.size)
  }

  prove every number in 0..tosses.size {
    if number < made {
      tosses[number].tick <= now
    } else {
      tosses[number].tick >= tosses[made].tick
    }
  } by {
    if number < made { are_in_order(play.legs, outset, number, made - 1) }
  }
}

proof fn is_reached_by_waiting(
  log: Logbook,
  outset: Voyage,
  legs: [Leg],
  tosses: [Toss],
  thrown: Int,
) {
  require outset.tick == 0 and are_in_turn(legs, outset) and are_legs_of(legs, tosses)
  require 0 <= thrown <= legs.size and log.has_waited_since(after_throws(outset, legs, thrown))
  claim by_waiting(outset, tosses[..thrown], log.voyage.tick) == log

  if thrown > 0 {
    is_reached_by_waiting(legs[thrown - 1].before, outset, legs, tosses, thrown - 1)
  }
}

proof fn are_in_order(legs: [Leg], outset: Voyage, earlier: Int, later: Int) {
  require are_in_turn(legs, outset) and 0 <= earlier <= later < legs.size
  claim legs[earlier].tick() <= legs[later].tick()

  if earlier < later { are_in_order(legs, outset, earlier, later - 1) }
}
