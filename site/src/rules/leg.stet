// One throw, and all that comes of it if nothing more is thrown. It's sailed ahead of time, so any
// moment of it can be had at once.
import ./logbook { Logbook, waiting_throws_nothing }
import ./pail { Aim }

// A moment is found by sailing on from the still before it, which takes fewer ticks than this.
const ticks_between_stills = 60

pub type Leg {
  // The logbook just before the throw.
  pub readonly before: Logbook,
  pub readonly aim: Aim,

  // The logbook at the route's last call, or else when all has come to rest.
  pub readonly end: Logbook,
  stills: List<Logbook>,
}
  claim @before.voyage.can_throw() and not @stills.is_empty()
  claim every number, still in @stills { @start()?.after(number * ticks_between_stills) == still }
  claim @end.has_waited_since(@start()) and @end.voyage.has_ended()
  claim goes_on_for(@start(), @end.voyage.tick - @before.voyage.tick)

// Whether the voyage doesn't end any sooner than this.
spec fn goes_on_for(start: Logbook?, ticks: Int) -> Bool {
  every sooner in 0..ticks {
    start?.after(sooner) is some(log) and not log.voyage.has_ended()
  }
}

pub fn Leg.new(take before: Logbook, aim: Aim) -> Leg {
  require before.voyage.can_throw()
  claim result.before == before and result.aim == aim

  var log = copy before
  log.throw(aim)
  var stills: List<Logbook> = [log]
  spec start = before.thrown(aim)
  while not log.voyage.has_ended() {
    invariant log.has_waited_since(start)
      and goes_on_for(start, log.voyage.tick - before.voyage.tick)
    invariant not stills.is_empty()
    invariant every number, still in stills { start?.after(number * ticks_between_stills) == still }

    log.advance()
    if log.voyage.tick - before.voyage.tick == stills.size * ticks_between_stills {
      stills.push(log)
    }
  }

  Leg { before, aim, end: log, stills }
}

// When the pail is thrown.
pub fn Leg.tick(self) -> Int { @before.voyage.tick }

// The logbook just after the throw.
pub spec fn Leg.start(self) -> Logbook? { @before.thrown(@aim) }

pub proof fn has_one_more_throw(leg: Leg, log: Logbook) {
  require log.has_waited_since(leg.start())
  claim log.throws.size == leg.before.throws.size + 1 and log.throws.last()?.aim == leg.aim
  claim log.voyage.pails_left == leg.before.voyage.pails_left - 1 and log.voyage.tick >= leg.tick()
  claim log.voyage.route == leg.before.voyage.route and log.voyage.leak == leg.before.voyage.leak
  claim log.voyage.pail_count == leg.before.voyage.pail_count
  claim log.voyage.calls - log.calls.size == leg.before.voyage.calls - leg.before.calls.size

  if leg.start() is some(start) {
    waiting_throws_nothing(start, log.voyage.tick - start.voyage.tick)
  }
}

// The logbook at this tick, with the pail thrown.
pub fn Leg.at(self, tick: Int) -> Logbook {
  require tick >= @tick()
  claim result.voyage.tick == tick and result.has_waited_since(@start())

  number = min((tick - @tick()) / ticks_between_stills, @stills.size - 1)
  var log = copy @stills[number]
  prove @start() is not none and log.voyage.tick == @tick() + number * ticks_between_stills by {
    if @start() is some(start) { waiting_throws_nothing(start, number * ticks_between_stills) }
  }

  while log.voyage.tick < tick {
    invariant log.voyage.tick <= tick and log.has_waited_since(@start())

    log.advance()
  }

  log
}
