// One throw, and all that comes of it if nothing more is thrown. It's sailed ahead of time, so any
// moment of it can be had at once.
import ./logbook { Logbook }
import ./pail { Aim }

// A moment is found by sailing on from the still before it, which takes fewer ticks than this.
const ticks_between_stills = 60

pub type Leg {
  // The logbook just before the throw.
  pub readonly before: Logbook,
  pub readonly aim: Aim,

  // The logbook at the route's last call, or else when all has come to rest.
  pub readonly end: Logbook,
  stills: List<Logbook>,
}

pub fn Leg.new(take before: Logbook, aim: Aim) -> Leg {
  require before.voyage.can_throw()

  var log = copy before
  log.throw(aim)
  var stills: List<Logbook> = [log]
  while not log.voyage.has_ended() {
    log.advance()
    if log.voyage.tick - before.voyage.tick == stills.size * ticks_between_stills {
      stills.push(log)
    }
  }

  Leg { before, aim, end: log, stills }
}

// When the pail is thrown.
pub fn Leg.tick(self) -> Int { @before.voyage.tick }

// The logbook at this tick, with the pail thrown.
pub fn Leg.at(self, tick: Int) -> Logbook {
  require tick >= @tick()

  var log = copy @stills[min((tick - @tick()) / ticks_between_stills, @stills.size - 1)]
  while log.voyage.tick < tick { log.advance() }
  log
}
