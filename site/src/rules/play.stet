// A route that's being sailed, by the player or by the miller, and the way back to each throw.
import extra/undo
import ./levels { Level, levels }
import ./logbook { Logbook }
import ./pail { Aim }
import ./voyage { Voyage }

pub type Play {
  pub readonly level_number: Int,

  // Whether the miller is showing how it's done. The player can't throw then, and nothing is
  // recorded.
  pub readonly is_watching: Bool,
  pub readonly log: Logbook,

  // The logbook as it was just before each throw. Claims can't read a History, so they have a list.
  history: undo.History<Logbook>,
  pub readonly moments: ProofOnly<List<Logbook>>,
}
  claim 0 <= @level_number < levels.size and is_whole_log(@log, levels[@level_number])
  claim @moments.size == @log.throws.size and @history.max_steps >= 3
  claim every thrown, moment in @moments {
    is_whole_log(moment, levels[@level_number])
      and moment.throws == @log.throws[..thrown]
      and undone(@history, @log, @moments.size - thrown) == moment
  }
  // The miller's voyage never becomes the player's, and a voyage never moves to another route.
  claim every method {
    @is_watching == old @is_watching and @level_number == old @level_number
  }

// Whether it's a voyage on this level, with every one of its throws and calls written down.
spec fn is_whole_log(log: Logbook, level: Level) -> Bool {
  log.voyage.route == level.route
    and log.voyage.leak == level.leak
    and log.calls.size == log.voyage.calls
    and log.throws.size == 3 - log.voyage.pails_left
}

// What undoing one, two or three steps would bring back. Only claims call this.
fn undone(history: undo.History<Logbook>, now: Logbook, steps: Int) -> Logbook? {
  var rest = copy history, log = copy now
  if not rest.undo(edit log) { return none }
  if steps >= 2 and not rest.undo(edit log) { return none }
  if steps >= 3 and not rest.undo(edit log) { return none }
  log
}

pub fn Play.new(level_number: Int, is_watching: Bool = false) -> Play {
  require 0 <= level_number < levels.size
  claim result.level_number == level_number and result.is_watching == is_watching
  claim result.log.throws.is_empty() and result.log.voyage.tick == 0

  log = Logbook(levels[level_number].voyage())
  Play { level_number, is_watching, log, history: undo.History.new(), moments: proof_only([]) }
}

pub fn Play.level(self) -> read Level { levels[@level_number] }
pub fn Play.can_throw(self) -> Bool { @log.voyage.can_throw() and not @is_watching }
pub fn Play.can_take_back(self) -> Bool { @log.voyage.pails_thrown() > 0 and not @is_watching }

// Where the miller is about to throw, if it's time to.
pub fn Play.millers_aim(self) -> Aim? {
  if @is_watching { @level().due_aim(@log.voyage) } else { none }
}

// Whether this is the earlier play with one more pail thrown, and its moment kept.
pub spec fn Play.has_thrown(self, was: Play, aim: Aim) -> Bool {
  @log.voyage == was.log.voyage.thrown(aim)
    and @log.throws.last()?.aim == aim
    and @moments == was.moments + [was.log]
}

// Throws the player's pail. Returns false if the player may not.
pub fn Play.throw(edit self, aim: Aim) -> Bool {
  claim result == (old @log.voyage.can_throw() and not @is_watching)
  claim if result { @has_thrown(old self, aim) } else { identical(self, old self) }

  not @is_watching and @let_fly(aim)
}

// Throws the miller's pail. Returns false if none is due.
pub fn Play.throw_for_miller(edit self) -> Bool {
  claim result == (old @millers_aim() is not none and old @log.voyage.can_throw())
  claim if result {
    @is_watching and @has_thrown(old self, @level().tosses[old @log.throws.size].aim)
  } else {
    identical(self, old self)
  }

  @let_fly(@millers_aim() else return false)
}

fn Play.let_fly(edit self, aim: Aim) -> Bool {
  claim result == old @log.voyage.can_throw()
  claim if result { @has_thrown(old self, aim) } else { identical(self, old self) }

  if not @log.voyage.can_throw() { return false }
  @history.record(@log)
  @moments = proof_only(@moments + [@log])
  @log.throw(aim)
  true
}

// Runs for one tick.
pub fn Play.advance(edit self) {
  claim (old @log.voyage).advanced() == @log.voyage and @moments == old @moments

  @log.advance()
}

// Whether this is the earlier play, back at the moment of its latest throw.
pub spec fn Play.has_gone_back(self, was: Play) -> Bool { @moments + [@log] == was.moments }

// Goes back to the moment of the latest throw, and returns where that was aimed.
pub fn Play.take_back(edit self) -> Aim? {
  claim if not @is_watching and old @log.voyage.pails_left < 3 {
    @has_gone_back(old self) and result is not none and result == old @log.throws.last()?.aim
  } else {
    identical(self, old self) and result is none
  }

  if not @can_take_back() { return none }
  aim = try @log.throws.last()?.aim
  @history.undo(edit @log)
  @moments = proof_only(@moments[..@moments.size - 1])
  aim
}
