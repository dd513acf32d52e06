// A voyage together with a record of how it has gone, for the forecast, the chart and the
// commentary.
import ./ferry { Landing, reach }
import ./pail { Aim }
import ./space { meter, ticks_a_second }
import ./voyage { Voyage }

pub const forecast_ticks = 10 * ticks_a_second
const ticks_between_fixes = 12

// Stopping further off than this isn't worth a remark.
const near_miss = 2 * meter

// Where the ferry was at some time.
pub data Fix { tick: Int, ferry: Int }

// A throw that has been made. Unlike a Toss, it says where the ferry was, so the chart can mark it.
pub data Throw { fix: Fix, aim: Aim }

// The latest thing that has happened at the next landing. A gap is how far out of reach it was.
pub type News =
  | nothing
  | called(Landing)
  | too_fast(Landing)
  | fell_short(Landing, gap: Int)
  | overshot(Landing, gap: Int)

pub type Logbook {
  pub readonly voyage: Voyage,
  pub readonly track: List<Fix>,
  pub readonly throws: List<Throw> = [],
  pub readonly calls: List<Fix> = [],
  pub readonly news: News = :nothing,
}
  // The calls on record are the voyage's latest ones, each made beside its own landing.
  claim @calls.size <= @voyage.calls
  claim every number, call in @calls {
    landing = @voyage.route[@voyage.calls - @calls.size + number]
    (call.ferry - landing.meters * meter).abs() <= meter
  }

// Starts a record from wherever the voyage has got to.
pub fn Logbook.new(take voyage: Voyage) -> Logbook {
  claim identical(result.voyage, voyage) and result.track == [fix_at(voyage)]
  claim result.throws.is_empty() and result.calls.is_empty()

  Logbook { track: [fix_of(voyage)], voyage }
}

spec fn fix_at(voyage: Voyage) -> Fix { Fix { tick: voyage.tick, ferry: voyage.wheel.turning } }

fn fix_of(voyage: Voyage) -> Fix { Fix { tick: voyage.tick, ferry: voyage.ferry() } }

pub fn Logbook.throw(edit self, aim: Aim) {
  claim identical(@voyage, (old @voyage).thrown(aim))
  claim @calls == old @calls and @track == old @track
  claim if old @voyage.can_throw() {
    @throws == old @throws + [Throw { fix: fix_at(@voyage), aim }] and @news == :nothing
  } else {
    identical(self, old self)
  }

  if not @voyage.throw(aim) { return }
  @throws.push(Throw { fix: fix_of(@voyage), aim })
  @news = :nothing
}

// Whether this news is true of the tick between these two voyages.
spec fn is_true(news: News, before: Voyage, after: Voyage) -> Bool {
  next = before.next_landing() else return false
  (from, to) = (before.ferry() - next.meters * meter, after.ferry() - next.meters * meter)
  has_stopped = before.wheel.speed != 0 and before.wheel.speed * after.wheel.speed <= 0
  is_past = to * before.wheel.speed > 0
  match news {
    :nothing => false
    :called(landing) => landing == next and after.calls > before.calls
    :too_fast(landing) => landing == next and from.abs() <= meter < to.abs()
    :fell_short(landing, gap) =>
      landing == next and has_stopped and not is_past and 0 < gap and gap == to.abs() - meter
    :overshot(landing, gap) =>
      landing == next and has_stopped and is_past and 0 < gap and gap == to.abs() - meter
  }
}

// The record ends with the last call, though the wheel runs on.
pub fn Logbook.advance(edit self) {
  claim (old @voyage).advanced() == @voyage and @throws == old @throws
  claim @track == old @track or @track == old @track + [fix_at(@voyage)]

  // Each call is written down and announced, and none that wasn't made.
  claim if @voyage.calls > old @voyage.calls {
    @calls == old @calls + [fix_at(@voyage)] and @news == :called(@voyage.route[old @voyage.calls])
  } else {
    @calls == old @calls
  }

  claim @news == old @news or is_true(@news, old @voyage, @voyage)

  // The ferry is never said to be beyond a landing unless it has been there since the latest throw
  // and the latest call.
  claim if @news != old @news and @news is :overshot(landing, _) {
    any fix in @track {
      (fix.ferry - landing.meters * meter).abs() <= meter
        and fix.tick >= (@throws.last()?.fix.tick else 0)
        and fix.tick >= (@calls.last()?.tick else 0)
    }
  }

  (next, from, speed) = (@voyage.next_landing(), @voyage.ferry(), @voyage.wheel.speed)
  calls = @voyage.calls
  @voyage.advance()
  landing = next else return

  has_called = @voyage.calls > calls
  if has_called or @voyage.tick % ticks_between_fixes == 0 { @track.push(fix_of(@voyage)) }
  if has_called {
    @calls.push(fix_of(@voyage))
    @news = :called(landing)
  } else if @miss_at(landing, from, speed) is some(news) {
    @news = news
  }
}

// How the ferry has just missed the landing, if it has, given where it was and its speed a tick
// ago.
fn Logbook.miss_at(self, landing: Landing, from: Int, speed: Int) -> News? {
  if landing.is_beside(from) and not landing.is_beside(@voyage.ferry()) {
    return :too_fast(landing)
  }

  has_stopped = speed != 0 and speed * @voyage.wheel.speed <= 0
  offset = @voyage.ferry() - landing.position()
  gap = offset.abs() - reach
  if not has_stopped or gap <= 0 or gap > near_miss { return none }
  if (offset > 0) != (speed > 0) { return :fell_short(landing, gap) }

  // A ferry that's heading away may only be swinging back from a stop that was short.
  if @has_been_beside(landing) { :overshot(landing, gap) } else { none }
}

// Whether the track has been in this landing's lane since the latest throw or call.
fn Logbook.has_been_beside(self, landing: Landing) -> Bool {
  since = max(@throws.last()?.fix.tick else 0, @calls.last()?.tick else 0)
  @track.any(fix => fix.tick >= since and landing.is_beside(fix.ferry))
}

// These three are for claims, as the voyage's own are.
pub fn Logbook.thrown(self, aim: Aim) -> Logbook? {
  var log = copy self
  log.throw(aim)
  log
}

pub fn Logbook.advanced(self) -> Logbook? {
  var log = copy self
  log.advance()
  log
}

pub spec fn Logbook.after(self, ticks: Int) -> Logbook? {
  if ticks <= 0 { self } else { (try @after(ticks - 1)).advanced() }
}

pub proof fn waiting_throws_nothing(log: Logbook, ticks: Int) {
  claim if log.after(ticks) is some(later) {
    later.voyage.tick == log.voyage.tick + max(ticks, 0)
      and later.voyage.route == log.voyage.route
      and later.voyage.leak == log.voyage.leak
      and later.voyage.pail_count == log.voyage.pail_count
      and later.voyage.pails_left == log.voyage.pails_left
      and later.voyage.calls - later.calls.size == log.voyage.calls - log.calls.size
      and later.throws == log.throws
  }

  if ticks > 0 { waiting_throws_nothing(log, ticks - 1) }
}

// Whether this logbook is the earlier one after any number of ticks, with nothing thrown.
pub spec fn Logbook.has_waited_since(self, earlier: Logbook?) -> Bool {
  from = earlier else return false
  @voyage.tick >= from.voyage.tick and from.after(@voyage.tick - from.voyage.tick) == self
}

// Whether each place and each call on record is one that comes of sailing on from the start.
spec fn Logbook.is_true_to(self, start: Voyage) -> Bool {
  @calls.size == @voyage.calls - start.calls
    and every fix in @track + @calls {
      start.after(fix.tick - start.tick) is some(then) and then.ferry() == fix.ferry
    }
    and every number, call in @calls {
      start.after(call.tick - start.tick - 1)?.calls == start.calls + number
        and start.after(call.tick - start.tick)?.calls == start.calls + number + 1
    }
}

// The record of what would happen in the ten seconds after this throw. It runs the real rules.
pub fn forecast(voyage: Voyage, aim: Aim) -> Logbook {
  spec start = voyage.thrown(aim)
  claim start.after(10 * ticks_a_second) == result.voyage and result.is_true_to(start)

  var future = Logbook(voyage)
  future.throw(aim)
  for ticks in 0..forecast_ticks {
    invariant start.after(ticks) == future.voyage
    invariant future.voyage.tick == start.tick + ticks and future.is_true_to(start)

    future.advance()
    prove start.after(ticks + 1) == future.voyage
  }

  future
}
