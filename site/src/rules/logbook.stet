// A voyage together with a record of how it has gone, for the forecast, the chart and the
// commentary.
import ./ferry { Landing, reach }
import ./pail { Aim }
import ./space { meter, ticks_a_second }
import ./voyage { Voyage }

pub const forecast_ticks = 10 * ticks_a_second
const ticks_between_fixes = 12

// Stopping further off than this isn't worth a remark.
const near_miss = 2 * meter

// Where the ferry was at some time.
pub data Fix { tick: Int, ferry: Int }
pub data Throw { fix: Fix, aim: Aim }

// The latest thing that has happened at the next landing. A gap is how far out of reach it was.
pub type News =
  | nothing
  | called(Landing)
  | too_fast(Landing)
  | fell_short(Landing, gap: Int)
  | overshot(Landing, gap: Int)

pub type Logbook {
  pub readonly voyage: Voyage,
  pub readonly track: List<Fix>,
  pub readonly throws: List<Throw> = [],
  pub readonly calls: List<Fix> = [],
  pub readonly news: News = :nothing,
}

// Starts a record from wherever the voyage has got to.
pub fn Logbook.new(take voyage: Voyage) -> Logbook { Logbook { track: [fix_of(voyage)], voyage } }

fn fix_of(voyage: Voyage) -> Fix { Fix { tick: voyage.tick, ferry: voyage.ferry() } }

pub fn Logbook.throw(edit self, aim: Aim) {
  if not @voyage.throw(aim) { return }
  @throws.push(Throw { fix: fix_of(@voyage), aim })
  @news = :nothing
}

// The record ends with the last call, though the wheel runs on.
pub fn Logbook.advance(edit self) {
  (next, from, speed) = (@voyage.next_landing(), @voyage.ferry(), @voyage.wheel.speed)
  calls = @voyage.calls
  @voyage.advance()
  landing = next else return

  has_called = @voyage.calls > calls
  if has_called or @voyage.tick % ticks_between_fixes == 0 { @track.push(fix_of(@voyage)) }
  if has_called {
    @calls.push(fix_of(@voyage))
    @news = :called(landing)
  } else if miss_at(landing, from, speed, @voyage) is some(news) {
    @news = news
  }
}

// How the ferry has just missed the landing, if it has, given where it was and its speed a tick
// ago.
fn miss_at(landing: Landing, from: Int, speed: Int, now: Voyage) -> News? {
  if landing.is_beside(from) and not landing.is_beside(now.ferry()) { return :too_fast(landing) }

  has_stopped = speed != 0 and speed * now.wheel.speed <= 0
  offset = now.ferry() - landing.position()
  gap = offset.abs() - reach
  if not has_stopped or gap <= 0 or gap > near_miss { return none }
  if (offset > 0) == (speed > 0) { :overshot(landing, gap) } else { :fell_short(landing, gap) }
}

// The record of what would happen in the ten seconds after this throw. It runs the real rules.
pub fn forecast(voyage: Voyage, aim: Aim) -> Logbook {
  var future = Logbook(voyage)
  future.throw(aim)
  for _ in 0..forecast_ticks { future.advance() }
  future
}
