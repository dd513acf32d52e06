// One try at a route: the wheel, the water, the pails that are left, and the calls made so far.
import ./ferry { Landing }
import ./flow { Sweep }
import ./pail { Aim, pailful }
import ./space { Point, meter, ticks_a_second }
import ./water { Leak, Water, drop_count }
import ./wheel { Wheel, pull_of }

const usual_pails = 3

// The player sails a scored voyage or a practice one, and the miller sails a demonstration. Only
// a scored voyage earns a result.
pub table Kind  | pail_count: Int {
  scored        | usual_pails
  practice      | 6
  demonstration | usual_pails
}

// A voyage is stranded once the pails are gone and nothing will ever move again.
pub type Stage = waiting | under_way | finished | stranded

pub type Voyage {
  pub readonly route: List<Landing>,
  pub readonly leak: Leak,
  pub readonly wheel: Wheel,
  pub readonly water: Water,
  pub readonly pail_count: Int,
  pub readonly pails_left: Int,
  pub readonly calls: Int = 0,
  pub readonly tick: Int = 0,

  // Each tick needs these from the tick before, and aiming runs thousands of ticks in a frame.
  mouths: List<Point>,
}
  claim @mouths == @wheel.mouths()
  claim 0 <= @calls <= @route.size and 0 <= @pails_left <= @pail_count
  // No more is out of the pond than has been thrown, so it can always fill the first five pails.
  claim @water.pond >= drop_count - @pails_thrown() * pailful
  // Nothing happens until a pail is thrown.
  claim if @pails_left == @pail_count { @is_still() and @wheel.turning == 0 and @calls == 0 }
  // A ferry that's at rest is owed no call, unless its route names one landing twice in a row.
  claim if @wheel.speed == 0 and @next_landing() is some(next) and next.is_beside(@ferry()) {
    @calls > 0 and @route[@calls - 1] == next
  }
  // No method, now or later, changes the route, gives a pail back, or makes a call that isn't one.
  claim every method {
    @route == old @route
      and @leak == old @leak
      and @pail_count == old @pail_count
      and @pails_left <= old @pails_left
      and (@calls == old @calls or (@calls == old @calls + 1 and is_call(old self, self)))
  }

pub fn Voyage.new(take route: List<Landing>, leak: Leak, pail_count: Int = usual_pails) -> Voyage {
  require pail_count >= 0
  claim result.pail_count == pail_count and result.pails_left == pail_count
  claim result.calls == 0 and result.ferry() == 0
  claim result.route == route and result.leak == leak and result.tick == 0

  Voyage {
    route,
    leak,
    wheel: Wheel(),
    water: Water(),
    pail_count,
    pails_left: pail_count,
    mouths: Wheel().mouths(),
  }
}

pub fn Voyage.ferry(self) -> Int { ferry.position(@wheel) }
pub fn Voyage.next_landing(self) -> Landing? { @route.get(@calls) }
pub fn Voyage.pails_thrown(self) -> Int { @pail_count - @pails_left }
pub fn Voyage.is_finished(self) -> Bool { @calls == @route.size }
pub fn Voyage.is_still(self) -> Bool { @wheel.speed == 0 and @water.is_settled() }
pub fn Voyage.has_ended(self) -> Bool { @is_finished() or @is_still() }

// Six pails hold more water than there is, so the sixth may have to wait for some to fall back.
pub fn Voyage.can_throw(self) -> Bool {
  // No earlier pail ever waits, and nor does one at a wheel that's at rest.
  claim if @pails_thrown() < 5 or @is_still() {
    result == (@pails_left > 0 and @calls < @route.size)
  }

  @pails_left > 0 and not @is_finished() and @water.can_fill_pail()
}

pub fn Voyage.stage(self) -> Stage {
  claim (result == :finished) == (@calls == @route.size)

  // The player isn't told that it's over while there's a pail to throw or anything is moving.
  claim (result == :stranded)
    == (@calls < @route.size
      and @pails_left == 0
      and @wheel.speed == 0
      and @water.flight.is_empty()
      and @water.buckets.all(bucket => bucket.drops == 0))

  if @is_finished() { return :finished }
  if not @is_still() { return :under_way }
  if @pails_left > 0 { :waiting } else { :stranded }
}

// Returns false if there's no pail to throw, no need for one, or too little water to fill it.
pub fn Voyage.throw(edit self, aim: Aim) -> Bool {
  claim result == (old @pails_left > 0 and old @calls < @route.size and old @water.pond >= 60)
  claim if result { @pails_left == old @pails_left - 1 } else { identical(self, old self) }

  // A throw moves nothing but water.
  claim identical(self, Voyage { ..old self, water: @water, pails_left: @pails_left })
  claim if result {
    @water.flight == old @water.flight + aim.spray() and @water.buckets == old @water.buckets
  }

  if not @can_throw() { return false }
  @water.throw(aim)
  @pails_left -= 1
  true
}

// A call counts just when the ferry is within a meter of the next landing on the route, and is
// going no faster than 0.6 meters a second.
spec fn is_call(before: Voyage, after: Voyage) -> Bool {
  landing = before.route.get(before.calls) else return false
  is_beside = (after.ferry() - landing.meters * meter).abs() <= meter
  is_beside and (after.ferry() - before.ferry()).abs() * ticks_a_second * 10 <= 6 * meter
}

// Runs for one tick.
pub fn Voyage.advance(edit self) {
  claim @calls == old @calls + (if is_call(old self, self) { 1 } else { 0 })

  // The player is never robbed: a ferry that stops or turns round beside its landing has called.
  claim if old @next_landing() is some(landing)
      and landing.is_beside(@ferry())
      and (old @wheel.speed) * @wheel.speed <= 0 {
    @calls == old @calls + 1
  }

  // Once all is still it stays so, which is why the page may stop its clock then.
  claim if old @is_still() { @is_still() and @ferry() == old @ferry() }
  claim if old @is_still() and every stop in 1..@route.size { @route[stop] != @route[stop - 1] } {
    @calls == old @calls
  }

  claim @pails_left == old @pails_left and @tick == old @tick + 1
  claim @wheel.is_tick_after(old @wheel, pull_of(old @water.loads(), old @wheel.mouths()))
  claim Sweep { before: old @wheel.mouths(), after: @wheel.mouths() }.is_tick_after(
    @water,
    old @water,
  )

  (next, from) = (@next_landing(), @ferry())
  @wheel.advance(@water.loads())
  mouths = @wheel.mouths()
  @water.advance(@leak, @mouths, mouths)
  @mouths = mouths
  if next is some(landing) and landing.is_called_at(from, ferry.position(@wheel)) { @calls += 1 }
  @tick += 1
}

// The rest are for claims about the code that drives a voyage.
pub spec fn Voyage.thrown(self, aim: Aim) -> Voyage {
  var voyage = self
  _ = voyage.throw(aim)
  voyage
}

// To a proof, this is none if the tick doesn't return, which is what lets `after` repeat it.
pub fn Voyage.advanced(self) -> Voyage? {
  var voyage = copy self
  voyage.advance()
  voyage
}

pub spec fn Voyage.after(self, ticks: Int) -> Voyage? {
  if ticks <= 0 { self } else { (try @after(ticks - 1)).advanced() }
}
