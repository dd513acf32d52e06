import random
import ./voyage { Voyage }

type Step = throw(Aim) | wait(ticks: u8) | take_back
type Steps = List<Step> where it.size <= 12

// Sails a bare voyage from the start, with no logbook and no history.
fn replayed(outset: Voyage, tosses: [Toss], ticks: Int) -> Voyage {
  var voyage = copy outset
  for toss in tosses {
    while voyage.tick < toss.tick { voyage.advance() }
    _ = voyage.throw(toss.aim)
  }

  while voyage.tick < ticks { voyage.advance() }
  voyage
}

test "a throw that's taken back leaves no trace" (steps: Steps) {
  set_time_limit(120s)

  // This route is too long to finish in the time that the steps can take.
  var play = Play(11), kept = List<Toss>(), now = 0
  for step in steps {
    match step {
      :throw(aim) => {
        expect play.throw(aim) == (kept.size < 3)
        if kept.size < 3 { kept.push(Toss { tick: now, aim }) }
      }
      :wait(ticks) => {
        for _ in 0..Int(ticks) { play.advance() }
        now += ticks
      }
      :take_back => {
        latest = kept.pop()
        expect play.take_back() == latest?.aim
        now = latest?.tick else now
      }
    }
  }

  expect play.log.voyage == replayed(levels[11].voyage(), kept, now)
  expect play.log.throws.map(throw => Toss { tick: throw.fix.tick, aim: throw.aim }) == kept
}

test "the throw that finished a route can be taken back, and its call goes with it" {
  var play = Play(0)
  expect play.throw(Aim { x: 640, y: 160 })
  while not play.log.voyage.is_finished() { play.advance() }
  expect play.take_back() == Aim { x: 640, y: 160 } and play.log == Play(0).log
}

test "only the miller throws while the player watches, and only the player otherwise" {
  var shown = Play(3, kind: :demonstration), own = Play(3)
  expect not shown.throw(Aim { x: 640, y: 160 }) and not own.throw_for_miller()
  expect shown.throw_for_miller() and shown.take_back() is none

  // The second pail is due at tick 1,955, and not before.
  for _ in 0..1954 { shown.advance() }
  expect not shown.throw_for_miller()
  shown.advance()
  expect shown.throw_for_miller()
}

// The logbook of someone who makes these throws, and just waits for this tick.
fn waited(outset: Voyage, tosses: [Toss], tick: Int) -> Logbook {
  var log = Logbook(outset)
  loop {
    for toss in tosses {
      if toss.tick == log.voyage.tick { log.throw(toss.aim) }
    }

    if log.voyage.tick == tick { return log }
    log.advance()
  }
}

// When the voyage with these throws makes its last call, or else comes to rest after the last one.
fn end_of(outset: Voyage, tosses: [Toss]) -> Int {
  var voyage = replayed(outset, tosses, 0)
  while voyage.stage() == :under_way { voyage.advance() }
  voyage.tick
}

test "winding, waiting, throwing and taking back agree with sailing from the start" (seed: u32) {
  set_time_limit(120s)
  var rng = random.new(seed)
  number = rng.below(levels.size)
  level = levels[number]
  (kind, pails) = each((Kind.scored, 3), (Kind.practice, 6))
  outset = Voyage(level.route, level.leak, pail_count: pails)
  var play = Play(number, kind: kind), kept = List<Toss>(), now = 0, end = 0
  for _ in 0..24 {
    match rng.below(8) {
      // In practice these come in pairs, or few voyages would get to the sixth.
      0 | 1 => for _ in 0..pails / 3 {
        made = kept.filter(toss => toss.tick <= now)

        // The miller's aims are the likeliest to make calls.
        aim = level.tosses[rng.below(level.par())].aim
        voyage = replayed(outset, made, now)
        is_allowed = made.size < pails and not voyage.is_finished() and voyage.water.pond >= 60
        expect play.throw(aim) == is_allowed
        if is_allowed { kept = made + [Toss { tick: now, aim }] }
      }
      2 => {
        made = kept.filter(toss => toss.tick <= now)
        expect play.take_back() == made.last()?.aim
        if made.last() is some(latest) {
          kept = made[..made.size - 1]
          now = latest.tick
        }
      }
      3 | 4 => for _ in 0..rng.below(300) {
        if play.log.voyage.is_still() { break }
        play.advance()
        now += 1
      }
      else => {
        // Most of these are at a throw or an end, or a tick to either side.
        marks = [0, end, rng.below(end + 1), rng.below(end + 1)] + kept.map(toss => toss.tick)
        tick = marks[rng.below(marks.size)] + rng.below(3) - 1
        play.wind_to(tick)
        now = tick.clamp(0, end)
      }
    }

    end = end_of(outset, kept)
    expect play.tosses() == kept and play.log == waited(outset, kept, now)
    expect play.end() == waited(outset, kept, end) and play.moment() == min(now, end)
  }
}

test "two throws at one moment are both made again, and are taken back one at a time" {
  var play = Play(3)
  expect play.throw(Aim { x: 510, y: 120 })
  play.wind_to(100)
  expect play.throw(Aim { x: 640, y: 160 }) and play.throw(Aim { x: 900, y: 80 })
  thrown = copy play.log
  play.wind_to(99)
  expect play.log.voyage.pails_left == 2
  play.advance()
  expect play.log == thrown
  expect play.take_back() == Aim { x: 900, y: 80 } and play.tosses().size == 2
}

test "a sixth throw that the pond can't fill is refused, and the one that's ahead is kept" {
  var play = Play(3, kind: :practice)
  miss = Aim { x: 310, y: 450 }
  for _ in 0..5 { expect play.throw(miss) }
  while not play.can_throw() { play.advance() }
  expect play.throw(miss) and not play.throw(miss)
  thrown = copy play.log
  play.wind_to(thrown.voyage.tick - 1)
  expect not play.throw(miss) and play.tosses().size == 6 and play.log.voyage.pails_left == 1
  play.advance()
  expect play.log == thrown
}

test "the miller's whole voyage is there from the outset, and winds like the player's" {
  set_time_limit(120s)
  number = each(0..12)
  level = levels[number]
  var play = Play(number, kind: :demonstration)
  end = play.end().voyage.tick
  expect play.log.throws.is_empty() and play.end().voyage.is_finished()
  expect end == end_of(level.voyage(), level.tosses)
  for tick in [end, 0, end / 2] + level.tosses.map(toss => toss.tick) {
    play.wind_to(tick)
    expect play.log == waited(level.voyage(), level.tosses, tick) and play.millers_aim() is none
    expect play.tosses() == level.tosses
  }
}
