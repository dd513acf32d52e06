import ./levels { Toss }

type Step = throw(Aim) | wait(ticks: u8) | take_back
type Steps = List<Step> where it.size <= 12

// Sails a bare voyage from the start, with no logbook and no history.
fn replayed(level: Level, tosses: [Toss], ticks: Int) -> Voyage {
  var voyage = level.voyage()
  for toss in tosses {
    while voyage.tick < toss.tick { voyage.advance() }
    _ = voyage.throw(toss.aim)
  }

  while voyage.tick < ticks { voyage.advance() }
  voyage
}

test "a throw that's taken back leaves no trace" (steps: Steps) {
  set_time_limit(120s)

  // This route is too long to finish in the time that the steps can take.
  var play = Play(11), kept = List<Toss>(), now = 0
  for step in steps {
    match step {
      :throw(aim) => {
        expect play.throw(aim) == (kept.size < 3)
        if kept.size < 3 { kept.push(Toss { tick: now, aim }) }
      }
      :wait(ticks) => {
        for _ in 0..Int(ticks) { play.advance() }
        now += ticks
      }
      :take_back => {
        latest = kept.pop()
        expect play.take_back() == latest?.aim
        now = latest?.tick else now
      }
    }
  }

  expect play.log.voyage == replayed(levels[11], kept, now)
  expect play.log.throws.map(throw => Toss { tick: throw.fix.tick, aim: throw.aim }) == kept
}

test "the throw that finished a route can be taken back, and its call goes with it" {
  var play = Play(0)
  expect play.throw(Aim { x: 640, y: 160 })
  while not play.log.voyage.is_finished() { play.advance() }
  expect play.take_back() == Aim { x: 640, y: 160 } and play.log == Play(0).log
}

test "only the miller throws while the player watches, and only the player otherwise" {
  var shown = Play(3, is_watching: true), own = Play(3)
  expect not shown.throw(Aim { x: 640, y: 160 }) and not own.throw_for_miller()
  expect shown.throw_for_miller() and shown.take_back() is none

  // The second pail is due at tick 1,955, and not before.
  for _ in 0..1954 { shown.advance() }
  expect not shown.throw_for_miller()
  shown.advance()
  expect shown.throw_for_miller()
}
