import random
import ./levels { levels }
import ./play { Play }

test "what a throw is said to do comes true, whatever was ahead of it" (seed: u32) {
  set_time_limit(120s)
  var rng = random.new(seed)
  number = rng.below(levels.size)
  level = levels[number]
  var play = Play(number)
  for _ in 0..4 {
    play.wind_to(rng.below(play.end().voyage.tick + 1))
    if not play.can_throw() { continue }

    // Aims that are near the miller's make all sorts of calls.
    near = level.tosses[rng.below(level.par())].aim
    aim = Aim.toward(near.x + rng.below(21) - 10, near.y + rng.below(21) - 10)
    (said, made) = (look_ahead(play.log.voyage, aim).outcome, play.log.calls.size)
    expect play.throw(aim)
    while not play.log.voyage.is_still() { play.advance() }
    calls = play.log.calls.size
    expect said
      == if calls == level.route.size { Outcome.finish } else { Outcome.calls(calls - made) }
  }
}
