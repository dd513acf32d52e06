import random
import ./levels { levels }

const east = Aim { x: 700, y: 150 }

// Each piece of news that one throw brings, in order.
fn news_of(landing: Landing, aim: Aim) -> List<News> {
  var log = Logbook(Voyage([landing], :slow)), all = List<News>()
  log.throw(aim)
  while not log.voyage.is_still() {
    log.advance()
    if log.news != (all.last() else News.nothing) { all.push(log.news) }
  }

  all
}

test "the news tells a call from a rush past, a stop that's short and one that's long" {
  expect news_of(:chapel, east) == [:called(:chapel)]
  expect news_of(:orchard, east) == [:too_fast(:orchard), :called(:orchard)]
  expect news_of(:heron, east) == []
  expect news_of(:willow, Aim { x: 460, y: 200 })[0] is :fell_short(:willow, gap) and gap < meter
  expect news_of(:bakery, Aim { x: 460, y: 200 })[1] is :overshot(:bakery, gap) and gap > meter
}

test "the record has each throw and call, and ends with the last call" {
  var log = Logbook(Voyage([:chapel, :orchard], :slow))
  log.throw(east)
  while not log.voyage.is_still() { log.advance() }
  log.throw(east)
  expect log.throws == [Throw { fix: Fix { tick: 0, ferry: 0 }, aim: east }]
  expect log.calls.size == 2 and log.track.last() == log.calls[1]
  expect Landing.chapel.is_beside(log.calls[0].ferry)
    and Landing.orchard.is_beside(log.calls[1].ferry)
}

test "a forecast comes true, even for a wheel that's already turning" (aim: Aim, wait: u8) {
  set_time_limit(120s)
  var voyage = Voyage([:chapel, :inn, :heron, :inn], :brisk)
  _ = voyage.throw(east)
  for _ in 0..Int(wait) * 4 { voyage.advance() }

  foreseen = forecast(voyage, aim)
  _ = voyage.throw(aim)
  for fix in foreseen.track {
    while voyage.tick < fix.tick { voyage.advance() }
    expect voyage.ferry() == fix.ferry
  }

  expect foreseen.track.size >= 100
}

test "a ferry that falls short and swings away again isn't said to have gone beyond" {
  // It gets no further than 5 m west, and the Willow Wharf's lane begins at 6.
  var log = Logbook(Voyage([:willow], :gushing))
  log.throw(Aim { x: 528, y: 230 })
  while not log.voyage.is_still() {
    log.advance()
    expect log.voyage.ferry() > -5 * meter and log.news is not :overshot(_, _)
  }

  expect log.news is :fell_short(:willow, _)
}

// Runs a tick, and checks its news against every place where the ferry has been on this leg, which
// began with the latest throw or call.
fn check_news(edit log: Logbook, edit leg: List<Int>) {
  landing = log.voyage.next_landing() else panic("the route is finished")
  (earlier, heading, calls) = (copy log.news, log.voyage.wheel.speed, log.calls.size)
  log.advance()
  if log.calls.size > calls {
    leg = [log.voyage.ferry()]
    return
  }

  leg.push(log.voyage.ferry())
  offset = log.voyage.ferry() - landing.meters * meter
  gap = offset.abs() - meter
  if heading == 0 or heading * log.voyage.wheel.speed > 0 or gap > 2 * meter { return }

  offsets = leg.map(place => place - landing.meters * meter)
  if offset * heading < 0 {
    expect log.news == :fell_short(landing, gap)
  } else if offsets.any(other => other * offset < 0) {
    expect log.news == :overshot(landing, gap)
  } else if offsets.all(other => other.abs() > meter) {
    expect log.news == earlier
  }
}

test "a near stop is short if it was heading for the landing, and beyond if it went by" (
  seed: u32,
) {
  set_time_limit(120s)
  var rng = random.new(seed)
  for level in levels {
    var log = Logbook(level.voyage())
    for _ in 0..3 {
      // These aims are over the wheel, since a pail that misses it makes no news.
      log.throw(Aim.toward(430 + rng.below(340), 80 + rng.below(250)))
      var leg: List<Int> = [log.voyage.ferry()]
      for _ in 0..rng.below(2400) {
        if log.voyage.stage() == :under_way { check_news(edit log, edit leg) }
      }
    }
  }
}
