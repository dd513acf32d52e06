const east = Aim { x: 700, y: 150 }

// Each piece of news that one throw brings, in order.
fn news_of(landing: Landing, aim: Aim) -> List<News> {
  var log = Logbook(Voyage([landing], :slow)), all = List<News>()
  log.throw(aim)
  while not log.voyage.is_still() {
    log.advance()
    if log.news != (all.last() else News.nothing) { all.push(log.news) }
  }

  all
}

test "the news tells a call from a rush past, a stop that's short and one that's long" {
  expect news_of(:chapel, east) == [:called(:chapel)]
  expect news_of(:orchard, east) == [:too_fast(:orchard), :called(:orchard)]
  expect news_of(:heron, east) == []
  expect news_of(:willow, Aim { x: 460, y: 200 })[0] is :fell_short(:willow, gap) and gap < meter
  expect news_of(:bakery, Aim { x: 460, y: 200 })[1] is :overshot(:bakery, gap) and gap > meter
}

test "the record has each throw and call, and ends with the last call" {
  var log = Logbook(Voyage([:chapel, :orchard], :slow))
  log.throw(east)
  while not log.voyage.is_still() { log.advance() }
  log.throw(east)
  expect log.throws == [Throw { fix: Fix { tick: 0, ferry: 0 }, aim: east }]
  expect log.calls.size == 2 and log.track.last() == log.calls[1]
  expect Landing.chapel.is_beside(log.calls[0].ferry)
    and Landing.orchard.is_beside(log.calls[1].ferry)
}

test "a forecast comes true, even for a wheel that's already turning" (aim: Aim, wait: u8) {
  set_time_limit(120s)
  var voyage = Voyage([:chapel, :inn, :heron, :inn], :brisk)
  _ = voyage.throw(east)
  for _ in 0..Int(wait) * 4 { voyage.advance() }

  foreseen = forecast(voyage, aim)
  _ = voyage.throw(aim)
  for fix in foreseen.track {
    while voyage.tick < fix.tick { voyage.advance() }
    expect voyage.ferry() == fix.ferry
  }

  expect foreseen.track.size >= 100
}

test "a ferry that falls short and swings away again isn't said to have gone beyond" {
  // It gets no further than 5 m west, and the Willow Wharf's lane begins at 6.
  var log = Logbook(Voyage([:willow], :gushing))
  log.throw(Aim { x: 528, y: 230 })
  while not log.voyage.is_still() {
    log.advance()
    expect log.voyage.ferry() > -5 * meter and log.news is not :overshot(_, _)
  }

  expect log.news is :fell_short(:willow, _)
}
