import ./levels { levels }

test "a leg ends with the route's last call, or else when all has come to rest" {
  finishing = Leg(Logbook(levels[2].voyage()), Aim { x: 650, y: 160 }).end.voyage
  expect finishing.tick == 1315 and finishing.is_finished() and not finishing.is_still()

  resting = Leg(Logbook(levels[3].voyage()), Aim { x: 510, y: 120 }).end.voyage
  expect resting.tick == 1955 and resting.calls == 1 and resting.is_still()
}

test "each moment of a leg, and past its end, is the one that waiting brings" {
  var log = Logbook(levels[0].voyage())
  miss = Aim { x: 310, y: 450 }
  log.throw(miss)
  for _ in 0..7 { log.advance() }
  leg = Leg(log, Aim { x: 640, y: 160 })
  log.throw(leg.aim)
  while log.voyage.tick < leg.end.voyage.tick + 130 {
    expect leg.at(log.voyage.tick) == log
    log.advance()
  }
}
