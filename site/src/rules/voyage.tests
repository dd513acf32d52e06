// This throw swings the ferry out past the Orchard to the Chapel Stairs, and back to the Orchard.
const east = Aim { x: 700, y: 150 }
const miss = Aim { x: 300, y: 480 }

fn run_until_still(edit voyage: Voyage) {
  for _ in 0..90 * ticks_a_second {
    if voyage.is_still() { return }
    voyage.advance()
  }

  panic("the wheel is still turning after a minute and a half")
}

fn after_throwing(take route: List<Landing>, aims: [Aim]) -> Voyage {
  var voyage = Voyage(route, :slow)
  for aim in aims {
    _ = voyage.throw(aim)
    run_until_still(edit voyage)
  }

  voyage
}

test "racing past a landing isn't a call, and turning round beside it is" {
  var voyage = Voyage([:orchard], :slow)
  expect voyage.throw(east)
  while voyage.wheel.speed >= 0 { voyage.advance() }
  expect voyage.ferry() > 6 * meter and voyage.calls == 0
  run_until_still(edit voyage)
  expect voyage.calls == 1
}

test "calls count only in the route's order" {
  expect after_throwing([:chapel, :orchard], [east]).stage() == :finished
  expect after_throwing([:willow, :chapel, :orchard], [east]).calls == 0
}

test "three pails that miss leave the ferry stranded where it began" {
  expect after_throwing([:chapel], [miss, miss]).stage() == :waiting
  var voyage = after_throwing([:chapel], [miss, miss, miss])
  expect voyage.stage() == :stranded and voyage.ferry() == 0
  expect not voyage.throw(east)
}

test "the last pail isn't the end while its water is in the air" {
  var voyage = after_throwing([:chapel], [miss, miss])
  expect voyage.throw(east)
  expect voyage.stage() == :under_way
}

test "with six pails, the ferry is stranded only after the sixth" {
  var voyage = Voyage([:chapel], :slow, pail_count: 6)
  for _ in 0..6 {
    expect voyage.stage() == :waiting and voyage.throw(miss)
    run_until_still(edit voyage)
  }

  expect voyage.stage() == :stranded and not voyage.throw(east)
}

test "five pails at once empty the pond, and the sixth waits until it has a pailful again" {
  var voyage = Voyage([:heron], :slow, pail_count: 6)
  for _ in 0..5 { expect voyage.throw(east) }
  expect voyage.water.pond == 0
  while voyage.water.pond < 60 {
    expect not voyage.throw(east) and voyage.pails_left == 1 and voyage.stage() == :under_way
    voyage.advance()
  }

  flying = voyage.water.flight.size
  expect voyage.throw(east) and voyage.water.flight.size == flying + 60
}

test "whatever is thrown, the water all comes back to the pond and the wheel stops" (
  leak: Leak,
  aims: [Aim; 6],
  waits: [u8; 6],
) {
  set_time_limit(120s)
  pail_count = each(3, 6)
  var voyage = Voyage([:inn, :heron, :inn, :heron], leak, pail_count: pail_count)
  for number, aim in aims[..pail_count] {
    _ = voyage.throw(aim)
    for _ in 0..Int(waits[number]) * 3 { voyage.advance() }
  }

  run_until_still(edit voyage)
  expect voyage.water.pond == drop_count
}
