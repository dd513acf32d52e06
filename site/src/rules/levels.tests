// Where the miller would throw at this point in the voyage, if it's time to.
fn due_aim(level: Level, voyage: Voyage) -> Aim? {
  next = try level.tosses.get(voyage.pails_thrown())
  if voyage.tick >= next.tick { next.aim } else { none }
}

test "the miller's tosses finish every route, and use all the pails that the par says" {
  level = levels[each(0..12)]
  var voyage = level.voyage()
  loop {
    if due_aim(level, voyage) is some(aim) { expect voyage.throw(aim) }
    if voyage.stage() != :under_way { break }
    voyage.advance()
  }

  expect voyage.stage() == :finished and voyage.pails_thrown() == level.par()
}

test "there are twelve routes with their own titles, and none has one landing twice in a row" {
  expect levels.size == 12 and Set.of(levels.map(level => level.title)).size == 12
  for level in levels {
    for stop in 1..level.route.size { expect level.route[stop] != level.route[stop - 1] }
  }
}
