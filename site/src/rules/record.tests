import ./voyage { Kind }

const evensong = levels[0]

// The miller needs three pails for this one.
const wedding = levels[7]

expect [1, 2, 3].map(pails => award_for(evensong, pails)) == [:starred, :finished, :finished]

test "beating the miller earns the star too" {
  var record = Record {}
  record.note(wedding.title, 2)
  expect award_for(wedding, 2) == :starred and record.award(wedding) == :starred
}

test "only the starred routes are counted, and only those that are still on the timetable" {
  var record = Record {}
  record.note(evensong.title, 2)
  record.note(wedding.title, 3)
  record.note(levels[11].title, 1)
  record.note("A Route That Was Dropped", 1)
  expect record.stars() == 2
}

test "the page opens at the first route that isn't finished, or at the start once they all are" {
  var record = Record {}
  record.note(wedding.title, 3)
  for number in 0..7 {
    expect record.first_unfinished() == number
    record.note(levels[number].title, 3)
  }

  expect record.first_unfinished() == 8
  for level in levels { record.note(level.title, 3) }
  expect record.first_unfinished() == 0
}

test "a play is noted only once it's finished, and only if it's the player's" {
  (kind, award) = each((Kind.scored, Award.starred), (Kind.demonstration, Award.unfinished))
  var play = Play(0, kind: kind), record = Record()
  expect play.throw_for_miller() or play.throw(evensong.tosses[0].aim)
  record.note_finish(play)
  expect record.fewest_pails.is_empty()

  while not play.log.voyage.is_finished() { play.advance() }
  record.note_finish(play)
  expect record.award(evensong) == award
}

test "practice neither earns a result nor betters one" {
  var play = Play(0, kind: :practice), record = Record()
  if each(false, true) { record.note(evensong.title, 3) }
  before = copy record
  expect play.throw(evensong.tosses[0].aim)
  play.wind_to(play.end().voyage.tick)
  record.note_finish(play)
  expect play.log.voyage.is_finished() and record == before
}
