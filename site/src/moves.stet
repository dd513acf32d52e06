// Starting a voyage, throwing and taking back, with what each does to the aim and the clock.
import ./aiming
import ./clock
import ./game
import ./rules/play { Play }
import ./rules/voyage { Kind }
import ./sound

const millers_pause = 1500ms

// The Practice switch. It stays as it is while the miller sails, who never practices.
pub var is_practicing = false
tested claim (game.kind == :practice) == (@is_practicing and not game.is_watching)

// Starts this route for the player.
pub fn start(number: Int) {
  start_as(if @is_practicing { :practice } else { :scored }, number)
}

fn start_as(kind: Kind, number: Int) {
  game.start(Play(number, kind: kind))
  clock.resume()
  aiming.mark_earlier(none)
}

pub fn start_over() {
  // With nothing thrown, the mark from the try before is still the one to show.
  first_aim = if game.log.throws.is_empty() { aiming.earlier_aim } else { game.log.throws[0].aim }
  start(game.level_number)
  aiming.mark_earlier(first_aim)
}

pub fn toggle_practice() {
  @is_practicing = not @is_practicing
  start_over()
}

pub fn watch_miller() { start_as(:demonstration, game.level_number) }

pub fn start_next() {
  if game.has_next_level { start(game.level_number + 1) }
}

pub fn throw() {
  if game.throw(aiming.aim) { follow_through() }
}

task millers_throw {
  run while game.millers_aim is not none and not clock.stands_still

  await sleep(millers_pause)
  if game.throw_for_miller() { follow_through() }
}

fn follow_through() {
  clock.resume()
  aiming.mark_earlier(none)
  sound.play(:slosh)
}

// Goes back to the moment of the latest throw that's been made, and waits there.
pub fn take_back() {
  claim Play.take_back.calls.size == 1
  claim Play.advance never called and Play.throw never called and Play.new never called

  aim = game.take_back() else return
  aiming.aim_at(aim)
  aiming.mark_earlier(aim)
  clock.resume()
  clock.stop()
}
