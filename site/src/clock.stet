// Running time, with the Stop time and Hurry buttons.
import ./game
import ./hand
import ./progress
import ./ripples
import ./rules/space { ticks_a_second }
import ./sound

const hurried_rate = 3.0

// Whether each of the two buttons is on.
pub var is_stopped = false
pub var is_hurrying = false

pub live can_stop = game.voyage.stage() == :under_way or game.millers_aim is not none

// Time also stands still while the pail is held, so there's no rush to aim at a moving wheel.
pub live stands_still = @is_stopped or hand.is_holding_pail

// The clock also rests when nothing is moving, so a page that's left open does no work.
live is_running =
  not @stands_still and not game.play.log.voyage.is_still() and game.millers_aim is none

// This leaves a pail that's in hand there, so letting go still throws it.
pub fn stop() {
  if @can_stop { @is_stopped = true }
}

// Ends both of the things that make time stand still.
pub fn resume() {
  hand.put_down()
  @is_stopped = false
}

pub fn toggle_stop() {
  if @is_stopped {
    resume()
  } else if @can_stop {
    hand.put_down()
    stop()
  }
}

pub fn toggle_hurry() { @is_hurrying = not @is_hurrying }

fn tick() {
  // Time stands still while the pail is held, or Stop time is on.
  proved require not hand.is_holding_pail and not @is_stopped

  before = sound.Tally(game.play.log.voyage)
  ripples.add_for(game.play.log.voyage.water)
  game.advance()
  sound.play_tick(before, game.play.log.voyage)
  if game.play.log.voyage.calls > before.calls { progress.note_result(game.play) }
}

task run_the_wheel {
  run while @is_running

  var last_frame = await Window.next_frame(), ticks_due = 0.0
  loop {
    now = await Window.next_frame()

    // A hidden tab gets no frames, so a long gap counts as a short one.
    seconds =
      min(now - last_frame, 100.0) / 1000.0 * (if @is_hurrying { hurried_rate } else { 1.0 })
    ticks_due += seconds * F64(ticks_a_second)
    last_frame = now
    while ticks_due >= 1.0 and @is_running {
      tick()
      ticks_due -= 1.0
    }
  }
}
