// Winding time back and forth, whether by the slider, its buttons or the keys.
import ./clock
import ./dialogs
import ./game
import ./hand
import ./progress
import ./ripples
import ./rules/play { Play }
import ./rules/tenths { tenth_after, tenth_before }
import ./sound

// Winding goes to the previous or the next tenth of a second, or else just one tick.
pub type Step = earlier | later | tick_earlier | tick_later

pub live can_wind = game.has_throws and not hand.is_holding_pail and dialogs.shown is none

pub fn wind(step: Step) {
  wind_to(match step {
    :earlier => tenth_before(game.moment)
    :later => tenth_after(game.moment)
    :tick_earlier => game.moment - 1
    :tick_later => game.moment + 1
  })
}

pub fn wind_to(tick: Int) {
  // Winding makes no sound, and doesn't throw, take back or start again.
  claim never uses sound.play
  claim never uses Play.throw
  claim never uses Play.take_back
  claim never uses game.start

  if not @can_wind { return }

  // A finished wheel that's running down is at the end already, and is left to run.
  if game.moment == game.end and tick >= game.end { return }
  jump_to(tick)
  ripples.clear()
  progress.note_result(game.play)
  if game.moment == game.end { clock.resume() } else { clock.stop() }
}

fn jump_to(tick: Int) {
  // Nothing is wound while the pail is held, or behind a dialog.
  proved require not hand.is_holding_pail and dialogs.shown is none

  game.wind_to(tick)
}
