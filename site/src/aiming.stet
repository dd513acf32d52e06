// Where the next pail is aimed, and what the picture shows of that.
import ./clock
import ./game
import ./hand
import ./rules/outlook { look_ahead }
import ./rules/pail { Aim }

// The player's latest aim, which is kept even while no target is shown.
pub var aim = Aim { x: 540, y: 130 }

// An aim to mark with a cross, to help with the next throw.
pub var earlier_aim: Aim? = none

// Whether the player's target is shown, which is whenever it stays true for long enough to read.
live is_aiming = game.can_throw and match hand.pail {
  :held => true
  :astray => false
  :down => clock.is_stopped or game.voyage.is_still()
}

pub live shown_aim: Aim? = if @is_aiming { @aim } else { game.millers_aim }
pub live outlook = @shown_aim.map(target => look_ahead(game.voyage, target))

pub fn aim_at(target: Aim) { @aim = target }
pub fn mark_earlier(target: Aim?) { @earlier_aim = target }

// Aiming by key stops time, as holding the pail does.
pub fn nudge(x: Int, y: Int) {
  @aim = Aim.toward(@aim.x + x, @aim.y + y)
  clock.stop()
}

// Ends a drag, or else the stop that aiming by key begins.
pub fn cancel() {
  if hand.is_holding_pail { hand.put_down() } else { clock.resume() }
}
