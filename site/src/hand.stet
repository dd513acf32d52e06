// Whether the player is holding the pail, from a press in the sky until it's thrown or put down.
import ./game

// A pail is astray while it's held where letting go won't throw it.
pub type Pail = down | held | astray

pub var pail = Pail.down
pub live is_holding_pail = @pail != :down

pub fn pick_up() {
  if game.can_throw { @pail = :held }
}

pub fn carry(is_astray: Bool) {
  proved require @pail != :down

  @pail = if is_astray { :astray } else { :held }
}

pub fn put_down() { @pail = :down }

// A button that's let go in another window is never reported.
task let_go_on_leaving {
  loop {
    await Window.wait_for(["blur"])
    put_down()
  }
}
