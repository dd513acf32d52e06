// The picture as something to play on: it turns presses and drags into aims and throws.
import ./aiming
import ./double_press
import ./ending { Ending }
import ./game
import ./hand
import ./moves
import ./ripples
import ./rules/pail { Aim }
import ./rules/play { Play }
import ./rules/space { scene_height, scene_width }
import ./scene/scene { Scene }
import ./words

// Nothing is thrown from below this line, so a click on a landing or the ferry doesn't waste a
// pail.
const shoreline = 500

// A pointer, and its place in the window.
data Grip { pointer: Int, place: (F64, F64) }

// While the pail is held, this is what's holding it.
var grip: Grip? = none

// The aim that the pointer stands for, or none if it's over the pond or off the picture.
fn aim_under(event: PointerEvent) -> Aim? {
  scale = F64(scene_width) / event.width
  (x, y) = (try (event.x * scale).round().to_int(), try (event.y * scale).round().to_int())
  if 0 <= x <= scene_width and 0 <= y <= shoreline { Aim.toward(x, y) } else { none }
}

fn grip_of(event: PointerEvent) -> Grip {
  Grip { pointer: event.id, place: (event.client_x, event.client_y) }
}

fn has_the_pail(event: PointerEvent) -> Bool { hand.is_holding_pail and @grip?.pointer == event.id }

fn press(event: PointerEvent) {
  // This keeps it from `double_press.note`, since a double click in the sky throws twice.
  event.stop_propagation()
  if event.button != 0 or hand.is_holding_pail or double_press.is_second_half(event) { return }
  aiming.aim_at(aim_under(event) else return)
  hand.pick_up()
  @grip = grip_of(event)
}

fn move(event: PointerEvent) {
  target = aim_under(event)
  if has_the_pail(event) {
    // A drag also hears of the picture moving under it, as it can when the window changes.
    if @grip == grip_of(event) { return }
    @grip = grip_of(event)
    hand.carry(target is none)
  } else if hand.is_holding_pail {
    return
  }

  aiming.aim_at(target else return)
}

fn release(event: PointerEvent) {
  // Letting go throws at the target that's shown, and throws nothing if none is.
  claim every Play.throw(_, aim) returned is_thrown {
    if is_thrown { old aiming.shown_aim == aim }
  }

  if not has_the_pail(event) { return }
  has_target = aiming.shown_aim is not none
  hand.put_down()
  if has_target { moves.throw() }
}

fn throw_by_key(event: KeyEvent) {
  // The buttons on the closing card keep their own keys.
  if not event.target_is_self { return }
  event.prevent_default()
  if not event.repeat { moves.throw() }
}

pub view Stage() {
  <div
    id="stage"
    class="stage"
    class.ready={game.can_throw}
    tabindex="0"
    role="application"
    aria-label="Aim with the arrow keys, and throw with Space"
    // Shift may still be down from a fine aim, and on.keydown.space wouldn't be run then.
    on.keydown={if event.key is " " | "Enter" { throw_by_key(event) }}
  >
    <svg
      viewBox="0 0 {scene_width} {scene_height}"
      role="img"
      aria-label="The millpond"
      on.pointerdown={press(event)}
      on.pointermove={move(event)}
      on.pointerup={release(event)}
      on.pointercancel={if has_the_pail(event) { hand.put_down() }}
    >
      <Scene
        voyage={game.voyage}
        aim={aiming.shown_aim}
        future={aiming.outlook?.first_seconds}
        earlier_aim={aiming.earlier_aim}
        ripples={ripples.recent}
      />
    </svg>
    <p id="promise" aria-live="polite">
      if aiming.outlook is some(outlook) { <span>{words.promise(outlook.outcome)}</span> }
    </p>
    <Ending/>
  </div>
}
