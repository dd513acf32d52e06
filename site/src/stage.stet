// The picture as something to play on: it turns presses and drags into aims and throws.
import ./double_press
import ./ending { Ending }
import ./game { Grip }
import ./ripples
import ./rules/pail { Aim }
import ./rules/play { Play }
import ./rules/space { scene_height, scene_width }
import ./scene/scene { Scene }
import ./words

// Nothing is thrown from below this line, so a click on a landing or the ferry doesn't waste a
// pail.
const shoreline = 500

// The aim that the pointer stands for, or none if it's over the pond or off the picture.
fn aim_under(event: PointerEvent) -> Aim? {
  scale = F64(scene_width) / event.width
  (x, y) = (try (event.x * scale).round().to_int(), try (event.y * scale).round().to_int())
  if 0 <= x <= scene_width and 0 <= y <= shoreline { Aim.toward(x, y) } else { none }
}

fn place_of(event: PointerEvent) -> (F64, F64) { (event.client_x, event.client_y) }

fn is_holding_pail(event: PointerEvent) -> Bool { game.grip?.pointer == event.id }

fn press(event: PointerEvent) {
  // This keeps it from `double_press.note`, since a double click in the sky throws twice.
  event.stop_propagation()
  if event.button != 0 or game.grip is not none or double_press.is_second_half(event) { return }
  game.point_at(aim_under(event) else return)
  game.raise_pail(Grip { pointer: event.id, place: place_of(event) })
}

fn move(event: PointerEvent) {
  target = aim_under(event)
  if is_holding_pail(event) {
    // A drag also hears of the picture moving under it, as it can when the window changes.
    if game.grip?.place == place_of(event) { return }
    game.raise_pail(Grip { pointer: event.id, place: place_of(event), is_astray: target is none })
  } else if game.grip is not none {
    return
  }

  game.point_at(target else return)
}

fn release(event: PointerEvent) {
  // Letting go throws at the target that's shown, and throws nothing if none is.
  claim every Play.throw(_, aim) returned is_thrown {
    if is_thrown { old game.shown_aim == aim }
  }

  if not is_holding_pail(event) { return }
  has_target = game.shown_aim is not none
  game.lower_pail()
  if has_target { game.throw() }
}

fn throw_by_key(event: KeyEvent) {
  // The buttons on the closing card keep their own keys.
  if not event.target_is_self { return }
  event.prevent_default()
  if not event.repeat { game.throw() }
}

pub view Stage() {
  <div
    id="stage"
    class="stage"
    class.ready={game.can_throw}
    tabindex="0"
    role="application"
    aria-label="Aim with the arrow keys, and throw with Space"
    // Shift may still be down from a fine aim, and on.keydown.space wouldn't be run then.
    on.keydown={if event.key is " " | "Enter" { throw_by_key(event) }}
  >
    <svg
      viewBox="0 0 {scene_width} {scene_height}"
      role="img"
      aria-label="The millpond"
      on.pointerdown={press(event)}
      on.pointermove={move(event)}
      on.pointerup={release(event)}
      on.pointercancel={if is_holding_pail(event) { game.lower_pail() }}
    >
      <Scene
        voyage={game.voyage}
        aim={game.shown_aim}
        future={game.outlook?.first_seconds}
        earlier_aim={game.earlier_aim}
        ripples={ripples.recent}
      />
    </svg>
    <p id="promise" aria-live="polite">
      if game.outlook is some(outlook) { <span>{words.promise(outlook.outcome)}</span> }
    </p>
    <Ending/>
  </div>
}
