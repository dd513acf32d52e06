// The slider that winds time back and forth, and the buttons beside it.
import icons { Icon }
import ./game
import ./rules/space { ticks_a_second }
import ./rules/tenths { nearest_stop }
import ./scrolling { focus_in_place }
import ./winding { Step }
import ./words

const delay_before_repeats = 400ms
const time_between_repeats = 50ms

fn seconds(tick: Int) -> F64 { (F64(tick) / F64(ticks_a_second)).round_to(3) }

fn drag_to(time: F64) {
  tick = (time * F64(ticks_a_second)).round().to_int_clamped(0, game.end)
  winding.wind_to(nearest_stop(tick, game.end))
}

// Taking hold of the slider stops time, or the thumb would run out from under the pointer.
fn grab(event: PointerEvent) {
  if event.button != 0 or not winding.can_wind { return }
  winding.wind_to(game.moment)

  // A finger doesn't bring the focus by itself.
  focus_in_place("time")
}

// Left to itself, the slider would move by a hundredth of its length, and the arrows would aim too.
fn wind_by_key(event: KeyEvent) {
  if event.ctrl or event.alt or event.meta { return }
  match event.key {
    "ArrowLeft" | "ArrowDown" => winding.wind(if event.shift { :tick_earlier } else { :earlier })
    "ArrowRight" | "ArrowUp" => winding.wind(if event.shift { :tick_later } else { :later })
    else => return
  }

  event.prevent_default()
  event.stop_propagation()
}

pub fn has_focus() -> Bool { not Window.find("#winder :focus", "id").is_empty() }

pub view Winder() {
  live reading = "{words.time_of(game.moment)} of {words.time_of(game.end)}"

  <div id="winder" class="winder">
    <StepButton label="Earlier" step={:earlier}><Icon name={icons.step_back}/></StepButton>
    <div class="rail">
      <input
        id="time"
        type="range"
        aria-label="Time"
        aria-valuetext={@reading}
        // The clock waits for the first throw, so that's always at 0.
        min="0"
        max={seconds(game.end)}
        step="any"
        disabled={not game.has_throws}
        value={seconds(game.moment)}
        on.pointerdown={grab(event)}
        on.input={drag_to(value)}
        on.keydown={wind_by_key(event)}
      />
      <Marks/>
    </div>
    <StepButton label="Later" step={:later}><Icon name={icons.step_forward}/></StepButton>
    <span id="moment">{@reading}</span>
  </div>
}

// A click takes one step, and holding the button down takes one after another.
view StepButton(label: Str, step: Step, children: view()) {
  var has_repeated = false

  action repeat() {
    restart if running

    @has_repeated = false
    await sleep(delay_before_repeats)
    while winding.can_wind {
      @has_repeated = true
      winding.wind(step)
      await sleep(time_between_repeats)
    }
  }

  // A button that's let go in another window is never reported.
  task let_go_on_leaving {
    loop {
      await Window.wait_for(["blur"])
      repeat.stop()
    }
  }

  <button
    class="icon"
    aria-label={label}
    disabled={not game.has_throws}
    on.pointerdown={if event.button == 0 { repeat() }}
    on.pointerup={repeat.stop()}
    on.pointerleave={repeat.stop()}
    on.keydown.enter={if event.repeat { winding.wind(step) }}
    // A hold ends with a click too. One that comes from a key has a count of 0.
    on.click={if not @has_repeated or event.click_count == 0 { winding.wind(step) }}
  >
    children()
  </button>
}

view Marks() {
  live made = game.log.throws.size

  <div class="marks">
    for number, toss in game.tosses key number {
      is_ahead = number >= @made
      <Mark
        class="throw"
        class.ahead={is_ahead}
        tick={toss.tick}
        label="Throw at {words.time_of(toss.tick)}{if is_ahead { ", still ahead" } else { "" }}"
      />
    }
    for number, call in game.all_calls key number {
      <Mark class="call" tick={call.tick} label="Call at {words.time_of(call.tick)}"/>
    }
  </div>
}

view Mark(tick: Int, label: Str, ...span) {
  <span
    role="img"
    aria-label={label}
    style.left="{(F64(tick) * 100.0 / F64(game.end)).round_to(2)}%"
    ...
  />
}
