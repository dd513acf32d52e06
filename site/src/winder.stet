// The slider that winds time back and forth, and the buttons beside it.
import icons { Icon }
import ./game
import ./rules/space { ticks_a_second }
import ./rules/tenths { nearest_stop }
import ./words

fn seconds(tick: Int) -> F64 { (F64(tick) / F64(ticks_a_second)).round_to(3) }

fn drag_to(time: F64) {
  tick = (time * F64(ticks_a_second)).round().to_int_clamped(0, game.end)
  game.wind_to(nearest_stop(tick, game.end))
}

pub view Winder() {
  live reading = "{words.time_of(game.moment)} of {words.time_of(game.end)}"

  <div id="winder" class="winder">
    <button
      class="icon"
      aria-label="Earlier"
      disabled={not game.has_throws}
      on.click={game.wind(:earlier)}
    >
      <Icon name={icons.step_back}/>
    </button>
    <div class="rail">
      <input
        id="time"
        type="range"
        aria-label="Time"
        aria-valuetext={@reading}
        // The clock waits for the first throw, so that's always at 0.
        min="0"
        max={seconds(game.end)}
        step="any"
        disabled={not game.has_throws}
        value={seconds(game.moment)}
        on.input={drag_to(value)}
      />
      <Marks/>
    </div>
    <button
      class="icon"
      aria-label="Later"
      disabled={not game.has_throws}
      on.click={game.wind(:later)}
    >
      <Icon name={icons.step_forward}/>
    </button>
    <span id="moment">{@reading}</span>
  </div>
}

view Marks() {
  live made = game.log.throws.size

  <div class="marks">
    for number, toss in game.tosses key number {
      is_ahead = number >= @made
      <Mark
        class="throw"
        class.ahead={is_ahead}
        tick={toss.tick}
        label="Throw at {words.time_of(toss.tick)}{if is_ahead { ", still ahead" } else { "" }}"
      />
    }
    for number, call in game.all_calls key number {
      <Mark class="call" tick={call.tick} label="Call at {words.time_of(call.tick)}"/>
    }
  </div>
}

view Mark(tick: Int, label: Str, ...span) {
  <span
    role="img"
    aria-label={label}
    style.left="{(F64(tick) * 100.0 / F64(game.end)).round_to(2)}%"
    ...
  />
}
