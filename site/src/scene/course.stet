// The ferry's next ten seconds, drawn on the water. Time runs down the picture from the ferry's
// keel.
import ../rules/logbook { Fix, Logbook, forecast_ticks }
import ./units { across }

const top = 612.0
const depth = 136.0

pub view Course(future: Logbook) {
  start = future.track.first() else return
  places = future.track.map(fix => "{across(fix.ferry)} {down(fix, start)}")

  // A forecast's calls are numbered by their places on the whole route.
  first_call = future.voyage.calls - future.calls.size + 1

  <g class="forecast">
    for seconds in [0, 5, 10] {
      <text class="time" x="72" y={top + depth * F64(seconds) / 10.0 + 4.0}>
        if seconds == 0 { "now" } else { "{seconds} s" }
      </text>
    }
    <path class="course" d="M {places.join(" L ")}"/>
    for number, call in future.calls key number {
      <g class="call" transform="translate({across(call.ferry)} {down(call, start)})">
        // On a small screen it's enlarged from this point, away from the ferry and the picture's
        // edge.
        <g
          class="lantern"
          style.transform-origin="0 {(24.0 * (down(call, start) - top) / depth - 12.0).round_to(1)}px"
        >
          <circle r="12"/>
          <text y="5.5">"{first_call + number}"</text>
        </g>
      </g>
    }
  </g>
}

fn down(fix: Fix, start: Fix) -> F64 {
  (top + depth * F64(fix.tick - start.tick) / F64(forecast_ticks)).round_to(1)
}
