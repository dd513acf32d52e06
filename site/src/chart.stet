// The voyage so far. As with the forecast, the pond runs across and time runs down. Everything is
// placed in percentages, so that the chart can fill whatever room there is.
import ./rules/ferry { Landing, reach }
import ./rules/logbook { Fix, Logbook }
import ./rules/space { meter, ticks_a_second }

const pond_width = 28 * meter
const shortest_span = 15 * ticks_a_second

fn percent(part: Int, whole: Int) -> F64 { (F64(part) * 100.0 / F64(whole)).round_to(1) }
fn across(position: Int) -> F64 { percent(position + pond_width / 2, pond_width) }

pub view Chart(log: Logbook) {
  last_tick = log.track.last()?.tick else 0
  span = max(last_tick, shortest_span)
  places = log.track.map(fix => "{across(fix.ferry)} {percent(fix.tick, span)}")

  <figure class="chart">
    <figcaption>
      <span id="logged">"Logbook, {last_tick / ticks_a_second} s"</span>
      <span class="key throw">"throw"</span>
      <span class="key call">"call"</span>
    </figcaption>
    <div class="paper">
      if log.throws.is_empty() { <p>"The ferry's track will be drawn here."</p> }
      <svg role="img" aria-label="The ferry's track so far">
        for landing in Landing.all {
          <rect
            x="{across(landing.position() - reach)}%"
            width="{percent(2 * reach, pond_width)}%"
            y="-50%"
            height="200%"
          />
        }
        <svg viewBox="0 0 100 100" preserveAspectRatio="none">
          <path class="track" d="M {places.join(" L ")}"/>
        </svg>
        for number, throw in log.throws key number {
          <Mark class="throw" fix={throw.fix} span={span}/>
        }
        for number, call in log.calls key number { <Mark class="call" fix={call} span={span}/> }
      </svg>
    </div>
  </figure>
}

view Mark(fix: Fix, span: Int, ...circle) {
  <circle cx="{across(fix.ferry)}%" cy="{percent(fix.tick, span)}%" r="4" .../>
}
