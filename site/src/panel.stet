// The route to sail, and the instruments.
import icons { Icon }
import ./rules/ferry { calling_speed }
import ./rules/voyage { Voyage }
import ./rules/water { Water, drop_count }
import ./words

pub view Route(voyage: Voyage) {
  <ol class="route" aria-label="Route">
    for stop, landing in voyage.route key stop {
      <li
        class.done={stop < voyage.calls}
        aria-current={if stop == voyage.calls { "step" } else { none }}
      >
        <span class="stop">
          if stop < voyage.calls {
            <Icon name={icons.check} role="img" aria-label="Called at"/>
          } else {
            "{stop + 1}"
          }
        </span>
        <span class="name">{landing.title}</span>
        if words.is_clockwise_to(voyage.route, stop) {
          <Icon class="way" name={icons.rotate_cw} role="img" aria-label="clockwise"/>
        } else {
          <Icon class="way" name={icons.rotate_ccw} role="img" aria-label="counterclockwise"/>
        }
      </li>
    }
  </ol>
}

pub view Instruments(voyage: Voyage) {
  speed = voyage.wheel.speed

  <dl class="instruments">
    <div><dt>"Pails"</dt><dd id="pails">"{voyage.pails_left} left"</dd></div>
    <div>
      <dt>"Speed"</dt>
      <dd id="speed" class.slow={speed.abs() <= calling_speed}>{words.speed_of(speed)}</dd>
    </div>
    <div><dt>"Wheel"</dt><dd id="turns">{words.turns_of(voyage.wheel.turning)}</dd></div>
    <div><dt>"Ferry"</dt><dd id="place">{words.place_of(voyage.ferry())}</dd></div>
  </dl>
  <Drops water={voyage.water}/>
}

view Drops(water: Water) {
  (flying, held) = (water.flight.size, water.in_buckets())

  <div class="drops" role="group" aria-label="Where the {drop_count} drops are">
    <div class="bar" aria-hidden="true">
      <span class="flight" style.flex-grow={flying}></span>
      <span class="buckets" style.flex-grow={held}></span>
      <span class="pond" style.flex-grow={water.pond}></span>
    </div>
    <ul>
      <li class="flight"><b>"{flying}"</b>" in flight"</li>
      <li class="buckets"><b>"{held}"</b>" in buckets"</li>
      <li class="pond"><b>"{water.pond}"</b>" in the pond"</li>
    </ul>
  </div>
}
