// The dialog for choosing a route.
import icons { Icon }
import ./dialogs { Frame }
import ./game
import ./moves
import ./progress
import ./rules/ferry { Landing }
import ./rules/levels { Level, levels }

pub view Timetable() {
  <Frame class="timetable" heading="Timetable">
    <p>"Sail them in any order. Match the miller's count of pails to earn a star."</p>
    <div class="routes">
      for number, level in levels key number {
        <button
          class="plain"
          aria-label={level.title}
          aria-describedby="result-{number}"
          aria-current={number == game.level_number}
          autofocus={number == game.level_number}
          on.click={
            moves.start(number)
            dialogs.close()
          }
        >
          <Sketch route={level.route}/>
          <strong>"{number + 1}. {level.title}"</strong>
          <small id="result-{number}"><Result level={level}/></small>
        </button>
      }
    </div>
  </Frame>
}

view Result(level: Level) {
  best = (progress.best.fewest_pails.get(level.title) else 0).with_noun("pail", "pails")

  match progress.best.award(level) {
    :unfinished => "{level.route.size.with_noun("call", "calls")}, {level.par().with_noun("pail", "pails")}"
    :finished => <span class="finished"><Icon name={icons.check}/>"Done in {best}"</span>
    :starred => <span class="starred"><Icon name={icons.star}/>"Star for {best}"</span>
  }
}

// The route as a zigzag, with the pond running across it and the stops going down.
view Sketch(route: [Landing]) {
  stops =
    List.filled_by(route.size, stop => "{route[stop].meters * 6} {(stop + 1) * 42 / route.size}")

  <svg class="sketch" viewBox="-78 -6 156 54" aria-hidden="true">
    for landing in Landing.all {
      <rect x={landing.meters * 6 - 6} y="-6" width="12" height="54"/>
    }
    <path class="legs" d="M 0 0 L {stops.join(" L ")}"/>
    <path class="stops" d="M {stops.join(" h 0 M ")} h 0"/>
  </svg>
}
