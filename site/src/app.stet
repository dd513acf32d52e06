import icons { Icon }
import ./chart { Chart }
import ./clock
import ./controls { Controls }
import ./dialogs
import ./double_press
import ./game
import ./help { Help }
import ./keys
import ./panel { Instruments, Route }
import ./progress
import ./rules/leg { Leg }
import ./rules/levels { levels }
import ./rules/outlook { look_ahead }
import ./rules/play { Play }
import ./rules/voyage { Voyage }
import ./scrolling
import ./sound
import ./speaker { Speaker, WebSpeaker }
import ./stage { Stage }
import ./timetable { Timetable }
import ./winder { Winder }
import ./winding
import ./words

with Speaker = WebSpeaker {}

// These cover every handler and task. Only a route that the player has finished is ever noted, so
// neither watching the miller nor practicing changes the record, and nothing else is saved but the
// sound setting.
claim before progress.note_finish(sailed) {
  sailed.kind == :scored and sailed.log.voyage.is_finished()
}

claim never uses Storage.set except [progress.note_finish, sound.toggle]

// Time moves only in `tick` and `jump_to`, which can't be called while the pail is held. The rest
// run a copy.
claim never uses Voyage.advance except [clock.tick, winding.jump_to, look_ahead, Leg.new, Play.new]

// The player throws only by letting go or by a key, so no pointer gets round the claim on
// `release`.
claim never uses Play.throw except [stage.release, stage.throw_by_key]

view Page() {
  <main
    class="dark"
    style.min-height="max(100dvh, {scrolling.depth_shown}px)"
    on.keydown={keys.press(event)}
    on.pointerdown={double_press.note(event)}
  >
    <Masthead/>
    <section class="play" aria-label="Game">
      <Stage/>
      <Winder/>
      <p id="commentary" role="status">
        {words.commentary(game.log, clock.stands_still, game.is_watching)}
      </p>
      <Controls/>
    </section>
    <aside>
      <section class="brief">
        <p class="eyebrow">"Route {game.level_number + 1} · {game.level.leak.label}"</p>
        <div class="heading">
          <h2>{game.level.title}</h2>
          <span id="par" title="The miller's count, which earns a star">
            <Icon name={icons.star} role="img" aria-label="A star for"/>
            {game.level.par().with_noun("pail", "pails")}
          </span>
        </div>
        <p class="story">{game.level.story}</p>
        <Route voyage={game.voyage}/>
        <Chart log={game.log}/>
      </section>
      <section class="readings" aria-label="Instruments">
        <Instruments voyage={game.voyage}/>
      </section>
    </aside>
    if dialogs.shown == :timetable { <Timetable/> }
    if dialogs.shown == :help { <Help/> }
  </main>
}

view Masthead() {
  <header>
    <h1>"The " <em>"Undecided"</em> " Waterwheel"</h1>
    <p class="tagline">"Throw water, turn the wheel, wind the ferry."</p>
    <span id="stars" title="Stars earned">
      <Icon name={icons.star} role="img" aria-label="Stars"/>
      "{progress.best.stars()} of {levels.size}"
    </span>
    <button class="ghost" aria-label="Routes" on.click={dialogs.open(:timetable)}>
      <Icon name={icons.map}/><span class="wide-only">"Routes"</span>
    </button>
    <button class="ghost" aria-label="How to play" on.click={dialogs.open(:help)}>
      <Icon name={icons.circle_question_mark}/><span class="wide-only">"How to play"</span>
    </button>
    <button
      class="ghost icon"
      aria-label={if sound.is_on { "Mute" } else { "Unmute" }}
      on.click={sound.toggle()}
    >
      <Icon name={if sound.is_on { icons.volume_2 } else { icons.volume_x }}/>
    </button>
  </header>
}
