import ./controls { Controls }
import ./game
import ./panel { Instruments, Route }
import ./stage { Stage }
import ./words

view Page() {
  <main class="dark">
    <header><h1>"The " <em>"Undecided"</em> " Waterwheel"</h1></header>
    <section class="play" aria-label="Game">
      <Stage/>
      <p id="commentary" role="status">{words.commentary(game.log, game.is_holding)}</p>
      <Controls/>
    </section>
    <aside>
      <section class="brief">
        <p class="eyebrow">"Route {game.level_number + 1} · {game.level.leak.label}"</p>
        <h2>{game.level.title}</h2>
        <p class="story">{game.level.story}</p>
        <Route voyage={game.voyage}/>
      </section>
      <section class="readings" aria-label="Instruments">
        <Instruments voyage={game.voyage}/>
      </section>
    </aside>
  </main>
}
