import ./rules/space { scene_height, scene_width }
import ./rules/voyage { Voyage }
import ./scene/scene { Scene }

var voyage = Voyage([:chapel], :slow)

view Page() {
  <main class="dark">
    <header><h1>"The Undecided Waterwheel"</h1></header>
    <div class="stage">
      <svg viewBox="0 0 {scene_width} {scene_height}" role="img" aria-label="The millpond">
        <Scene voyage={@voyage}/>
      </svg>
    </div>
  </main>
}
