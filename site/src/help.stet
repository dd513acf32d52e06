// How to play.
import widgets/shortcuts
import ./dialogs { Frame }
import ./keys

pub view Help() {
  <Frame class="help" heading="How to play">
    <div class="columns">
      <section>
        <p>
          <strong>"Throw. "</strong>
          "Press in the sky, drag to aim, and let go. Time stands still while you hold the pail. To change your mind, let go over the pond."
        </p>
        <p>
          <strong>"Turn. "</strong>
          "Water on the right turns the wheel clockwise, and each turn winds the ferry 10 m east. A full bucket swings back, but one that has leaked away may carry on over the top."
        </p>
        <p>
          <strong>"Call. "</strong>
          "The ferry has to be in the lit lane, going no faster than 0.6 m/s. Turning round there will do. You have three pails for the whole route, or six in practice."
        </p>
        <p>
          <strong>"Look ahead. "</strong>
          "While you aim, the dotted line on the water is the ferry's next ten seconds, and a numbered lantern on it is a call. The line in the sky says what the throw does by the voyage's end."
        </p>
        <p>
          <strong>"Wind time. "</strong>
          "Drag the Time slider, or press Earlier and Later, to go to any moment of the voyage, even one that you haven't watched. Throws are marked above it, and calls below."
        </p>
        <p>
          <strong>"Throws ahead. "</strong>
          "Wind back before a throw and you have its pail again. Its mark goes hollow, and it's made again when time gets there, unless you throw first."
        </p>
      </section>
      <section>
        <p>
          <strong>"Stuck? "</strong>
          "Take back a throw as often as you like, or press Show me to start the route again and watch the miller sail it."
        </p>
        <p>
          <strong>"Practice. "</strong>
          "Turn it on to learn a route with six pails, which earns nothing. Switching either way starts the route again. After five quick throws, the sixth waits until the pond can fill it."
        </p>
        <p>
          <strong>"By keyboard. "</strong>
          "The arrow keys aim, or aim finely with Shift. Then Space or Enter throws. While the slider has the focus, the arrow keys wind it."
        </p>
        <shortcuts.Sheet commands={keys.commands}/>
      </section>
    </div>
  </Frame>
}
