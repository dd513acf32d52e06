// The buttons and the switch under the picture.
import icons { Icon }
import ./game

pub view Controls() {
  <div class="controls">
    <button
      disabled={not game.can_stop}
      aria-pressed={game.is_stopped}
      on.click={game.toggle_stop()}
    >
      <Icon name={icons.pause}/>"Stop time"
    </button>
    <button aria-pressed={game.is_hurrying} on.click={game.toggle_hurry()}>
      <Icon name={icons.fast_forward}/>"Hurry"
    </button>
    <button disabled={not game.can_take_back} on.click={game.take_back()}>
      <Icon name={icons.undo_2}/>"Take back"
    </button>
    <button disabled={not game.can_start_over} on.click={game.start_over()}>
      <Icon name={icons.skip_back}/>"Start over"
    </button>
    <button
      aria-pressed={game.is_watching}
      on.click={if game.is_watching { game.start_over() } else { game.watch_miller() }}
    >
      <Icon name={icons.eye}/>"Show me"
    </button>
    <label>
      <input
        type="checkbox"
        role="switch"
        checked={game.is_practicing}
        on.change={game.toggle_practice()}
      />
      "Practice"
    </label>
  </div>
}
