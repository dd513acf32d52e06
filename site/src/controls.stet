// The buttons and the switch under the picture.
import icons { Icon }
import ./clock
import ./game
import ./moves

pub view Controls() {
  <div class="controls">
    <button
      disabled={not clock.can_stop}
      aria-pressed={clock.is_stopped}
      on.click={clock.toggle_stop()}
    >
      <Icon name={icons.pause}/>"Stop time"
    </button>
    <button aria-pressed={clock.is_hurrying} on.click={clock.toggle_hurry()}>
      <Icon name={icons.fast_forward}/>"Hurry"
    </button>
    <button disabled={not game.can_take_back} on.click={moves.take_back()}>
      <Icon name={icons.undo_2}/>"Take back"
    </button>
    <button disabled={not game.can_start_over} on.click={moves.start_over()}>
      <Icon name={icons.skip_back}/>"Start over"
    </button>
    <button
      aria-pressed={game.is_watching}
      on.click={if game.is_watching { moves.start_over() } else { moves.watch_miller() }}
    >
      <Icon name={icons.eye}/>"Show me"
    </button>
    <label>
      <input
        type="checkbox"
        role="switch"
        checked={moves.is_practicing}
        on.change={moves.toggle_practice()}
      />
      "Practice"
    </label>
  </div>
}
