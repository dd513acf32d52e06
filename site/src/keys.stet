// Playing by keyboard. One list feeds both the keys and the help that describes them.
import widgets/shortcuts { Command, Listener }
import ./aiming
import ./clock
import ./game
import ./moves
import ./scrolling { focus_in_place }
import ./winding { Step }

pub type Order =
  | nudge(x: Int, y: Int)
  | wind(Step)
  | stop_time
  | hurry
  | take_back
  | start_over
  | put_down

const step = 6

pub const commands: List<Command<Order>> = [
  Command { id: :stop_time, label: "Stop or start time", keys: "p" },
  Command { id: :hurry, label: "Hurry", keys: "f" },
  Command { id: :wind(:earlier), label: "A tenth of a second earlier", keys: "j" },
  Command { id: :wind(:later), label: "A tenth of a second later", keys: "l" },
  Command { id: :wind(:tick_earlier), label: "1/120 s earlier", keys: "shift+j" },
  Command { id: :wind(:tick_later), label: "1/120 s later", keys: "shift+l" },
  Command { id: :take_back, label: "Take back a throw", keys: "z" },
  Command { id: :start_over, label: "Start over", keys: "r" },
  Command { id: :put_down, label: "Put the pail down", keys: "escape" },
]

// The help sums these up in one line.
const nudges: List<Command<Order>> = [
  ("left", -1, 0), ("right", 1, 0), ("up", 0, -1), ("down", 0, 1),
].flat_map(((key, x, y)) => [
  Command { id: Order.nudge(x * step, y * step), label: "Aim {key}", keys: "{key}" },
  Command { id: Order.nudge(x, y), label: "Aim a little {key}", keys: "shift+{key}" },
])

var listener = Listener()

// This is apart from `press`, which can lead to a result, so that proof needn't look into the keys.
fn order_for(event: KeyEvent) -> Order? { @listener.press(event, commands + nudges) }

pub fn press(event: KeyEvent) {
  order = order_for(event) else return

  // Only aiming and winding keep going while a key is held.
  if event.repeat and order is not :nudge(_, _) | :wind(_) { return }
  match order {
    :nudge(x, y) => {
      if not game.can_throw { return }
      aiming.nudge(x, y)

      // With the focus on the picture, Space throws, and doesn't press whichever button had it.
      focus_in_place("stage")
    }
    :wind(way) => winding.wind(way)
    :stop_time => clock.toggle_stop()
    :hurry => clock.toggle_hurry()
    :take_back => moves.take_back()
    :start_over => moves.start_over()
    :put_down => aiming.cancel()
  }
}
