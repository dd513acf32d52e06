import test_tabs { BrowserTab, css, role, wait }
import ./helpers { ferry_x, numbers_in, open_game, picture, point_at, target, text_of, throw_at }

with test_tabs

test "time stands still while the pail is held" {
  tab = open_game()
  throw_at(tab, 650, 150)
  wait(3s)
  expect tab.count(css(".arc")) == 0
  tab.pointer_down()
  held_at = ferry_x(tab)
  wait(2s)
  expect ferry_x(tab) == held_at and tab.count(css(".arc")) == 1
  tab.pointer_up()
  wait(500ms)
  expect ferry_x(tab) != held_at and tab.count(css(".pail")) == 1
}

test "Stop time holds the wheel while the pointer aims, until it's pressed again" {
  tab = open_game()
  throw_at(tab, 540, 130)
  wait(3s)
  tab.click("Stop time")
  stopped_at = ferry_x(tab)
  point_at(tab, 700, 200)
  wait(1s)
  expect ferry_x(tab) == stopped_at and target(tab) == (700.0, 200.0)
  expect text_of(tab, "#commentary") == "Time stands still while you aim for Chapel Stairs."
  tab.click("Stop time")
  wait(500ms)
  expect ferry_x(tab) < stopped_at and text_of(tab, "#pails") == "2 left"
}

test "Hurry plays the same voyage three times as fast" {
  tab = open_game()
  throw_at(tab, 540, 130)
  wait(3s)
  unhurried = ferry_x(tab)
  tab.click("Start over")
  expect ferry_x(tab) == 600.0 and text_of(tab, "#pails") == "3 left"
  tab.click("Hurry")
  throw_at(tab, 540, 130)
  wait(1s)
  expect ferry_x(tab) == unhurried
}

test "the wheel waits while the tab is hidden" {
  tab = open_game()
  throw_at(tab, 540, 130)
  wait(3s)
  before = ferry_x(tab)
  tab.hide()
  wait(1m)
  tab.show()
  wait(100ms)
  expect 0.0 < before - ferry_x(tab) < 30.0
}

// The things that a player can do which neither throw a pail nor ask for time to stop or start.
type Fidget = hover | hurry | right_click | drag(DragEnd)
type DragEnd = over_pond | off_picture | escape | other_window | interrupted_touch

const fidgets: List<Fidget> =
  [:hover, :hurry, :right_click] + DragEnd.all.map(end => Fidget.drag(end))

fn fidget_with(tab: BrowserTab, fidget: Fidget) {
  point_at(tab, 700, 200)
  match fidget {
    :hover => point_at(tab, 500, 300)
    :hurry => tab.click("Hurry")
    :right_click => tab.right_click(picture)
    :drag(:interrupted_touch) => {
      tab.finger_down(picture, 700.0, 200.0)
      tab.cancel_touch()
    }
    :drag(end) => {
      tab.pointer_down()
      match end {
        :over_pond => point_at(tab, 700, 650)
        :off_picture => point_at(tab, 700, -10)
        :escape => tab.press("escape")
        else => {
          tab.hide()
          tab.show()
        }
      }

      tab.pointer_up()
    }
  }
}

fn is_moving(tab: BrowserTab) -> Bool {
  before = numbers_in(tab, ".spray", "d") + [ferry_x(tab)]
  wait(200ms)
  numbers_in(tab, ".spray", "d") + [ferry_x(tab)] != before
}

test "time stays stopped, or stays going, until the player throws or asks" {
  set_time_limit(120s)
  tab = open_game()
  throw_at(tab, 540, 130)
  for is_on in [true, false] {
    tab.click("Stop time")
    for fidget in fidgets {
      fidget_with(tab, fidget)
      expect is_moving(tab) != is_on and text_of(tab, "#pails") == "2 left"
      expect tab.attribute(role(:button, "Stop time"), "aria-pressed") == "{is_on}"
    }
  }
}
