import test_tabs { BrowserTab, css, wait }
import ./helpers {
  Situation, aim_taken_back, drops_drawn, ferry_x, hold_at, is_stopped, open_at, open_crossing,
  open_game, point_at, reading, target, text_of, throw_at, wind_to, wind_to_end,
}

with test_tabs

test "a route can be played with the keyboard alone" {
  tab = open_game()
  for _ in 0..17 { tab.press("right") }
  for _ in 0..5 { tab.press("down") }
  for _ in 0..2 { tab.press("shift+left") }
  expect target(tab) == (640.0, 160.0)
  tab.press("space")
  wait(6s)
  expect tab.is_focused("Next route")
  tab.press("enter")
  expect text_of(tab, ".brief h2") == "Second Thoughts" and text_of(tab, "#pails") == "3 left"
}

test "an arrow key stops time, and Escape starts it again without a throw" {
  tab = open_game()
  tab.press("up")
  tab.press("enter")
  wait(3s)
  tab.press("up")
  stopped_at = ferry_x(tab)
  wait(1s)
  expect ferry_x(tab) == stopped_at
  tab.press("escape")
  wait(500ms)
  expect ferry_x(tab) != stopped_at and text_of(tab, "#pails") == "2 left"
}

test "the letter keys do what the help says" {
  tab = open_game()
  tab.press("left")
  for _ in 0..3 { tab.press("space") }
  tab.press("p")
  tab.press("f")
  expect text_of(tab, "[aria-pressed=true]") == "Stop time | Hurry"
  expect text_of(tab, "#commentary") == "Time stands still."
  tab.press("z")
  expect text_of(tab, "#pails") == "1 left"
  tab.press("r")
  expect text_of(tab, "#pails") == "3 left"
}

test "Space presses a button that has the focus, and throws nothing" {
  tab = open_game()
  tab.focus("Hurry")
  tab.press("space")
  expect text_of(tab, "[aria-pressed=true]") == "Hurry" and drops_drawn(tab) == 0
}

test "keys do nothing behind the help" {
  tab = open_game()
  tab.click("How to play")
  tab.press("right")
  expect tab.count(css("dialog")) == 1 and target(tab) == (540.0, 130.0)
  tab.press("escape")
  expect tab.count(css("dialog")) == 0
}

test "a key that ends a drag leaves nothing to throw when the button comes up" {
  (key, pails) = each(("escape", "3 left"), ("r", "3 left"), ("space", "2 left"))
  tab = open_game()
  hold_at(tab, 640, 160)
  tab.press(key)
  tab.pointer_up()
  expect text_of(tab, "#pails") == pails
}

test "a key that's held down throws one pail, and takes back one throw" {
  tab = open_game()
  tab.press("left")
  tab.press("space")
  for (key, pails) in [("space", "1 left"), ("z", "2 left")] {
    tab.key_down(key)
    tab.key_repeat(key)
    tab.key_up(key)
    expect text_of(tab, "#pails") == pails
  }
}

test "R with nothing to start over leaves the cross from the last try" {
  tab = open_game()
  throw_at(tab, 540, 130)
  for _ in 0..2 { tab.press("r") }
  expect tab.count(css(".earlier-aim")) == 1
}

test "an arrow key with no pail to aim leaves the focus on the closing card" {
  tab = open_game()
  throw_at(tab, 640, 160)
  wait(6s)
  tab.press("right")
  expect tab.is_focused("Next route")
}

// All that's said, the marks in the sky, and where the focus is.
fn state_of(tab: BrowserTab) -> (Text, List<Int>) {
  parts = [".earlier-aim", ".target", "[aria-pressed=true]", "#stage:focus", ".ending :focus"]
  (tab.screen(), parts.map(part => tab.count(css(part))))
}

test "a key changes something just when its button, or the picture, could be used" {
  set_time_limit(120s)
  situation = each(
    Situation.started_over, Situation.about_to_finish, Situation.miller_aiming, Situation.finished,
    Situation.becalmed,
  )

  for (key, button) in [("p", "Stop time"), ("z", "Take back"), ("r", "Start over"), ("up", "")] {
    tab = open_at(situation)
    is_usable = if key == "up" {
      tab.count(css("#stage.ready")) == 1
    } else {
      tab.is_enabled(button)
    }

    before = state_of(tab)
    tab.press(key)
    expect (state_of(tab) != before) == is_usable
    tab.store(:local, "record", none)
    tab.close()
  }
}

test "each key that throws does so whether or not Shift is held for the aim" {
  (held, key) = (each("", "shift+"), each("space", "enter"))
  tab = open_game()
  tab.press("{held}left")
  tab.press("{held}{key}")
  expect text_of(tab, "#pails") == "2 left"
}

test "the help explains winding, and lists its keys" {
  tab = open_game()
  tab.click("How to play")
  for words in ["Time slider", "made again", "A tenth of a second earlier", "1/120 s later"] {
    expect tab.has_text(css("dialog"), words)
  }
}

test "Space throws at the latest aim while time is running and no target is shown" {
  set_time_limit(120s)
  tab = open_crossing()
  point_at(tab, 640, 160)
  wait(10s)
  expect target(tab) is none
  tab.press("space")
  expect reading(tab) == "10.00 s of 26.66 s" and text_of(tab, "#pails") == "1 left"
  wind_to_end(tab)
  expect text_of(tab, "#place") == "2.5 m east" and aim_taken_back(tab) == (640.0, 160.0)
}

test "Space throws a pail that's been dragged over the pond, and letting go throws no other" {
  tab = open_game()
  hold_at(tab, 640, 160)
  point_at(tab, 640, 600)
  expect target(tab) is none
  tab.press("space")
  tab.pointer_up()
  expect text_of(tab, "#pails") == "2 left" and reading(tab) == "0.00 s of 4.56 s"
}

// Route 4, five seconds after its first throw, with Stop time off and the second pail in hand.
fn open_with_pail_in_hand() -> BrowserTab {
  tab = open_crossing()
  wind_to(tab, "5")
  tab.click("Stop time")
  hold_at(tab, 640, 160)
  tab
}

test "P puts down the pail that's in hand, and turns Stop time on" {
  tab = open_with_pail_in_hand()
  tab.press("p")
  tab.pointer_up()
  expect text_of(tab, "#pails") == "2 left" and is_stopped(tab)
  wait(1s)
  expect reading(tab) == "5.00 s of 16.29 s"
}

test "after an arrow key in a drag, Escape puts the pail down, and a second Escape starts time" {
  tab = open_with_pail_in_hand()
  for key in ["right", "escape"] { tab.press(key) }
  tab.pointer_up()
  expect text_of(tab, "#pails") == "2 left" and is_stopped(tab) and target(tab) == (646.0, 160.0)
  tab.press("escape")
  expect not is_stopped(tab)
  wait(1s)
  expect reading(tab) == "6.00 s of 16.29 s"
}
