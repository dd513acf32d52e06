import test_tabs { BrowserTab, css, wait }
import ./helpers {
  Pointer, Situation, ferry_x, hold_at, instruments, is_stopped, marks, open_at, open_crossing,
  open_game, open_route, picture, point_at, reading, target, text_of, throw_at, wind_to,
  wind_to_end,
}

with test_tabs

// Route 4, with its second pail thrown at ten seconds.
fn open_with_two_throws() -> BrowserTab {
  tab = open_crossing()
  wind_to(tab, "10")
  throw_at(tab, 640, 160)
  tab
}

test "with nothing thrown, winding is disabled" {
  tab = open_game()
  controls = ["Time", "Earlier", "Later"]
  expect controls.all(label => tab.is_disabled(label)) and reading(tab) == "0.00 s of 0.00 s"
  throw_at(tab, 640, 160)
  expect controls.all(label => tab.is_enabled(label))
  tab.click(each("Take back", "Start over"))
  expect controls.all(label => tab.is_disabled(label)) and marks(tab) == []
}

test "the slider has the time that's not yet watched, and follows running time" {
  tab = open_crossing()
  expect reading(tab) == "0.00 s of 16.29 s" and marks(tab) == ["Throw at 0.00 s", "Call at 5.99 s"]
  wait(2s)
  expect reading(tab) == "2.00 s of 16.29 s" and tab.value("Time") == "2"
  expect tab.attribute("Time", "aria-valuetext") == "2.00 s of 16.29 s"
}

test "winding stops time, and the whole page shows the chosen moment" {
  tab = open_crossing()
  wind_to(tab, "5")
  wait(1s)
  expect is_stopped(tab) and reading(tab) == "5.00 s of 16.29 s"
  expect instruments(tab) == "6.0 m west, 6 / 17 / 277, 2 left" and ferry_x(tab).is_near(360.0, 2.0)
  expect text_of(tab, "#logged") == "Logbook, 5 s"

  wind_to(tab, "5.9")
  expect tab.count(css(".route .done, circle.call, .passenger")) == 0
  tab.click("Later")
  expect reading(tab) == "6.00 s of 16.29 s"
    and tab.count(css(".route .done, circle.call, .passenger")) == 3
  expect text_of(tab, "#commentary")
    == "Called at Willow Wharf. Time stands still while you aim for Chapel Stairs."
  tab.click("Earlier")
  expect reading(tab) == "5.90 s of 16.29 s"
  expect text_of(tab, "#commentary") == "Time stands still while you aim for Willow Wharf."

  wind_to(tab, "0")
  tab.click("Earlier")
  expect reading(tab) == "0.00 s of 16.29 s"
    and instruments(tab) == "mid-pond, 60 / 0 / 240, 2 left"
}

test "a throw that's wound back over stays ahead, and flies by itself when time gets there" {
  set_time_limit(120s)
  tab = open_with_two_throws()
  expect reading(tab) == "10.00 s of 26.66 s"
  wind_to(tab, "12")
  expect instruments(tab) == "1.8 m west, 6 / 43 / 251, 1 left" and tab.count(css(".ahead")) == 0
  wind_to(tab, "5")
  expect instruments(tab) == "6.0 m west, 6 / 17 / 277, 2 left"
    and reading(tab) == "5.00 s of 26.66 s"

  hold_at(tab, 700, 200)
  point_at(tab, 700, 650)
  tab.pointer_up()
  expect marks(tab) == ["Throw at 0.00 s", "Throw at 10.00 s, still ahead", "Call at 5.99 s"]
  expect tab.count(css(".ahead")) == 1

  tab.click("Stop time")
  wait(4900ms)
  expect reading(tab) == "9.90 s of 26.66 s" and text_of(tab, "#pails") == "2 left"
  wait(100ms)
  expect instruments(tab) == "3.9 m west, 61 / 1 / 238, 1 left"
  wait(18s)
  expect reading(tab) == "26.66 s of 26.66 s" and text_of(tab, "#place") == "2.5 m east"
}

test "a new throw drops the throws ahead" {
  tab = open_with_two_throws()
  wind_to(tab, "5")
  throw_at(tab, 640, 160)
  expect reading(tab) == "5.00 s of 22.18 s" and not is_stopped(tab)
  expect marks(tab)[..2] == ["Throw at 0.00 s", "Throw at 5.00 s"]
    and tab.count(css(".marks .throw")) == 2
  wind_to_end(tab)
  expect instruments(tab) == "0.3 m west, 0 / 0 / 300, 1 left"
  expect tab.count(css(".ending")) == 0 and not is_stopped(tab)
}

test "a becalmed voyage winds back, and Take back drops the latest throw made and those after it" {
  tab = open_with_two_throws()
  wind_to(tab, "12")
  throw_at(tab, 900, 80)
  wind_to_end(tab)
  expect reading(tab) == "26.66 s of 26.66 s" and text_of(tab, ".ending h2") == "Becalmed"
  wind_to(tab, "11")
  expect tab.count(css(".ending")) == 0 and text_of(tab, "#pails") == "1 left"

  tab.click("Take back")
  expect reading(tab) == "10.00 s of 16.29 s" and target(tab) == (640.0, 160.0)
  expect instruments(tab) == "3.9 m west, 1 / 1 / 298, 2 left"
  expect marks(tab) == ["Throw at 0.00 s", "Call at 5.99 s"]
}

test "winding to the last call earns the star, and winding back doesn't take it away" {
  tab = open_crossing()
  wind_to(tab, "14.2")
  throw_at(tab, 640, 160)
  expect reading(tab) == "14.20 s of 18.85 s" and tab.stored(:local, "record") is none
  wind_to_end(tab)
  expect text_of(tab, ".ending h2") == "Every call made" and not is_stopped(tab)
  wind_to(tab, "5")
  expect tab.count(css(".ending")) == 0 and text_of(tab, "#pails") == "2 left"
  expect text_of(tab, "#stars") == "1 of 12"
  tab.reload()
  tab.click("Routes")
  expect text_of(tab, "#result-3") == "Star for 2 pails"
}

test "while a finished wheel runs down, the slider stays at its end and steps count from there" {
  tab = open_game()
  throw_at(tab, 640, 160)
  wind_to_end(tab)
  called_at = ferry_x(tab)
  wait(2s)
  drifted_to = ferry_x(tab)
  tab.click("Later")
  expect reading(tab) == "4.56 s of 4.56 s" and ferry_x(tab) == drifted_to
  expect drifted_to != called_at
  tab.click("Earlier")
  expect reading(tab) == "4.50 s of 4.56 s" and is_stopped(tab)
  tab.click("Later")
  expect ferry_x(tab) == called_at and not is_stopped(tab)
}

test "the miller's voyage winds from the outset, and earns nothing" {
  tab = open_route("Across the Pond")
  tab.click("Show me")
  expect reading(tab) == "0.00 s of 21.05 s"
  expect marks(tab) == [
    "Throw at 0.00 s, still ahead",
    "Throw at 16.29 s, still ahead",
    "Call at 5.99 s",
    "Call at 21.05 s",
  ]
  wind_to(tab, "10")
  throw_at(tab, 640, 160)
  wait(2s)
  expect instruments(tab) == "3.9 m west, 1 / 1 / 298, 2 left" and tab.is_disabled("Take back")
  wind_to_end(tab)
  expect text_of(tab, ".ending h2") == "That's the miller's way"
    and tab.stored(:local, "record") is none

  // Running time gets to the second throw, and the miller aims it before it's made.
  wind_to(tab, "16")
  tab.click("Stop time")
  wait(1s)
  expect reading(tab) == "16.29 s of 21.05 s" and text_of(tab, "#pails") == "2 left"
  wait(6s)
  expect text_of(tab, ".ending h2") == "That's the miller's way"
  tab.click("Routes")
  expect text_of(tab, "#result-3") == "2 calls, 2 pails"
}

test "J and L go by tenths, or by ticks with Shift, and stop at either end" {
  tab = open_crossing()
  wind_to(tab, "5.9")
  for (key, time, calls) in [
    ("l", "6.00", 1), ("shift+j", "5.99", 1), ("shift+j", "5.98", 0), ("j", "5.90", 0),
    ("shift+l", "5.91", 0), ("l", "6.00", 1),
  ] {
    tab.press_in(css("#stage"), key)
    expect reading(tab) == "{time} s of 16.29 s" and tab.count(css(".route .done")) == calls
  }

  for (from, key, time) in [("0.1", "j", "0.00"), ("16.2", "l", "16.29")] {
    wind_to(tab, from)
    for held in ["", "", "shift+"] {
      tab.press("{held}{key}")
      expect reading(tab) == "{time} s of 16.29 s"
    }
  }
}

test "the arrow keys wind while the slider has the focus, and winding keeps the aim" {
  tab = open_crossing()
  wind_to(tab, "5")
  for (key, time) in [
    ("right", "5.10"), ("up", "5.20"), ("shift+left", "5.19"), ("down", "5.10"), ("left", "5.00"),
    ("shift+right", "5.01"), ("end", "16.29"), ("home", "0.00"),
  ] {
    tab.press_in("Time", key)
    expect reading(tab) == "{time} s of 16.29 s" and tab.is_focused("Time")
    expect target(tab) == (510.0, 120.0)
  }
}

test "a winding key repeats while it's held" {
  tab = open_crossing()
  key = each("l", "enter")
  tab.focus("Later")
  tab.key_down(key)
  for _ in 0..3 { tab.key_repeat(key) }
  tab.key_up(key)
  expect reading(tab) == "0.40 s of 16.29 s"
}

type Release = let_go | slide_off | other_window

test "a winding button repeats until it's let go, and then takes no further step" {
  tab = open_crossing()
  wind_to(tab, "5")
  tab.hover("Later")
  tab.pointer_down()

  // It steps after 400, 450 and 500 ms.
  wait(520ms)
  match each(Release.let_go, Release.slide_off, Release.other_window) {
    :let_go => tab.pointer_up()
    :slide_off => tab.hover("Hurry")
    :other_window => {
      tab.hide()
      tab.show()
    }
  }

  wait(1s)
  expect reading(tab) == "5.30 s of 16.29 s"
  tab.press_in("Later", "enter")
  expect reading(tab) == "5.40 s of 16.29 s"
}

test "nothing winds while the pail is held" {
  tab = open_crossing()
  wind_to(tab, "5")
  hold_at(tab, 640, 160)
  for key in ["j", "l", "shift+l"] { tab.press(key) }
  for key in ["right", "end"] { tab.press_in("Time", key) }
  tab.press_in("Later", "enter")
  expect reading(tab) == "5.00 s of 16.29 s" and tab.value("Time") == "5"
  tab.pointer_up()
  expect reading(tab) == "5.00 s of 22.18 s"
}

test "nothing winds behind a dialog, even a button that was already down" {
  tab = open_crossing()
  tab.hover("Later")
  tab.pointer_down()
  tab.press_in(each("Routes", "How to play"), "enter")
  tab.press("l")
  wait(1s)
  expect reading(tab) == "0.00 s of 16.29 s"
}

// How many pixels along the slider a place is, given as a fraction of the voyage.
fn along(tab: BrowserTab, fraction: F64) -> F64 {
  (slider, rail) = (tab.bounding_box("Time"), tab.bounding_box(css(".marks")))
  rail.x - slider.x + rail.width * fraction
}

fn take_hold(tab: BrowserTab, pointer: Pointer, fraction: F64) {
  pointer.press(tab, "Time", along(tab, fraction), 18.0)
}

fn slide(tab: BrowserTab, pointer: Pointer, fraction: F64, y: F64 = 18.0) {
  pointer.drag(tab, "Time", along(tab, fraction), y)
}

test "a drag stops time, lands on tenths or the end, and neither aims nor throws" {
  set_time_limit(120s)
  pointer = each(Pointer.mouse, Pointer.finger)
  tab = open_crossing()
  take_hold(tab, pointer, 0.0)
  wait(1s)
  expect is_stopped(tab) and reading(tab) == "0.00 s of 16.29 s"
  for (fraction, time) in [(0.25, "4.10"), (0.498, "8.10"), (1.01, "16.29"), (0.307, "5.00")] {
    slide(tab, pointer, fraction)
    expect reading(tab) == "{time} s of 16.29 s"
  }

  // This is up in the picture's sky.
  slide(tab, pointer, 0.307, y: -400.0)
  pointer.let_go(tab)
  expect instruments(tab) == "6.0 m west, 6 / 17 / 277, 2 left" and tab.value("Time") == "5"
  expect target(tab) == (510.0, 120.0)
}

test "dragging to a mark goes to its moment" {
  tab = open_with_two_throws()
  for (mark, time) in [(".marks .call", "6.00"), (".marks .ahead", "10.00")] {
    (box, slider) = (tab.bounding_box(css(mark)), tab.bounding_box("Time"))
    Pointer.mouse.click(tab, "Time", box.x + box.width / 2.0 - slider.x, 5.0)
    expect reading(tab) == "{time} s of 26.66 s"
  }
}

test "no card interrupts a drag, or takes the slider's focus" {
  set_time_limit(120s)
  pointer = each(Pointer.mouse, Pointer.finger)
  tab = open_at(
    each(Situation.about_to_finish, Situation.about_to_be_becalmed, Situation.miller_aiming)
  )
  take_hold(tab, pointer, 0.0)
  slide(tab, pointer, 1.01)
  wait(500ms)
  expect tab.count(css(".ending")) == 1 and tab.is_focused("Time") and not is_stopped(tab)
  slide(tab, pointer, 0.5)
  expect tab.count(css(".ending")) == 0 and is_stopped(tab)
  slide(tab, pointer, 1.01)
  pointer.let_go(tab)
  expect tab.count(css(".ending")) == 1 and tab.is_focused("Time")

  // Nor does the card snatch the focus once it has moved on.
  tab.focus("Hurry")
  expect tab.is_focused("Hurry")
}

test "pressing Later past the end doesn't press the card's button" {
  tab = open_game()
  throw_at(tab, 640, 160)
  wind_to(tab, "4.5")
  tab.focus("Later")
  for _ in 0..2 { tab.press("enter") }
  expect text_of(tab, ".brief h2") == "Evensong" and text_of(tab, "#stars") == "1 of 12"
}

test "L brings the card as waiting does, and after J the picture has the focus again" {
  tab = open_game()
  throw_at(tab, 640, 160)
  wait(4500ms)
  tab.press("l")
  expect tab.is_focused("Next route")
  for key in ["j", "space"] { tab.press(key) }
  expect text_of(tab, "#pails") == "1 left"
}

test "a drag does nothing once a dialog has opened, or a finger has picked up the pail" {
  tab = open_crossing()
  take_hold(tab, :mouse, 0.307)
  if each(false, true) {
    tab.press_in("Routes", "enter")
    tab.point_at(css("dialog"), 500.0, 100.0)
  } else {
    tab.finger_down(picture, 640.0, 160.0)
    slide(tab, :mouse, 0.8)
  }

  expect reading(tab) == "5.00 s of 16.29 s"
}

test "the keys still work after they've disabled the slider that had the focus" {
  tab = open_crossing()
  tab.press_in("Time", "z")
  for key in ["left", "space"] { tab.press(key) }
  expect text_of(tab, "#pails") == "2 left"
}

type Use = mouse | finger | canceled_finger | tap | key

test "the thumb goes on following time after the slider has been used" {
  set_time_limit(120s)
  tab = open_crossing()
  for way in Use.all {
    pointer = if way == :mouse { Pointer.mouse } else { Pointer.finger }
    if way == :key {
      tab.press_in("Time", "home")
    } else {
      take_hold(tab, pointer, 0.1)
      if way != :tap { slide(tab, pointer, 0.307) }
      if way == :canceled_finger { tab.cancel_touch() } else { pointer.let_go(tab) }
    }

    left_at = reading(tab)
    expect left_at.starts_with(match way {
      :tap => "1.60"
      :key => "0.00"
      else => "5.00"
    })

    for key in ["l", "p"] {
      tab.press(key)
      wait(500ms)
      expect reading(tab) != left_at
      expect reading(tab) == "{(tab.value("Time").to_float() else -1.0).to_fixed(2)} s of 16.29 s"
    }
  }
}
