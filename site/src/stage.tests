// Throwing by mouse and by finger, which goes to the target that's shown.
import random
import test_tabs { BrowserTab, css, wait }
import ./helpers {
  Pointer, aim_taken_back, drops_drawn, ferry_x, hold_at, instruments, is_stopped, numbers_in,
  open_crossing, open_game, open_route, picture, picture_box, point_at, reading, target, text_of,
  throw_at, throw_to_miss, wind_to, wind_to_end,
}

with test_tabs

test "a click throws one pailful, which turns the wheel and winds the ferry with it" {
  (x, way) = each((650, 1.0), (540, -1.0))
  tab = open_game()
  throw_at(tab, x, 150)
  expect drops_drawn(tab) == 60 and tab.count(css(".pail")) == 2
  wait(4s)
  expect tab.count(css(".load")) > 0
  degrees = numbers_in(tab, ".wheel", "transform")[2]
  expect degrees * way > 90.0

  // A turn is ten meters, which is 400 of the picture's units.
  expect ferry_x(tab).is_near(600.0 + degrees / 360.0 * 400.0, 0.06)
}

test "a click on a landing throws nothing" {
  tab = open_game()
  throw_at(tab, 880, 525)
  expect drops_drawn(tab) == 0 and tab.count(css(".pail")) == 3
}

test "the right button throws nothing" {
  tab = open_game()
  tab.right_click(picture)
  expect drops_drawn(tab) == 0
}

test "letting go over the pond or off the picture puts the pail down" {
  (x, y) = each((600, 650), (600, -10), (1210, 150))
  tab = open_game()
  hold_at(tab, 650, 150)
  point_at(tab, x, y)
  expect tab.count(css(".arc")) == 0
  tab.pointer_up()
  expect drops_drawn(tab) == 0 and tab.count(css(".arc")) == 1
}

test "there's no fourth pail, and pressing for one doesn't stop the clock" {
  tab = open_game()
  for _ in 0..4 { throw_to_miss(tab) }
  expect drops_drawn(tab) == 180
  tab.pointer_down()
  wait(3s)
  expect drops_drawn(tab) == 0
}

test "a press on what the page says of a throw is a press in the sky" {
  tab = open_game()
  words = tab.bounding_box(css("#promise"))
  expect words.overlaps(picture_box(tab))
  Pointer.mouse.click(tab, css("html"), words.x + words.width / 2.0, words.y + words.height / 2.0)
  expect drops_drawn(tab) == 60
}

test "leaving the window with the pail in hand puts it down" {
  tab = open_game()
  hold_at(tab, 640, 160)
  tab.hide()
  tab.show()
  tab.pointer_up()
  expect drops_drawn(tab) == 0
}

test "a second finger doesn't throw, and nor does a touch that's interrupted" {
  tab = open_game()
  tab.finger_down(picture, 640.0, 160.0)
  tab.finger_down(picture, 400.0, 300.0, finger: 2)
  tab.finger_up(finger: 2)
  tab.cancel_touch()
  expect drops_drawn(tab) == 0

  tab.finger_down(picture, 500.0, 200.0)
  tab.finger_move(picture, 640.0, 160.0)
  tab.finger_up()
  wait(6s)
  expect text_of(tab, "#stars") == "1 of 12"
}

fn expect_finish(tab: BrowserTab, time: Str) {
  wind_to_end(tab)
  expect reading(tab) == "{time} s of {time} s" and text_of(tab, ".ending h2") == "Every call made"
}

test "a click throws at the target after winding has changed the line under the picture" {
  set_time_limit(120s)
  tab = open_route("Across the Pond")
  tab.resize(850, 1000)
  throw_at(tab, 510, 120)
  wind_to(tab, "0")
  point_at(tab, 600, 160)
  for _ in 0..122 { tab.press("l") }
  expect reading(tab).starts_with("12.20 s") and target(tab) == (600.0, 160.0)
  expect text_of(tab, "#promise") == "This throw finishes the route."
  tab.pointer_down()
  tab.pointer_up()
  expect_finish(tab, "20.76")
  expect tab.count(css(".medal.gold")) == 1 and aim_taken_back(tab) == (600.0, 160.0)
}

test "a finger that's held still on an upright tablet throws at the target" {
  tab = open_route("The Cider Run")
  tab.resize(834, 1194)
  tab.finger_down(picture, 700.0, 200.0)
  tab.finger_up()
  wind_to(tab, "9.7")
  for _ in 0..5 { tab.press("shift+l") }
  tab.press("p")
  tab.finger_down(picture, 700.0, 120.0)
  expect reading(tab).starts_with("9.74 s") and target(tab) == (700.0, 120.0)
  expect text_of(tab, "#promise") == "This throw finishes the route."
  tab.finger_up()
  expect_finish(tab, "17.78")
  expect aim_taken_back(tab) == (700.0, 120.0)
}

test "letting go throws at the target that the arrow keys have moved" {
  tab = open_game()
  hold_at(tab, 580, 160)
  for _ in 0..10 { tab.press("right") }
  expect target(tab) == (640.0, 160.0)
  tab.pointer_up()
  expect_finish(tab, "4.56")
  expect aim_taken_back(tab) == (640.0, 160.0)
}

test "letting go after an arrow key throws while the wheel is turning too" {
  tab = open_crossing()
  wind_to(tab, "12.2")
  tab.press("p")
  hold_at(tab, 594, 160)
  tab.press("right")
  expect is_stopped(tab) and target(tab) == (600.0, 160.0)
  tab.pointer_up()
  expect text_of(tab, "#pails") == "1 left" and not is_stopped(tab)
  expect_finish(tab, "20.76")
}

test "a phone that's turned with the pail in hand throws at the target" {
  tab = open_game()
  tab.resize(390, 800)
  tab.finger_down(picture, 640.0, 160.0)
  tab.resize(844, 390)
  expect target(tab) == (640.0, 160.0)
  tab.finger_up()
  expect_finish(tab, "4.56")
  expect aim_taken_back(tab) == (640.0, 160.0)
}

test "a change of window that undoes a scroll doesn't move the target" {
  tab = open_game()
  tab.resize(390, 800)
  tab.scroll_by(css("html"), 0.0, 30.0)
  hold_at(tab, 600, 160)
  point_at(tab, 640, 160)
  tab.resize(844, 390)
  expect target(tab) == (640.0, 160.0)
  tab.pointer_up()
  expect_finish(tab, "4.56")
}

test "a press brings the target to the pointer, from where Take back left it" {
  tab = open_game()
  throw_at(tab, 640, 160)
  point_at(tab, 500, 200)
  expect aim_taken_back(tab) == (640.0, 160.0)
  tab.pointer_down()
  expect target(tab) == (500.0, 200.0) and text_of(tab, "#promise") == "This throw makes no calls."
  tab.pointer_up()
  wind_to_end(tab)
  expect reading(tab) == "17.34 s of 17.34 s" and text_of(tab, "#place") == "3.5 m west"
  expect tab.count(css(".route .done")) == 0
}

test "a drag to the pond throws nothing, and a drag in the sky throws where it ends" {
  tab = open_game()
  hold_at(tab, 640, 160)
  point_at(tab, 640, 600)
  tab.pointer_up()
  expect instruments(tab) == "mid-pond, 0 / 0 / 300, 3 left"
  hold_at(tab, 500, 200)
  point_at(tab, 640, 160)
  tab.pointer_up()
  expect_finish(tab, "4.56")
}

// What can happen between picking up the pail and throwing it.
type Meanwhile = drag | drag_to_pond | arrow_key | change_of_window

const windows = [(390, 800), (844, 390), (850, 1000), (834, 1194), (1280, 800), (800, 600)]

test "whatever happens with the pail in hand, it goes to the target that's shown" {
  set_time_limit(120s)
  (pointer, seed) = (each(Pointer.mouse, Pointer.finger), each(0..4))
  var dice = random.new(u64(seed))
  tab = open_game()
  tab.resize(390, 800)

  // Half of these are in mid-voyage.
  if seed % 2 == 1 {
    throw_at(tab, 540, 130)
    wind_to(tab, "3")
  }

  pails = 3 - seed % 2
  for _ in 0..10 {
    // This is little enough to leave the whole picture in the window.
    for pixels in [-2000, dice.below(40)] { tab.scroll_by(css("html"), 0.0, F64(pixels)) }
    (x, y) = (300 + dice.below(600), 80 + dice.below(400))
    pointer.press(tab, picture, F64(x), F64(y))
    for _ in 0..1 + dice.below(3) {
      match Meanwhile.all[dice.below(Meanwhile.all.size)] {
        :drag => pointer.drag(tab, picture, F64(dice.below(1200)), F64(dice.below(500)))
        :drag_to_pond => pointer.drag(tab, picture, F64(dice.below(1200)), 600.0)
        :arrow_key => tab.press(["left", "up", "shift+right", "shift+down"][dice.below(4)])
        :change_of_window => {
          (width, height) = windows[dice.below(windows.size)]
          before = target(tab)
          tab.resize(width, height)
          expect target(tab) == before
        }
      }
    }

    shown = target(tab)
    if shown is not none and dice.below(4) == 0 { tab.press_in(css("#stage"), "space") }
    pointer.let_go(tab)
    expect text_of(tab, "#pails") == "{if shown is none { pails } else { pails - 1 }} left"
    if shown is not none { expect aim_taken_back(tab) == shown }
  }
}
