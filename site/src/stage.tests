import test_tabs { BrowserTab, css, wait }
import ./helpers {
  Pointer, Situation, aim_to_miss, bring_about, drops_drawn, ferry_x, hold_at, numbers_in,
  open_game, open_route, picture, picture_box, point_at, reading, target, text_of, throw_at,
  throw_to_miss, wind_to,
}

with test_tabs

test "the target follows the pointer, and the arc goes through it" {
  tab = open_game()
  point_at(tab, 650, 150)
  expect target(tab) == (650.0, 150.0)
  dots = numbers_in(tab, ".arc", "d").chunks(3)
  expect dots.any(dot => (dot[0] - 650.0).hypot(dot[1] - 150.0) < 6.0)
}

test "a click throws one pailful, which turns the wheel and winds the ferry with it" {
  (x, way) = each((650, 1.0), (540, -1.0))
  tab = open_game()
  throw_at(tab, x, 150)
  expect drops_drawn(tab) == 60 and tab.count(css(".pail")) == 2
  wait(4s)
  expect tab.count(css(".load")) > 0
  degrees = numbers_in(tab, ".wheel", "transform")[2]
  expect degrees * way > 90.0

  // A turn is ten meters, which is 400 of the picture's units.
  expect ferry_x(tab).is_near(600.0 + degrees / 360.0 * 400.0, 0.06)
}

test "time stands still while the pail is held" {
  tab = open_game()
  throw_at(tab, 650, 150)
  wait(3s)
  expect tab.count(css(".arc")) == 0
  tab.pointer_down()
  held_at = ferry_x(tab)
  wait(2s)
  expect ferry_x(tab) == held_at and tab.count(css(".arc")) == 1
  tab.pointer_up()
  wait(500ms)
  expect ferry_x(tab) != held_at and tab.count(css(".pail")) == 1
}

test "a click on a landing throws nothing" {
  tab = open_game()
  throw_at(tab, 880, 525)
  expect drops_drawn(tab) == 0 and tab.count(css(".pail")) == 3
}

test "the right button throws nothing" {
  tab = open_game()
  tab.right_click(picture)
  expect drops_drawn(tab) == 0
}

test "letting go over the pond or off the picture puts the pail down" {
  (x, y) = each((600, 650), (600, -10), (1210, 150))
  tab = open_game()
  hold_at(tab, 650, 150)
  point_at(tab, x, y)
  expect tab.count(css(".arc")) == 0
  tab.pointer_up()
  expect drops_drawn(tab) == 0 and tab.count(css(".arc")) == 1
}

test "there's no fourth pail, and pressing for one doesn't stop the clock" {
  tab = open_game()
  for _ in 0..4 { throw_to_miss(tab) }
  expect drops_drawn(tab) == 180
  tab.pointer_down()
  wait(3s)
  expect drops_drawn(tab) == 0
}

test "the ferry goes where the line on the water said that it would" {
  tab = open_game()
  point_at(tab, 540, 130)
  expect tab.count(css(".forecast .call")) == 0
  course = numbers_in(tab, ".course", "d").chunks(2).list()
  expect course[0] == [600.0, 612.0] and course[100][1] == 748.0
  throw_at(tab, 540, 130)

  // The line has ten points for each second.
  for second in 1..=10 {
    wait(1s)
    expect ferry_x(tab) == course[second * 10][0]
  }
}

test "a call that's coming is marked in its landing's lane" {
  tab = open_game()
  point_at(tab, 640, 160)
  expect tab.texts(css(".forecast .call")) == ["1"]
  expect 840.0 <= numbers_in(tab, ".forecast .call", "transform")[0] <= 920.0

  // It comes after 547 of the line's 1,200 ticks, which run from 612 down to 748.
  expect numbers_in(tab, ".forecast .call", "transform")[1] == 674.0
  expect numbers_in(tab, ".forecast .time:nth-child(2)", "y") == [684.0]
}

test "water that misses makes ripples where it falls" {
  tab = open_game()
  throw_to_miss(tab)
  wait(1s)
  expect tab.count(css(".ripple")) == 0
  wait(1s)
  expect tab.count(css(".ripple")) == 40
  expect 280.0 < numbers_in(tab, ".ripple:last-of-type", "cx")[0] < 380.0
}

test "a forecast made partway along numbers its calls by their places on the route" {
  tab = open_route("Second Thoughts")
  throw_at(tab, 530, 120)
  wait(7s)
  expect tab.texts(css(".jetty.next .title")) == ["Bakery"]
  aim_to_miss(tab)
  tab.pointer_down()
  expect tab.texts(css(".forecast .call")) == ["2"]
}

test "the page says what a throw will do, and that changes as time is wound" {
  tab = open_route("Across the Pond")
  point_at(tab, 510, 120)
  expect text_of(tab, "#promise") == "This throw makes 1 call."
  throw_at(tab, 510, 120)
  expect tab.count(css("#promise span, .course")) == 0

  // The Willow Wharf has been called by now, and isn't counted.
  wind_to(tab, "14.1")
  point_at(tab, 640, 160)
  expect text_of(tab, "#promise") == "This throw makes no calls."
  tab.press("l")
  expect text_of(tab, "#promise") == "This throw finishes the route."

  // The winning throw is ahead now, but another would drop it.
  throw_at(tab, 640, 160)
  wind_to(tab, "14.1")
  aim_to_miss(tab)
  expect text_of(tab, "#promise") == "This throw makes no calls."
}

test "the page tells of a winning call that's too late for the dotted line" {
  tab = open_route("The Forgotten Hat")
  point_at(tab, 650, 160)
  expect tab.texts(css(".forecast .call")) == ["1", "2"]
  expect text_of(tab, "#promise") == "This throw finishes the route."
  throw_at(tab, 650, 160)
  expect reading(tab) == "0.00 s of 10.96 s"
}

test "the miller's aim is told of too, as if it were the last" {
  tab = open_route("Across the Pond")
  tab.click("Show me")
  expect text_of(tab, "#promise") == "This throw makes 1 call."
}

test "a press on what the page says of a throw is a press in the sky" {
  tab = open_game()
  words = tab.bounding_box(css("#promise"))
  expect words.overlaps(picture_box(tab))
  Pointer.mouse.click(tab, css("html"), words.x + words.width / 2.0, words.y + words.height / 2.0)
  expect drops_drawn(tab) == 60
}

test "leaving the window with the pail in hand puts it down" {
  tab = open_game()
  hold_at(tab, 640, 160)
  tab.hide()
  tab.show()
  tab.pointer_up()
  expect drops_drawn(tab) == 0
}

// In a smaller window, the help's Close button is beside the picture, and not over it.
fn open_large(situation: Situation) -> BrowserTab {
  tab = open_game()
  tab.resize(1600, 1000)
  bring_about(tab, situation)
  tab
}

test "pressing twice on a button over the picture throws nothing, and a press after that does" {
  set_time_limit(120s)
  pointer = each(Pointer.mouse, Pointer.finger)
  (situation, button) = each(
    (Situation.finished, "Next route"),
    (Situation.finished, "Play again"),
    (Situation.becalmed, "Rethrow the last pail"),
    (Situation.becalmed, "Try again"),
    (Situation.demonstrated, "My turn"),
    (Situation.in_timetable, "Second Thoughts"),
    (Situation.in_help, "Close"),
  )

  tab = open_large(situation)
  box = tab.bounding_box(button)
  (x, y) = (box.x + box.width / 2.0, box.y + box.height / 2.0)
  pointer.click(tab, button, box.width / 2.0, box.height / 2.0)
  wait(200ms)

  // The hand shakes a little between presses.
  pointer.click(tab, css("html"), x + 3.0, y)
  expect tab.count(css("dialog, .ending")) == 0 and drops_drawn(tab) == 0
  wait(500ms)
  pointer.click(tab, css("html"), x, y)
  expect drops_drawn(tab) == 60
}

test "a double click outside a dialog closes it, and throws nothing" {
  tab = open_large(each(Situation.in_timetable, Situation.in_help))
  tab.point_at(css("dialog"), -60.0, 100.0)
  for _ in 0..2 {
    tab.pointer_down()
    tab.pointer_up()
  }

  expect tab.count(css("dialog")) == 0 and drops_drawn(tab) == 0
}

test "a press elsewhere in the sky throws, however soon after a dialog has gone" {
  tab = open_game()
  tab.click("Routes")
  tab.click("Second Thoughts")
  throw_at(tab, 530, 120)
  expect drops_drawn(tab) == 60
}
