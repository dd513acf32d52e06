// The target, and what the page says that a throw at it will do.
import test_tabs { css, wait }
import ./helpers {
  aim_to_miss, ferry_x, numbers_in, open_game, open_route, point_at, reading, target, text_of,
  throw_at, wind_to,
}

with test_tabs

test "the target follows the pointer, and the arc goes through it" {
  tab = open_game()
  point_at(tab, 650, 150)
  expect target(tab) == (650.0, 150.0)
  dots = numbers_in(tab, ".arc", "d").chunks(3)
  expect dots.any(dot => (dot[0] - 650.0).hypot(dot[1] - 150.0) < 6.0)
}

test "neither the pointer nor the arrow keys take the target beyond the miller's reach" {
  tab = open_game()
  point_at(tab, 1100, 20)
  expect target(tab) == (900.0, 80.0)
  for (key, x) in [("right", 900.0), ("up", 900.0), ("left", 894.0)] {
    tab.press(key)
    expect target(tab) == (x, 80.0)
  }
}

test "the ferry goes where the line on the water said that it would" {
  tab = open_game()
  point_at(tab, 540, 130)
  expect tab.count(css(".forecast .call")) == 0
  course = numbers_in(tab, ".course", "d").chunks(2).list()
  expect course[0] == [600.0, 612.0] and course[100][1] == 748.0
  throw_at(tab, 540, 130)

  // The line has ten points for each second.
  for second in 1..=10 {
    wait(1s)
    expect ferry_x(tab) == course[second * 10][0]
  }
}

test "a call that's coming is marked in its landing's lane" {
  tab = open_game()
  point_at(tab, 640, 160)
  expect tab.texts(css(".forecast .call")) == ["1"]
  expect 840.0 <= numbers_in(tab, ".forecast .call", "transform")[0] <= 920.0

  // It comes after 547 of the line's 1,200 ticks, which run from 612 down to 748.
  expect numbers_in(tab, ".forecast .call", "transform")[1] == 674.0
  expect numbers_in(tab, ".forecast .time:nth-child(2)", "y") == [684.0]
}

test "a forecast made partway along numbers its calls by their places on the route" {
  tab = open_route("Second Thoughts")
  throw_at(tab, 530, 120)
  wait(7s)
  expect tab.texts(css(".jetty.next .title")) == ["Bakery"]
  aim_to_miss(tab)
  tab.pointer_down()
  expect tab.texts(css(".forecast .call")) == ["2"]
}

test "the page says what a throw will do, and that changes as time is wound" {
  tab = open_route("Across the Pond")
  point_at(tab, 510, 120)
  expect text_of(tab, "#promise") == "This throw makes 1 call."
  throw_at(tab, 510, 120)
  expect tab.count(css("#promise span, .course")) == 0

  // The Willow Wharf has been called by now, and isn't counted.
  wind_to(tab, "14.1")
  point_at(tab, 640, 160)
  expect text_of(tab, "#promise") == "This throw makes no calls."
  tab.press("l")
  expect text_of(tab, "#promise") == "This throw finishes the route."

  // The winning throw is ahead now, but another would drop it.
  throw_at(tab, 640, 160)
  wind_to(tab, "14.1")
  aim_to_miss(tab)
  expect text_of(tab, "#promise") == "This throw makes no calls."
}

test "the page tells of a winning call that's too late for the dotted line" {
  tab = open_route("The Forgotten Hat")
  point_at(tab, 650, 160)
  expect tab.texts(css(".forecast .call")) == ["1", "2"]
  expect text_of(tab, "#promise") == "This throw finishes the route."
  throw_at(tab, 650, 160)
  expect reading(tab) == "0.00 s of 10.96 s"
}

test "the miller's aim is told of too, as if it were the last" {
  tab = open_route("Across the Pond")
  tab.click("Show me")
  expect text_of(tab, "#promise") == "This throw makes 1 call."
}
