import test_tabs { css, wait }
import ./helpers { ferry_x, numbers_in, open_game, text_of, throw_at }

with test_tabs

test "the logbook's line ends where the ferry is, and marks the throw and the call" {
  tab = open_game()
  expect text_of(tab, "#logged") == "Logbook, 0 s" and tab.count(css(".paper circle")) == 0
  expect tab.count(css(".paper p")) == 1
  throw_at(tab, 640, 160)
  wait(3s)
  expect tab.count(css(".paper p")) == 0

  // The chart is 28 meters wide, which is from 40 to 1,160 in the picture, and 15 seconds deep.
  track = numbers_in(tab, ".track", "d")
  expect track[track.size - 2].is_near((ferry_x(tab) - 40.0) / 11.2, 0.1)
  expect track.last() == 20.0 and text_of(tab, "#logged") == "Logbook, 3 s"
  expect tab.attribute(css("circle.throw"), "cx") == "50%"

  // The Chapel Stairs' lane is from 6 to 8 meters east.
  wait(3s)
  expect 71.4 <= numbers_in(tab, "circle.call", "cx")[0] <= 78.6
}

test "the logbook's lanes are two meters wide, each round its landing" {
  tab = open_game()
  for number, west in [7.1, 21.4, 35.7, 57.1, 71.4, 85.7] {
    lane = ".paper rect:nth-child({number + 1})"
    expect numbers_in(tab, lane, "x") == [west] and numbers_in(tab, lane, "width") == [7.1]
  }
}
