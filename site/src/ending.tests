import test_tabs { css, wait }
import ./helpers {
  ferry_x, numbers_in, open_game, open_route, text_of, throw_at, throw_for_cold_feet, throw_to_miss,
}

with test_tabs

test "finishing a route leads on to the next" {
  tab = open_game()
  throw_at(tab, 640, 160)
  wait(6s)
  expect text_of(tab, ".ending p") == "You threw 1 pail. The miller does no better."
  expect tab.count(css(".medal.gold")) == 1
  throw_at(tab, 640, 160)
  expect text_of(tab, "#pails") == "2 left"

  tab.click("Next route")
  expect text_of(tab, ".route .name") == "Willow Wharf | Bakery" and ferry_x(tab) == 600.0
  expect tab.count(css(".ending")) == 0 and tab.is_disabled("Take back")
}

test "a wasted pail costs the star" {
  tab = open_game()
  throw_to_miss(tab)
  throw_at(tab, 640, 160)
  wait(6s)
  expect text_of(tab, ".ending p") == "You threw 2 pails. The miller can do it with 1."
  expect tab.count(css(".medal.gold")) == 0
}

test "three misses becalm the ferry, and the last can be thrown again" {
  tab = open_game()
  for _ in 0..3 { throw_to_miss(tab) }
  expect tab.count(css(".ending")) == 0
  wait(2s)
  expect text_of(tab, ".ending p") == "The ferry made 0 of 1 call."
  tab.click("Rethrow the last pail")
  throw_at(tab, 640, 160)
  wait(6s)
  expect tab.is_visible("Every call made")
}

test "a becalmed ferry is told how many calls it made" {
  set_time_limit(120s)
  tab = open_route("Across the Pond")
  tab.click("Hurry")
  throw_at(tab, 510, 120)
  for _ in 0..2 { throw_to_miss(tab) }
  wait(15s)
  expect text_of(tab, ".ending p") == "The ferry made 1 of 2 calls."
}

test "the player can sail the last route, whose long voyage fits the chart, and there's no next" {
  set_time_limit(120s)
  tab = open_route("Cold Feet")
  throw_for_cold_feet(tab, :by_waiting)
  wait(10s)
  expect tab.texts(css(".ending p")) == [
    "You threw 3 pails. The miller does no better.",
    "That was the last route, and the ferry can rest.",
  ]
  expect text_of(tab, ".ending button") == "Play again" and text_of(tab, "#stars") == "1 of 12"
  expect numbers_in(tab, ".track", "d").last() == 100.0
  expect numbers_in(tab, "circle.call:last-of-type", "cy") == [100.0]
}
