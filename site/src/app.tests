import test_tabs { css, open_tab, wait }
import ./helpers { open_game, text_of }

with test_tabs

test "the pond opens with empty buckets, the ferry in the middle and the first landing lit" {
  tab = open_tab("/")
  expect tab.count(css(".bucket")) == 10 and tab.count(css(".load")) == 0
  expect tab.attribute(css(".ferry"), "transform") == "translate(600 606)"
  expect tab.texts(css(".jetty.next .title")) == ["Chapel Stairs"]
  expect tab.attribute(css(".jetty.next"), "transform") == "translate(880 0)"
}

test "the first route can be finished as README.md shows" {
  tab = open_game()
  expect text_of(tab, ".brief h2") == "Evensong"
  for _ in 0..17 { tab.press("right") }
  expect text_of(tab, "#promise") == "This throw finishes the route."
  tab.press("space")
  wait(5s)
  expect text_of(tab, ".ending h2") == "Every call made" and text_of(tab, "#stars") == "1 of 12"
}

test "random use breaks nothing" {
  set_time_limit(120s)
  open_game().run_random_steps(60)
}
