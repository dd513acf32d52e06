import test_tabs { css, open_tab }
import ./helpers { open_game }

with test_tabs

test "the pond opens with empty buckets, the ferry in the middle and the first landing lit" {
  tab = open_tab("/")
  expect tab.count(css(".bucket")) == 10 and tab.count(css(".load")) == 0
  expect tab.attribute(css(".ferry"), "transform") == "translate(600 606)"
  expect tab.texts(css(".jetty.next .title")) == ["Chapel Stairs"]
  expect tab.attribute(css(".jetty.next"), "transform") == "translate(880 0)"
}

test "random use breaks nothing" {
  set_time_limit(120s)
  open_game().run_random_steps(60)
}
