import test_tabs { BrowserTab, css, wait }
import ./helpers {
  drops_drawn, ferry_x, hold_at, numbers_in, open_game, open_route, point_at, target, text_of,
  throw_at, throw_to_miss,
}

with test_tabs

fn snapshot(tab: BrowserTab) -> (List<List<F64>>, Text) {
  parts = [(".spray", "d"), (".track", "d"), (".wheel", "transform"), (".ferry", "transform")]
  (parts.map(((part, name)) => numbers_in(tab, part, name)), text_of(tab, "dd, .drops li"))
}

test "before the first throw there's nothing to stop, take back or start over" {
  tab = open_game()
  expect ["Stop time", "Take back", "Start over"].all(label => tab.is_disabled(label))
}

test "Take back returns to the moment of each throw in turn, and marks where it was aimed" {
  tab = open_game()
  throw_at(tab, 540, 130)
  wait(3s)
  before = (ferry_x(tab), text_of(tab, ".drops li"))
  throw_at(tab, 700, 200)
  wait(2s)
  tab.click("Take back")
  wait(1s)
  expect (ferry_x(tab), text_of(tab, ".drops li")) == before and text_of(tab, "#pails") == "2 left"
  expect numbers_in(tab, ".earlier-aim", "transform") == [700.0, 200.0]

  tab.click("Take back")
  expect ferry_x(tab) == 600.0 and drops_drawn(tab) == 0 and tab.is_disabled("Take back")
  expect target(tab) == (540.0, 130.0)
  throw_at(tab, 640, 160)
  expect tab.count(css(".earlier-aim")) == 0
}

test "Take back restores every drop, the chart and the calls, and the same throw plays out again" {
  set_time_limit(120s)
  tab = open_route("Second Thoughts")
  throw_at(tab, 530, 120)
  wait(3s)
  moment = snapshot(tab)
  for _ in 0..2 {
    throw_to_miss(tab)
    wait(4s)
    expect text_of(tab, ".route .done .name") == "Willow Wharf"
    tab.click("Take back")
    wait(1s)
    expect snapshot(tab) == moment and tab.count(css(".route .done")) == 0
  }
}

test "a change of mind after Take back leaves the wheel waiting at that moment" {
  tab = open_game()
  throw_at(tab, 540, 130)
  wait(3s)
  throw_at(tab, 700, 200)
  tab.click("Take back")
  moment = ferry_x(tab)
  hold_at(tab, 650, 200)
  point_at(tab, 650, 650)
  tab.pointer_up()
  wait(1s)
  expect ferry_x(tab) == moment and text_of(tab, "[aria-pressed=true]") == "Stop time"
}
