import test_tabs { css, open_tab, role, wait }
import ./helpers { drops_drawn, ferry_x, open_game, point_at, text_of, throw_at }

with test_tabs

test "the pond opens with empty buckets, the ferry in the middle and the first landing lit" {
  tab = open_tab("/")
  expect tab.count(css(".bucket")) == 10 and tab.count(css(".load")) == 0
  expect tab.attribute(css(".ferry"), "transform") == "translate(600 606)"
  expect tab.texts(css(".jetty.next .title")) == ["Chapel Stairs"]
  expect tab.attribute(css(".jetty.next"), "transform") == "translate(880 0)"
}

test "the page fits a small phone, even with the longest route or a dialog" {
  tab = open_game()
  tab.resize(340, 640)
  tab.click("Routes")
  expect not tab.overflows_horizontally(css("dialog"))
  tab.click("Cold Feet")
  expect not tab.overflows_horizontally(css("html"))
}

test "a second finger doesn't throw, and nor does a touch that's interrupted" {
  tab = open_game()
  picture = role(:img, "The millpond")
  tab.finger_down(picture, 640.0, 160.0)
  tab.finger_down(picture, 400.0, 300.0, finger: 2)
  tab.finger_up(finger: 2)
  tab.cancel_touch()
  expect drops_drawn(tab) == 0

  tab.finger_down(picture, 500.0, 200.0)
  tab.finger_move(picture, 640.0, 160.0)
  tab.finger_up()
  wait(6s)
  expect text_of(tab, "#stars") == "1 of 12"
}

test "the wheel waits while the tab is hidden" {
  tab = open_game()
  throw_at(tab, 540, 130)
  wait(3s)
  before = ferry_x(tab)
  tab.hide()
  wait(1m)
  tab.show()
  wait(100ms)
  expect 0.0 < before - ferry_x(tab) < 30.0
}

test "random use breaks nothing" {
  set_time_limit(120s)
  open_game().run_random_steps(60)
}

test "a pail that's in hand when the help opens isn't thrown behind it" {
  tab = open_game()
  point_at(tab, 640, 160)
  tab.pointer_down()
  tab.press_in("How to play", "enter")
  tab.pointer_up()
  expect tab.count(css("dialog")) == 1 and text_of(tab, "#pails") == "3 left"
}

type Sailor = nobody | player | miller_aiming | miller_sailing
type Hand = empty | mouse | finger

test "no voyage goes on behind a dialog, whoever is sailing and whatever is held" {
  set_time_limit(120s)
  (sailor, hand) = (Sailor.all[each(0..4)], Hand.all[each(0..3)])
  for button in ["Routes", "How to play"] {
    tab = open_game()
    match sailor {
      :nobody => {}
      :player => throw_at(tab, 540, 130)
      :miller_aiming | :miller_sailing => tab.click("Show me")
    }

    if sailor == :miller_sailing { wait(2s) }
    point_at(tab, 640, 160)
    if hand == :mouse { tab.pointer_down() }
    if hand == :finger { tab.finger_down(role(:img, "The millpond"), 640.0, 160.0) }
    tab.press_in(button, "enter")
    covered = (text_of(tab, "#pails"), tab.attribute(css(".spray"), "d"))
    if hand == :mouse { tab.pointer_up() }
    if hand == :finger { tab.finger_up() }
    wait(2s)
    expect tab.count(css("dialog")) == 1
    expect (text_of(tab, "#pails"), tab.attribute(css(".spray"), "d")) == covered
    tab.close()
  }
}
