import test_tabs { BoundingBox, BrowserTab, css, open_tab, wait }
import ./helpers {
  Pointer, Situation, aim_to_miss, drops_drawn, ferry_x, hold_at, open_at, open_game, open_route,
  picture, picture_box, point_at, text_of, throw_at, throw_for_cold_feet, wind_to, wind_to_end,
}

with test_tabs

test "the pond opens with empty buckets, the ferry in the middle and the first landing lit" {
  tab = open_tab("/")
  expect tab.count(css(".bucket")) == 10 and tab.count(css(".load")) == 0
  expect tab.attribute(css(".ferry"), "transform") == "translate(600 606)"
  expect tab.texts(css(".jetty.next .title")) == ["Chapel Stairs"]
  expect tab.attribute(css(".jetty.next"), "transform") == "translate(880 0)"
}

test "the page fits a small phone, even with the longest route or a dialog" {
  tab = open_game()
  tab.resize(340, 640)
  tab.click("Routes")
  expect not tab.overflows_horizontally(css("dialog"))
  tab.click("Cold Feet")
  expect not tab.overflows_horizontally(css("html"))
}

test "a second finger doesn't throw, and nor does a touch that's interrupted" {
  tab = open_game()
  tab.finger_down(picture, 640.0, 160.0)
  tab.finger_down(picture, 400.0, 300.0, finger: 2)
  tab.finger_up(finger: 2)
  tab.cancel_touch()
  expect drops_drawn(tab) == 0

  tab.finger_down(picture, 500.0, 200.0)
  tab.finger_move(picture, 640.0, 160.0)
  tab.finger_up()
  wait(6s)
  expect text_of(tab, "#stars") == "1 of 12"
}

test "the wheel waits while the tab is hidden" {
  tab = open_game()
  throw_at(tab, 540, 130)
  wait(3s)
  before = ferry_x(tab)
  tab.hide()
  wait(1m)
  tab.show()
  wait(100ms)
  expect 0.0 < before - ferry_x(tab) < 30.0
}

test "random use breaks nothing" {
  set_time_limit(120s)
  open_game().run_random_steps(60)
}

test "a pail that's in hand when the help opens isn't thrown behind it" {
  tab = open_game()
  hold_at(tab, 640, 160)
  tab.press_in("How to play", "enter")
  tab.pointer_up()
  expect tab.count(css("dialog")) == 1 and text_of(tab, "#pails") == "3 left"
}

test "no voyage goes on behind a dialog, whoever is sailing and whatever is held" {
  set_time_limit(120s)
  situation = each(
    Situation.fresh, Situation.about_to_finish, Situation.miller_aiming, Situation.miller_sailing,
  )
  holder: Pointer? = each(none, some(Pointer.mouse), some(Pointer.finger))
  for button in ["Routes", "How to play"] {
    tab = open_at(situation)
    point_at(tab, 640, 160)
    if holder is some(pointer) { pointer.press(tab, picture, 640.0, 160.0) }
    tab.press_in(button, "enter")
    covered = (text_of(tab, "#pails"), tab.attribute(css(".spray"), "d"))
    if holder is some(pointer) { pointer.let_go(tab) }
    wait(2s)
    expect tab.count(css("dialog")) == 1
    expect (text_of(tab, "#pails"), tab.attribute(css(".spray"), "d")) == covered
    tab.close()
  }
}

fn is_within(inner: BoundingBox, outer: BoundingBox) -> Bool {
  outer.x <= inner.x <= outer.x + outer.width - inner.width
    and outer.y <= inner.y <= outer.y + outer.height - inner.height
}

fn playing_parts(tab: BrowserTab) -> List<BoundingBox> {
  tab.bounding_boxes(
    css(
      "#stage > svg, #time, #moment, .winder button, .controls button, .controls label, header button"
    )
  )
}

test "the picture, the slider and the controls fit, and the card neither moves nor hides them" {
  set_time_limit(120s)
  (width, height) = each((390, 800), (844, 390), (1280, 800))
  window = BoundingBox { x: 0.0, y: 0.0, width: F64(width), height: F64(height) }

  // This has the longest list of calls.
  tab = open_route("Cold Feet")
  tab.resize(width, height)
  if each(false, true) { tab.click("Practice") }
  expect playing_parts(tab).size == 14 and playing_parts(tab).all(part => is_within(part, window))

  throw_for_cold_feet(tab, :by_winding)
  parts = playing_parts(tab)
  wind_to_end(tab)
  wait(1s)
  card = tab.bounding_box(css(".ending"))
  expect text_of(tab, ".ending h2") == "Every call made" and is_within(card, window)
  expect playing_parts(tab) == parts and parts.all(part => is_within(part, window))
  for part in tab.bounding_boxes(css(".wheel .rim, .bucket, .winder, #commentary, .controls")) {
    expect not card.overlaps(part)
  }

  expect not tab.overflows_horizontally(css("html, .controls, .controls > *"))
  tab.click("Play again")
}

test "on a phone, the forecast's figures can be read, and even its last lantern is in the picture" {
  (width, height) = each((390, 800), (844, 390))
  tab = open_route("The Forgotten Hat")
  tab.resize(width, height)
  throw_at(tab, 650, 160)

  // A pail that misses leaves the last call at 10.96 s, which is now at the end of the line.
  wind_to(tab, "1")
  aim_to_miss(tab)
  expect tab.texts(css(".forecast text")) == ["now", "5 s", "10 s", "1", "2", "3"]
  for figure in tab.bounding_boxes(css(".forecast text")) { expect figure.height >= 13.0 }
  for lantern in tab.bounding_boxes(css(".forecast .call text")) {
    expect is_within(lantern, picture_box(tab))
  }
}
