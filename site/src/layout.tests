// The page fits its window, and the picture never moves by itself while a route is played.
import random
import test_tabs { BoundingBox, BrowserTab, css, wait }
import ./helpers {
  aim_to_miss, open_game, open_route, picture_box, point_at, text_of, throw_at, throw_for_cold_feet,
  wind_to, wind_to_end,
}
import ./rules/levels { levels }

with test_tabs

fn scroll_down(tab: BrowserTab, pixels: Int) { tab.scroll_by(css("html"), 0.0, F64(pixels)) }

fn is_within(inner: BoundingBox, outer: BoundingBox) -> Bool {
  outer.x <= inner.x <= outer.x + outer.width - inner.width
    and outer.y <= inner.y <= outer.y + outer.height - inner.height
}

fn playing_parts(tab: BrowserTab) -> List<BoundingBox> {
  tab.bounding_boxes(
    css(
      "#stage > svg, #time, #moment, .winder button, .controls button, .controls label, header button"
    )
  )
}

test "the picture, the slider and the controls fit, and the card neither moves nor hides them" {
  set_time_limit(120s)
  (width, height) = each((390, 800), (844, 390), (1280, 800))
  window = BoundingBox { x: 0.0, y: 0.0, width: F64(width), height: F64(height) }

  // This has the longest list of calls.
  tab = open_route("Cold Feet")
  tab.resize(width, height)
  if each(false, true) { tab.click("Practice") }
  expect playing_parts(tab).size == 14 and playing_parts(tab).all(part => is_within(part, window))

  throw_for_cold_feet(tab, :by_winding)
  parts = playing_parts(tab)
  wind_to_end(tab)
  wait(1s)
  card = tab.bounding_box(css(".ending"))
  expect text_of(tab, ".ending h2") == "Every call made" and is_within(card, window)
  expect playing_parts(tab) == parts and parts.all(part => is_within(part, window))
  for part in tab.bounding_boxes(css(".wheel .rim, .bucket, .winder, #commentary, .controls")) {
    expect not card.overlaps(part)
  }

  expect not tab.overflows_horizontally(css("html, .controls, .controls > *"))
  tab.click("Play again")
}

// Which of app.css's layouts the page has.
fn layout_of(tab: BrowserTab) -> Str {
  (panels, buttons) = (tab.bounding_box(css("aside")), tab.bounding_box(css(".controls")))
  if panels.y > buttons.y { return "upright" }
  if buttons.x > picture_box(tab).x { "sideways" } else { "wide" }
}

test "each layout begins just where app.css says" {
  tab = open_game()
  for (width, height, layout) in [
    (833, 513, "wide"), (832, 513, "upright"), (833, 512, "sideways"), (832, 512, "sideways"),
    (608, 512, "sideways"), (607, 512, "upright"), (608, 513, "upright"),
  ] {
    tab.resize(width, height)
    expect layout_of(tab) == layout
  }
}

test "the heights that app.css adds up are the parts' own, so a wide window has the game centered" {
  // The first window's height limits the picture, and the second's width does.
  (width, height) = each((1600, 900), (1280, 1200))
  tab = open_game()
  tab.resize(width, height)
  (header, buttons) = (tab.bounding_box(css("header")), tab.bounding_box(css(".controls")))
  expect header.y.is_near(F64(height) - buttons.y - buttons.height, 0.5)
}

test "the page fits a small phone, even with the longest route or a dialog" {
  tab = open_game()
  tab.resize(340, 640)
  tab.click("Routes")
  expect not tab.overflows_horizontally(css("dialog"))
  tab.click("Cold Feet")
  expect not tab.overflows_horizontally(css("html"))
}

test "on a phone, the forecast's figures can be read, and even its last lantern is in the picture" {
  (width, height) = each((390, 800), (844, 390))
  tab = open_route("The Forgotten Hat")
  tab.resize(width, height)
  throw_at(tab, 650, 160)

  // A pail that misses leaves the last call at 10.96 s, which is now at the end of the line.
  wind_to(tab, "1")
  aim_to_miss(tab)
  expect tab.texts(css(".forecast text")) == ["now", "5 s", "10 s", "1", "2", "3"]
  for figure in tab.bounding_boxes(css(".forecast text")) { expect figure.height >= 13.0 }
  for lantern in tab.bounding_boxes(css(".forecast .call text")) {
    expect is_within(lantern, picture_box(tab))
  }
}

test "the picture stays put as the line under it changes, and through Show me to its card" {
  set_time_limit(120s)
  (width, height) = each((834, 1194), (850, 1000))
  tab = open_route("The Cider Run")
  tab.resize(width, height)
  place = picture_box(tab)
  throw_at(tab, 700, 200)
  for time in ["3", "4", "9.7", "12"] {
    wind_to(tab, time)
    expect picture_box(tab) == place
    tab.click("Stop time")
    wait(200ms)
    expect picture_box(tab) == place
  }

  wind_to_end(tab)
  expect picture_box(tab) == place
  tab.click("Show me")
  expect picture_box(tab) == place
  wind_to_end(tab)
  expect tab.is_visible("That's the miller's way") and picture_box(tab) == place
}

test "in a short window, the card takes the focus without scrolling the picture away" {
  tab = open_game()
  tab.resize(800, 600)
  place = picture_box(tab)
  throw_at(tab, 640, 160)
  wait(6s)
  expect tab.is_focused("Next route") and picture_box(tab) == place
}

test "the card can be seen without scrolling, and hides neither the slider nor the buttons" {
  set_time_limit(120s)
  tab = open_route("Cold Feet")
  throw_for_cold_feet(tab, :by_winding)
  wind_to_end(tab)
  wait(1s)
  for width in [320, 360, 375, 480, 600, 672, 768, 832] {
    for height in [400, 553, 600, 640, 667, 720, 800, 860, 930] {
      tab.resize(width, height)
      card = tab.bounding_box(css(".ending"))
      expect card.x >= 0.0 and card.y >= 0.0 and card.y + card.height <= F64(height)
      expect not tab.bounding_boxes(css(".winder, .controls")).any(part => card.overlaps(part))
    }
  }
}

test "an arrow key doesn't scroll to the picture" {
  tab = open_game()
  tab.resize(390, 600)
  scroll_down(tab, 100)
  place = picture_box(tab)
  tab.press("right")
  expect place.y < 0.0 and tab.is_focused(css("#stage")) and picture_box(tab) == place
}

test "taking hold of a slider that's half out of the window doesn't scroll to it" {
  tab = open_game()
  tab.resize(390, 600)
  throw_at(tab, 640, 160)
  scroll_down(tab, 310)
  (place, slider) = (picture_box(tab), tab.bounding_box("Time"))
  tab.point_at(css("html"), slider.x + 50.0, 320.0)
  tab.pointer_down()
  expect slider.y < 0.0 and tab.is_focused("Time") and picture_box(tab) == place
}

test "a page that's scrolled to its foot stays there when the card goes" {
  tab = open_game()
  tab.resize(390, 800)
  throw_at(tab, 640, 160)
  wait(6s)
  scroll_down(tab, 2000)
  place = picture_box(tab)
  tab.press("j")
  expect place.y < 0.0 and text_of(tab, ".ending") == "" and picture_box(tab) == place
}

test "the room that's kept for a scrolled page goes when it's scrolled back, or the window changes" {
  tab = open_game()
  tab.resize(390, 800)
  height = tab.bounding_box(css("main")).height
  throw_at(tab, 640, 160)
  wait(6s)
  scroll_down(tab, 2000)
  tab.press("r")
  if each(false, true) {
    scroll_down(tab, -2000)
    expect tab.bounding_box(css("main")).height == height
  } else {
    tab.resize(844, 390)
    expect tab.bounding_box(css("main"))
      == BoundingBox { x: 0.0, y: 0.0, width: 844.0, height: 390.0 }
  }
}

test "the page's background reaches the foot of a tall window" {
  tab = open_game()
  tab.resize(850, 1000)
  expect tab.bounding_box(css("main")).height == 1000.0
}

test "the tenth star doesn't wrap the title, in a window that has only just room for it" {
  tab = open_game()
  results = levels[1..10].map(level => "\"{level.title}\":{level.par()}")
  tab.store(:local, "record", "\{\"fewest_pails\":\{{results.join(",")}}}")
  tab.resize(1153, 611)
  place = picture_box(tab)
  throw_at(tab, 640, 160)
  wind_to_end(tab)
  expect text_of(tab, "#stars") == "10 of 12" and picture_box(tab) == place
}

// These try each layout where it's tightest, and the test draws some more.
const windows = [(320, 568), (390, 800), (700, 250), (844, 390), (850, 1000), (900, 520)]

// Three throws with winding and running time between them, and then a card that comes and goes.
const keys = "space pageup p pageup p up space pageup p up space end j l z r"

test "nothing that's done or said moves the picture, in any window, scrolled or not" {
  set_time_limit(120s)
  number = each(0..windows.size + 4)
  var dice = random.new(u64(number))
  (width, height) = windows.get(number) else (320 + dice.below(1000), 300 + dice.below(900))
  tab = open_route("The Cider Run")
  point_at(tab, 700, 200)
  tab.resize(width, height)
  for is_scrolled in [false, true] {
    for key in keys.words() {
      // A test's own steps may scroll, so they come before the picture is measured.
      tab.focus(if key is "pageup" | "end" { "Time" } else { css("#stage") })
      if is_scrolled { scroll_down(tab, 2000) }
      place = picture_box(tab)
      tab.press(key)
      wait(100ms)
      expect picture_box(tab) == place
      expect tab.count(css(".ending")) == if key is "end" | "l" { 1 } else { 0 }
    }
  }
}
