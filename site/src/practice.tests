// The Practice switch, which gives a voyage six pails.
import test_tabs { BrowserTab, css, role, wait }
import ./helpers {
  instruments, is_stopped, marks, open_game, open_route, point_at, reading, target, text_of,
  throw_at, throw_to_miss, wind_to, wind_to_end,
}

with test_tabs

fn open_practice(title: Str) -> BrowserTab {
  tab = open_route(title)
  tab.click(role(:switch, "Practice"))
  tab
}

// Whether the switch is on, and the pails that are left.
fn setting(tab: BrowserTab) -> (Bool, Text) { (tab.is_checked("Practice"), text_of(tab, "#pails")) }

test "practice starts the route again, earns nothing, and lasts until a reload" {
  tab = open_game()
  throw_at(tab, 640, 160)
  wind_to(tab, "2")
  tab.click("Practice")
  expect reading(tab) == "0.00 s of 0.00 s" and marks(tab) == []
  expect instruments(tab) == "mid-pond, 0 / 0 / 300, 6 left"

  throw_at(tab, 640, 160)
  wind_to_end(tab)
  expect reading(tab) == "4.56 s of 4.56 s" and tab.count(css(".medal.gold")) == 0
  expect text_of(tab, ".ending :is(h2, p, button)")
    == "Every call made | You threw 1 pail in practice, which earns nothing. | Next route | Play again"
  expect text_of(tab, "#stars") == "0 of 12"
  tab.click("Routes")
  expect text_of(tab, "#result-0") == "1 call, 1 pail"
  tab.click("Close")

  tab.click("Next route")
  expect text_of(tab, ".brief h2") == "Second Thoughts" and setting(tab) == (true, "6 left")
  tab.reload()
  expect text_of(tab, ".brief h2") == "Evensong" and setting(tab) == (false, "3 left")
}

test "turning practice off just before the last call starts again, with a voyage that counts" {
  tab = open_practice("Evensong")
  throw_at(tab, 640, 160)
  wind_to(tab, "4.5")
  tab.click("Practice")
  wait(1s)
  expect marks(tab) == []
    and setting(tab) == (false, "3 left")
    and text_of(tab, "#stars") == "0 of 12"

  throw_at(tab, 640, 160)
  wind_to_end(tab)
  tab.click("Routes")
  expect text_of(tab, "#result-0") == "Star for 1 pail"
}

test "a fourth pail finishes The Wedding in practice, where three would leave it becalmed" {
  set_time_limit(120s)
  is_practice = each(false, true)
  tab = if is_practice { open_practice("The Wedding") } else { open_route("The Wedding") }
  for (x, y, end) in [(650, 120, "14.48"), (670, 160, "30.17"), (530, 120, "40.08")] {
    throw_at(tab, x, y)
    wind_to_end(tab)
    expect reading(tab) == "{end} s of {end} s"
  }

  if not is_practice {
    expect text_of(tab, ".ending h2") == "Becalmed"
    return
  }

  expect instruments(tab) == "4.4 m west, 0 / 0 / 300, 3 left"
  expect tab.count(css(".route .done")) == 2 and tab.count(css(".ending")) == 0
  point_at(tab, 530, 120)
  expect text_of(tab, "#promise") == "This throw finishes the route."
  throw_at(tab, 530, 120)
  wind_to_end(tab)
  expect reading(tab) == "43.60 s of 43.60 s"
  expect text_of(tab, ".ending p") == "You threw 4 pails in practice, which earns nothing."
}

test "six throws becalm the ferry, and can be wound over and taken back" {
  set_time_limit(120s)
  tab = open_practice("Across the Pond")
  throw_at(tab, 510, 120)
  for (time, x, y) in [
    ("10", 640, 160), ("12", 900, 80), ("15", 520, 140), ("18", 900, 80), ("20", 540, 160),
  ] {
    wind_to(tab, time)
    throw_at(tab, x, y)
  }

  throw_at(tab, 640, 160)
  expect instruments(tab).ends_with(", 94 / 29 / 177, 0 left")
    and reading(tab) == "20.00 s of 31.09 s"
  expect tab.count(css(".marks .throw")) == 6
  wind_to_end(tab)
  expect text_of(tab, "#place") == "1.8 m east" and text_of(tab, ".ending h2") == "Becalmed"

  wind_to(tab, "17")
  expect instruments(tab) == "0.8 m west, 7 / 56 / 237, 2 left"
  expect tab.count(css(".ending")) == 0 and tab.count(css(".ahead")) == 2
  tab.click("Take back")
  expect reading(tab) == "15.00 s of 26.66 s" and tab.count(css(".ahead")) == 0
  expect target(tab) == (520.0, 140.0)
  expect instruments(tab).ends_with(", 6 / 25 / 269, 3 left")
}

test "the miller has three pails, and My turn returns to practice" {
  tab = open_practice("Across the Pond")
  tab.click("Show me")
  expect reading(tab) == "0.00 s of 21.05 s"
  wind_to(tab, "10")
  expect setting(tab) == (true, "2 left")
  wind_to_end(tab)
  tab.click("My turn")
  expect setting(tab) == (true, "6 left")
}

test "pressing the switch during Show me gives the route back to the player" {
  tab = open_game()
  for after in [(true, "6 left"), (false, "3 left")] {
    tab.click("Show me")
    tab.click("Practice")
    wait(2s)
    expect setting(tab) == after and marks(tab) == []
  }
}

test "the switch stays on through Start over and choosing a route" {
  tab = open_practice("Evensong")
  throw_at(tab, 640, 160)
  tab.click("Start over")
  expect setting(tab) == (true, "6 left")
  tab.click("Routes")
  tab.click("Cold Feet")
  expect setting(tab) == (true, "6 left")
}

test "waiting for the last call in practice leaves a worse result as it was" {
  tab = open_game()
  throw_to_miss(tab)
  throw_at(tab, 640, 160)
  wind_to_end(tab)
  tab.click("Practice")
  throw_at(tab, 640, 160)
  wait(6s)
  expect tab.is_visible("Every call made")
  expect tab.stored(:local, "record") == `{"fewest_pails":{"Evensong":2}}`
}

test "Space presses the switch, and the game's keys work while it has the focus" {
  tab = open_game()
  tab.press_in("Practice", "space")
  expect setting(tab) == (true, "6 left")
  for key in ["left", "space"] { tab.press(key) }
  tab.press_in("Practice", "l")
  expect setting(tab) == (true, "5 left") and reading(tab).starts_with("0.10 s")
}

test "a sixth pail waits until the pond can fill it, and the page says why" {
  set_time_limit(120s)
  tab = open_practice("Across the Pond")
  for _ in 0..6 { throw_to_miss(tab) }
  for key in ["left", "space"] { tab.press_in(css("#stage"), key) }
  expect instruments(tab) == "mid-pond, 300 / 0 / 0, 1 left" and not is_stopped(tab)
  expect text_of(tab, "#commentary")
    == "The pond is too low to fill a pail. Wait for water to fall back."

  // Nothing is promised of a throw that can't be made.
  wind_to(tab, "1")
  expect text_of(tab, "#commentary") == "Time stands still, and the pond is too low to fill a pail."
  expect tab.count(css(".target, .forecast, #promise span, #stage.ready")) == 0

  wind_to(tab, "1.4")
  expect text_of(tab, "#promise") == "This throw makes no calls."
  expect text_of(tab, "#commentary") == "Time stands still while you aim for Willow Wharf."
  throw_to_miss(tab)
  expect text_of(tab, "#pails") == "0 left"
}

test "the help explains practice" {
  tab = open_game()
  tab.click("How to play")
  for words in ["six pails", "earns nothing", "starts the route again", "the pond can fill it"] {
    expect tab.has_text(css("dialog"), words)
  }
}

test "choosing a route during Show me goes back to practice, and leaves Hurry on" {
  tab = open_practice("Across the Pond")
  for button in ["Hurry", "Show me", "Routes", "Second Thoughts"] { tab.click(button) }
  wait(2s)
  expect text_of(tab, "button[aria-pressed=true]") == "Hurry" and setting(tab) == (true, "6 left")
  expect reading(tab) == "0.00 s of 0.00 s"
  throw_at(tab, 530, 120)
  wind_to_end(tab)
  expect reading(tab) == "8.35 s of 8.35 s" and text_of(tab, "#stars") == "0 of 12"
  expect text_of(tab, ".ending p") == "You threw 1 pail in practice, which earns nothing."
}
