import test_tabs { BrowserTab, css, wait }
import ./helpers {
  drops_drawn, ferry_x, numbers_in, open_game, open_route, reading, text_of, throw_at, wind_to,
  wind_to_end,
}

with test_tabs

fn first_number(tab: BrowserTab, selector: Str) -> F64 {
  text_of(tab, selector).cut(' ').0.to_float() else panic("{selector} doesn't begin with a number")
}

test "the instruments start at rest, with every drop in the pond" {
  tab = open_game()
  expect text_of(tab, "dd") == "3 left | 0.0 m/s | 0.00 turns | mid-pond"
  expect text_of(tab, ".drops li") == "0 in flight | 0 in buckets | 300 in the pond"
}

test "the drops that are shown always add up to 300, and those in flight are the ones drawn" {
  tab = open_game()
  throw_at(tab, 640, 160)
  expect text_of(tab, ".drops li") == "60 in flight | 0 in buckets | 240 in the pond"
  for _ in 0..8 {
    wait(700ms)
    counts = ["flight", "buckets", "pond"].map(place => first_number(tab, "li.{place}"))
    expect counts.sum() == 300.0 and counts[0] == F64(drops_drawn(tab))
  }

  expect first_number(tab, "li.buckets") > 0.0
}

test "the instruments agree with the picture" {
  tab = open_game()
  throw_at(tab, 540, 130)
  wait(3900ms)
  before = ferry_x(tab)
  wait(100ms)
  expect text_of(tab, "#pails") == "2 left" and tab.count(css("#speed.slow")) == 0
  expect first_number(tab, "#speed").is_near((before - ferry_x(tab)) / 40.0 * 10.0, 0.1)
  expect text_of(tab, "#place") == "{((600.0 - ferry_x(tab)) / 40.0).to_fixed(1)} m west"
  degrees = numbers_in(tab, ".wheel", "transform")[2]
  expect text_of(tab, "#turns") == "{(-degrees / 360.0).to_fixed(2)} turns ↺"
}

test "a call is ticked off, announced, and puts a passenger aboard" {
  tab = open_game()
  expect text_of(tab, ".route [aria-current] .name") == "Chapel Stairs"
  throw_at(tab, 640, 160)
  wait(3s)
  expect tab.count(css(".route .done")) == 0 and tab.count(css(".passenger")) == 0
  wait(3s)
  expect text_of(tab, ".route .done .name") == "Chapel Stairs" and tab.count(css(".passenger")) == 1
  expect text_of(tab, "#commentary") == "Called at Chapel Stairs. That's the whole route."
}

test "the water that's drawn in the buckets is the water that's counted there" {
  tab = open_game()
  throw_at(tab, 650, 150)
  wait(1800ms)

  // A bucket is 40 units deep and holds 40 drops. A load's surface is the fifth number in its path.
  var drawn = 0.0
  for place in 1..=10 {
    load = ".bucket:nth-child({place} of .bucket) .load"
    if tab.count(css(load)) == 1 { drawn += 40.0 - numbers_in(tab, load, "d")[4] }
  }

  // The throw was aimed at the first bucket, which is just right of the top.
  expect numbers_in(tab, ".bucket:nth-child(1 of .bucket) .load", "d")[4] < 15.0
  expect drawn > 30.0 and drawn == first_number(tab, "li.buckets")
}

test "the speed is marked as slow just when it's slow enough to call" {
  tab = open_game()
  throw_at(tab, 540, 130)
  var speeds = List<F64>()
  for _ in 0..60 {
    wait(100ms)
    speed = first_number(tab, "#speed")
    speeds.push(speed)

    // A speed that's shown as 0.6 may be on either side of the limit.
    expect speed == 0.6 or (tab.count(css("#speed.slow")) == 1) == (speed < 0.6)
  }

  expect speeds.has(0.5) and speeds.has(0.7)
}

test "the bar is divided as the drops are" {
  tab = open_game()
  throw_at(tab, 640, 160)
  wait(1500ms)
  for place in ["flight", "buckets", "pond"] {
    expect tab.attribute(css(".bar .{place}"), "style")
      == "flex-grow: {text_of(tab, "li.{place} b")};"
  }
}

test "the rope runs out at 13 m, and jerks the ferry back" {
  tab = open_route("Across the Pond")
  throw_at(tab, 640, 160)
  wind_to(tab, "3")
  throw_at(tab, 640, 160)
  wind_to(tab, "6.1")
  expect text_of(tab, "#place") == "13.0 m east" and text_of(tab, "#turns") == "1.30 turns ↻"
  wind_to(tab, "6.2")
  expect text_of(tab, "#place") == "12.9 m east"
  wind_to_end(tab)
  expect reading(tab) == "18.08 s of 18.08 s" and text_of(tab, "#place") == "10.7 m east"
  expect tab.count(css(".route .done")) == 0
}

test "a stop that's short is reported, and winding back before it takes the report away" {
  tab = open_game()
  advice = "Time stands still while you aim for Chapel Stairs."
  throw_at(tab, 600, 160)
  wind_to(tab, "6.2")
  expect text_of(tab, "#commentary") == "Stopped 0.4 m short of Chapel Stairs. {advice}"
  wind_to(tab, "6")
  expect text_of(tab, "#commentary") == advice
}
