import test_tabs { becomes_true, css, wait }
import ../helpers { ferry_x, numbers_in, open_game, open_route, picture_box, text_of, throw_at }

with test_tabs

test "each lane is drawn over just the water where a call counts" {
  tab = open_game()
  for number, landing in Landing.all {
    jetty = ".jetty:nth-child({number + 1} of .jetty)"
    west = numbers_in(tab, jetty, "transform")[0] + numbers_in(tab, "{jetty} .lane", "x")[0]
    east = west + numbers_in(tab, "{jetty} .lane", "width")[0]
    expect text_of(tab, "{jetty} .title") == landing.title

    // The middle of the pond is at 600, and a meter is 40 wide.
    expect (west, east) == (F64(560 + 40 * landing.meters), F64(640 + 40 * landing.meters))
  }
}

test "the lit lane moves on with each call, and goes out after the last" {
  tab = open_route("Second Thoughts")
  throw_at(tab, 530, 120)
  for title in ["Willow Wharf", "Bakery"] {
    expect text_of(tab, ".jetty.next .title") == title
    lane = tab.bounding_box(css(".next .lane"))
    expect becomes_true(10s, () => text_of(tab, ".jetty.next .title") != title)

    // This is where they are on the screen, so it takes in the styles too.
    hull = tab.bounding_box(css(".ferry .shadow"))
    expect lane.x <= hull.x + hull.width / 2.0 <= lane.x + lane.width
    expect (lane.width / picture_box(tab).width).is_near(80.0 / 1200.0, 0.001)
  }

  expect tab.count(css(".jetty.next")) == 0
}

test "the pattern on the rope's lower strand goes along with the ferry" {
  tab = open_game()
  throw_at(tab, each(540, 640), 150)
  wait(3s)

  // That strand is drawn from west to east, and a negative offset moves a pattern forward.
  rope = tab.attribute(css(".rope"), "d") else ""
  moved = ferry_x(tab) - 600.0
  expect rope.contains("H 30 a 9 9 0 0 0 0 18 H 1170") and moved.abs() > 40.0
  expect numbers_in(tab, ".rope", "stroke-dashoffset")[0].is_near(-moved, 0.11)
}
