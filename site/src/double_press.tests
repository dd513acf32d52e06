import test_tabs { BrowserTab, css, wait }
import ./helpers { Pointer, Situation, bring_about, drops_drawn, open_game, text_of, throw_at }

with test_tabs

// In a smaller window, the help's Close button is beside the picture, and not over it.
fn open_large(situation: Situation) -> BrowserTab {
  tab = open_game()
  tab.resize(1600, 1000)
  bring_about(tab, situation)
  tab
}

test "pressing twice on a button over the picture throws nothing, and a press after that does" {
  set_time_limit(120s)
  pointer = each(Pointer.mouse, Pointer.finger)
  (situation, button) = each(
    (Situation.finished, "Next route"),
    (Situation.finished, "Play again"),
    (Situation.becalmed, "Rethrow the last pail"),
    (Situation.becalmed, "Try again"),
    (Situation.demonstrated, "My turn"),
    (Situation.in_timetable, "Second Thoughts"),
    (Situation.in_help, "Close"),
  )

  tab = open_large(situation)
  box = tab.bounding_box(button)
  (x, y) = (box.x + box.width / 2.0, box.y + box.height / 2.0)
  pointer.click(tab, button, box.width / 2.0, box.height / 2.0)
  wait(200ms)

  // The hand shakes a little between presses.
  pointer.click(tab, css("html"), x + 3.0, y)
  expect tab.count(css("dialog, .ending")) == 0 and drops_drawn(tab) == 0
  wait(500ms)
  pointer.click(tab, css("html"), x, y)
  expect drops_drawn(tab) == 60
}

test "a double click outside a dialog closes it, and throws nothing" {
  tab = open_large(each(Situation.in_timetable, Situation.in_help))
  tab.point_at(css("dialog"), -60.0, 100.0)
  for _ in 0..2 {
    tab.pointer_down()
    tab.pointer_up()
  }

  expect tab.count(css("dialog")) == 0 and drops_drawn(tab) == 0
}

test "a double click on Next route doesn't waste a pail of that route" {
  tab = open_game()
  throw_at(tab, 640, 160)
  wait(6s)
  tab.double_click("Next route")
  expect text_of(tab, ".brief h2") == "Second Thoughts" and text_of(tab, "#pails") == "3 left"
}

test "a press elsewhere in the sky throws, however soon after a dialog has gone" {
  tab = open_game()
  tab.click("Routes")
  tab.click("Second Thoughts")
  throw_at(tab, 530, 120)
  expect drops_drawn(tab) == 60
}
