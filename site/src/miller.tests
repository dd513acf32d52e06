// Show me, in which the miller sails the route.
import test_tabs { css, wait }
import ./helpers {
  drops_drawn, ferry_x, numbers_in, open_game, open_route, target, text_of, throw_at, throw_to_miss,
}

with test_tabs

test "the miller aims, throws and finishes, and it doesn't count as the player's" {
  tab = open_game()
  tab.click("Show me")
  expect target(tab) == (640.0, 160.0)
  expect text_of(tab, "#commentary") == "The miller is making for Chapel Stairs."
  wait(8s)
  expect tab.is_visible("That's the miller's way") and text_of(tab, "#stars") == "0 of 12"
  tab.click("My turn")
  expect ferry_x(tab) == 600.0 and numbers_in(tab, ".earlier-aim", "transform") == [640.0, 160.0]
}

test "the miller's timing holds on a route of three pails, even in a hurry" {
  set_time_limit(120s)
  tab = open_route("Cold Feet")
  tab.click("Hurry")
  tab.click("Show me")
  wait(20s)
  expect tab.count(css(".route .done")) == 7 and tab.count(css(".passenger")) == 7
}

test "the player can't throw or take back while watching" {
  tab = open_game()
  tab.click("Show me")
  throw_to_miss(tab)
  tab.press("space")
  expect drops_drawn(tab) == 0
  wait(2s)
  tab.press("z")
  expect text_of(tab, "#pails") == "2 left" and tab.is_disabled("Take back")
}

test "a miller who is stopped while aiming never throws" {
  tab = open_game()
  tab.click("Show me")
  wait(1s)
  tab.click(each("Show me", "Start over"))
  wait(2s)
  expect text_of(tab, "#pails") == "3 left" and tab.count(css("[aria-pressed=true]")) == 0
}

test "whatever is pressed meanwhile, the miller finishes and nothing is saved" {
  set_time_limit(120s)
  key = each("space", "left", "z", "p")
  tab = open_game()
  tab.click("Show me")
  tab.focus(css("#stage"))

  // These come before the miller's throw, as it's made, and while the wheel turns.
  for _ in 0..6 {
    tab.press(key)
    wait(500ms)
  }

  tab.press("escape")
  wait(8s)
  expect tab.is_visible("That's the miller's way") and text_of(tab, "#pails") == "2 left"
  expect tab.stored(:local, "record") is none
}

test "watching the miller leaves a worse result of the player's as it was" {
  tab = open_game()
  throw_to_miss(tab)
  throw_at(tab, 640, 160)
  wait(6s)
  saved = tab.stored(:local, "record")
  expect saved == `{"fewest_pails":{"Evensong":2}}`
  tab.click("Show me")
  wait(8s)
  expect tab.is_visible("That's the miller's way") and tab.stored(:local, "record") == saved
}
