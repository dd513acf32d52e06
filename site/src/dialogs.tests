import test_tabs { css, wait }
import ./helpers { Pointer, Situation, hold_at, open_at, open_game, picture, point_at, text_of }

with test_tabs

test "a pail that's in hand when the help opens isn't thrown behind it" {
  tab = open_game()
  hold_at(tab, 640, 160)
  tab.press_in("How to play", "enter")
  tab.pointer_up()
  expect tab.count(css("dialog")) == 1 and text_of(tab, "#pails") == "3 left"
}

test "no voyage goes on behind a dialog, whoever is sailing and whatever is held" {
  set_time_limit(120s)
  situation = each(
    Situation.fresh, Situation.about_to_finish, Situation.miller_aiming, Situation.miller_sailing,
  )
  holder: Pointer? = each(none, some(Pointer.mouse), some(Pointer.finger))
  for button in ["Routes", "How to play"] {
    tab = open_at(situation)
    point_at(tab, 640, 160)
    if holder is some(pointer) { pointer.press(tab, picture, 640.0, 160.0) }
    tab.press_in(button, "enter")
    covered = (text_of(tab, "#pails"), tab.attribute(css(".spray"), "d"))
    if holder is some(pointer) { pointer.let_go(tab) }
    wait(2s)
    expect tab.count(css("dialog")) == 1
    expect (text_of(tab, "#pails"), tab.attribute(css(".spray"), "d")) == covered
    tab.close()
  }
}

test "the miller waits while a dialog covers the wheel" {
  tab = open_game()
  tab.click("Show me")
  tab.click("How to play")
  wait(3s)
  expect text_of(tab, "#pails") == "3 left"
  tab.click("Close")
  tab.click("Stop time")
  wait(2s)
  expect text_of(tab, "#pails") == "2 left"
}

test "a miller who is left waiting after a dialog isn't said to be sailing" {
  tab = open_game()
  tab.click("Show me")
  tab.click("How to play")
  tab.click("Close")
  expect text_of(tab, "#commentary") == "Time stands still, and the miller is waiting."
}
