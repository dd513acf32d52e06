import test_tabs { css, wait }
import ./helpers { ferry_x, open_game, text_of, throw_at }

with test_tabs

test "choosing a route drops the voyage that's under way, and starts that one" {
  tab = open_game()
  throw_at(tab, 540, 130)
  wait(3s)
  tab.click("Routes")
  covered_at = ferry_x(tab)
  wait(1s)
  expect ferry_x(tab) == covered_at and text_of(tab, "#result-7") == "3 calls, 3 pails"
  expect tab.attribute(css("[aria-label='The Wedding'] .legs"), "d")
    == "M 0 0 L 42 14 L 66 28 L -18 42"

  tab.click("The Wedding")
  expect tab.count(css("dialog")) == 0 and ferry_x(tab) == 600.0
  expect text_of(tab, ".eyebrow") == "Route 8 · Gushing leaks"
    and text_of(tab, "#pails") == "3 left"
  expect text_of(tab, "#par") == "3 pails"
  expect text_of(tab, ".route .name") == "Chapel Stairs | Otter Inn | Bakery"
  expect tab.count(css(".route li:last-child [aria-label=counterclockwise]")) == 1
  expect tab.count(css(".route [aria-label=clockwise]")) == 2
}

test "a result that beats the miller's is shown with a star" {
  tab = open_game()
  tab.store(:local, "record", `{"fewest_pails":{"The Wedding":2}}`)
  tab.reload()
  tab.click("Routes")
  expect text_of(tab, "#result-7") == "Star for 2 pails" and text_of(tab, "#stars") == "1 of 12"
}
