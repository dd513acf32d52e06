import test_tabs { wait }
import ./helpers { open_game, open_route, text_of, throw_at, throw_to_miss }

with test_tabs

test "the best result is kept, and a reload opens the first route that isn't finished" {
  set_time_limit(120s)
  tab = open_game()
  for (misses, result, stars) in [
    (1, "Done in 2 pails", 0), (0, "Star for 1 pail", 1), (2, "Star for 1 pail", 1),
  ] {
    for _ in 0..misses { throw_to_miss(tab) }
    throw_at(tab, 640, 160)
    wait(6s)
    tab.reload()
    expect text_of(tab, ".brief h2") == "Second Thoughts"
      and text_of(tab, "#stars") == "{stars} of 12"
    tab.click("Routes")
    expect text_of(tab, "#result-0") == result
    tab.click("Evensong")
  }
}

test "a record that can't be read is treated as a new one" {
  tab = open_game()
  tab.store(:local, "record", "[not json")
  tab.reload()
  expect text_of(tab, ".brief h2") == "Evensong" and text_of(tab, "#stars") == "0 of 12"
}

test "two tabs that are sailing at once keep each other's results" {
  set_time_limit(120s)
  (first, second) = (open_game(), open_route("Second Thoughts"))
  throw_at(first, 640, 160)
  throw_at(second, 530, 120)
  wait(12s)
  expect text_of(first, "#stars") == "2 of 12" and text_of(second, "#stars") == "2 of 12"
}
