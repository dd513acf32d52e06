import test_tabs { wait }
import ./helpers { open_crossing, open_game, throw_at, wind_to, wind_to_end }

data Ear {}

Ear is Speaker {
  fn play(self, _noise: Noise) {}
}

with test_tabs, Speaker = Ear {}

test "a voyage sloshes, plinks, rings for its call and ends with a peal" {
  tab = open_game()
  throw_at(tab, 640, 160)
  wait(6s)
  heard = Speaker.play.calls.map(call => call.args.noise)
  expect heard.filter(noise => noise is not :plink(_)) == [:slosh, :bell(0), :peal]
  expect heard[1] is :plink(_)
}

test "a muted page is silent, even after a reload" {
  tab = open_game()
  tab.click("Mute")
  tab.reload()
  throw_at(tab, 640, 160)
  wait(2s)
  expect Speaker.play.calls.is_empty()
  tab.click("Unmute")
  throw_at(tab, 640, 160)
  expect Speaker.play.calls.size == 1
}

test "winding over a throw or a call is silent, and running time makes their sounds again" {
  tab = open_crossing()
  wind_to(tab, "5.9")
  tab.click("Later")
  wind_to(tab, "14.2")
  throw_at(tab, 640, 160)
  wind_to(tab, "0")
  wind_to_end(tab)
  wind_to(tab, "14")
  expect Speaker.play.calls.map(call => call.args.noise) == [:slosh, :slosh]

  tab.click("Stop time")
  wait(5s)
  heard = Speaker.play.calls.map(call => call.args.noise)
  expect heard[2..].filter(noise => noise is not :plink(_)) == [:slosh, :bell(1), :peal]
}
