import ./rules/pail { Aim }

expect place_of(0) == "mid-pond"
expect place_of(-29 * meter / 4 - 1) == "7.3 m west" and place_of(3 * meter) == "3.0 m east"
expect turns_of(0) == "0.00 turns"
expect turns_of(turn / 4) == "0.25 turns ↻" and turns_of(-turn) == "1.00 turns ↺"
expect speed_of(-20_000) == "0.6 m/s"

expect [0, 1, 3, 718, 719, 1200, 2661].map(time_of)
  == ["0.00 s", "0.01 s", "0.03 s", "5.98 s", "5.99 s", "10.00 s", "22.18 s"]

expect report(:too_fast(:inn)) == "Too fast past Otter Inn."
expect report(:fell_short(:inn, 1)) == "Stopped 0.1 m short of Otter Inn."
expect report(:overshot(:inn, 3 * meter / 2)) == "Stopped 1.5 m beyond Otter Inn."
expect promise(:calls(2)) == "This throw makes 2 calls."
expect verdict(2, 3) == "You threw 2 pails. Even the miller needs 3!"

expect [0, 1, 2].map(stop => is_clockwise_to([:inn, :orchard, :chapel], stop))
  == [true, false, true]

expect not is_clockwise_to([:bakery], 0)

test "the advice offers a throw only while there's a pail to throw" {
  var voyage = Voyage([:inn], :slow)
  for _ in 0..2 { _ = voyage.throw(Aim { x: 300, y: 480 }) }
  expect advice(voyage, false, false) == "Next is Otter Inn. Press and hold to stop time and aim."
  expect advice(voyage, true, false) == "Time stands still while you aim for Otter Inn."

  while not voyage.is_still() { voyage.advance() }
  expect advice(voyage, false, false) == "The wheel is at rest. Throw again for Otter Inn."

  _ = voyage.throw(Aim { x: 300, y: 480 })
  expect advice(voyage, false, false) == "Next is Otter Inn. It's up to the wheel now."

  while not voyage.is_still() { voyage.advance() }
  expect advice(voyage, false, false) == "The pails are gone, and the wheel has stopped."
}

test "the advice says that time stands still just when it does, whoever is sailing" {
  (pails, time_stands_still, is_watching) = (each(0..=3), each(false, true), each(false, true))
  var voyage = Voyage([:inn], :slow)
  for _ in 0..pails { _ = voyage.throw(Aim { x: 300, y: 480 }) }

  // Before the player's first throw, there's nothing to stop.
  is_stopped = time_stands_still and (pails > 0 or is_watching)
  expect advice(voyage, time_stands_still, is_watching).starts_with("Time stands still")
    == is_stopped
}

test "a low pond isn't mentioned once there's no pail to fill" {
  var voyage = Voyage([:inn], :slow, pail_count: 6)
  while voyage.pails_left > 0 {
    if not voyage.throw(Aim { x: 300, y: 480 }) { voyage.advance() }
  }

  expect voyage.water.pond < 60
  expect advice(voyage, false, false) == "Next is Otter Inn. It's up to the wheel now."
}
