expect place_of(0) == "mid-pond"
expect place_of(-29 * meter / 4 - 1) == "7.3 m west" and place_of(3 * meter) == "3.0 m east"
expect turns_of(0) == "0.00 turns"
expect turns_of(turn / 4) == "0.25 turns ↻" and turns_of(-turn) == "1.00 turns ↺"
expect speed_of(-20_000) == "0.6 m/s"
expect report(:fell_short(:inn, 1)) == "Stopped 0.1 m short of Otter Inn."
expect report(:overshot(:inn, 3 * meter / 2)) == "Stopped 1.5 m beyond Otter Inn."

expect [0, 1, 2].map(stop => is_clockwise_to([:inn, :orchard, :chapel], stop))
  == [true, false, true]

expect not is_clockwise_to([:bakery], 0)
