expect [0, 708, 718, 720].map(tenth_before) == [-12, 696, 708, 708]
expect [0, 708, 719, 720].map(tenth_after) == [12, 720, 720, 732]

expect [0, 5, 6, 1949, 1950, 1955].map(tick => nearest_stop(tick, 1955))
  == [0, 0, 12, 1944, 1955, 1955]
