import math { tau }

expect [0, 1, 2, 3, -1].map(quarters => sine_times(500, quarters * turn / 4))
  == [0, 500, 0, -500, -500]

test "the sine is within a five-hundredth of the true one" (angle: i32) {
  exact = (F64(angle) / F64(turn) * tau).sin() * 1e6
  expect (F64(sine_times(1_000_000, angle)) - exact).abs() < 2000.0
}
