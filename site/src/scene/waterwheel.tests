import test_tabs { wait }
import ../helpers { numbers_in, open_game, throw_at }

with test_tabs

test "each bucket's mouth is drawn where it catches, and as wide, while the wheel turns" {
  tab = open_game()
  throw_at(tab, 640, 160)
  wait(3s)
  turned = numbers_in(tab, ".wheel", "transform")[2]
  expect turned > 36.0
  for number in 0..10 {
    bucket = ".bucket:nth-child({number + 1} of .bucket)"
    angle = (turned + 18.0 + 36.0 * F64(number)).to_radians()
    mouth = numbers_in(tab, bucket, "transform")
    expect mouth[0].is_near(600.0 + 150.0 * angle.sin(), 0.4)
    expect mouth[1].is_near(290.0 - 150.0 * angle.cos(), 0.4)
    expect numbers_in(tab, "{bucket} .hoop", "d") == [-27.0, 0.0, 27.0]
  }
}
