expect Vector { x: 300, y: -400 }.length() == 500
expect Vector { x: 30, y: -40 }.direction() == Vector { x: 600, y: -800 }
expect Vector {}.direction() == Vector {}
expect Vector { x: 30, y: 40 }.along(Vector { y: -whole }) == -40
expect blend(200, 100, 250) == 175
expect approach(10, 50, 15) == 25 and approach(10, 0, 15) == 0

test "a vector that's cut down to a limit comes close to it" (x: i16, y: i16, limit: u8) {
  long = Vector { x: Int(x) * 10, y: Int(y) * 10 }
  expect min(long.length(), limit) - 3 <= long.limited_to(limit).length() <= limit
}
