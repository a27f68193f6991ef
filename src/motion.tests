// Returns the speed in each cycle of a move, in which the rollers slip on the cycles listed.
fn move(distance: Int, slips: [u8] = []) -> List<Int> {
  var speeds = List<Int>(), speed: Speed = 0, left = distance
  loop {
    speed = approach(speed, left)
    if speed == 0 { break }
    if not slips.any(cycle => cycle == speeds.size) { left -= speed }
    speeds.push(speed)
  }

  expect left == 0
  speeds
}

expect move(0) == []
expect move(9) == [1, 2, 3, 2, 1]
expect move(10) == [1, 2, 3, 2, 1, 1]
expect move(4, slips: [1]) == [1, 2, 2, 1]

test "a meter is fed at top speed, between the ramps" {
  speeds = move(10_000)
  expect speeds.count(speed => speed == top_speed) == 304
  expect speeds.size == 363
}

test "a move ends exactly on its target, however the rollers slip" (distance: u16, slips: [u8]) {
  expect (move(distance, slips).last() else 1) == 1
}

// An action is planned up to one cycle after its piece began to pass the wheel.
expect top_speed + stopping_distance(slower(top_speed)) <= line.min_distance
