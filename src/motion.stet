// Chooses the rollers' speed, one cycle at a time.
import ./line { Speed, top_speed }

// How far the rollers turn if they run at this speed for one cycle, and then brake as hard as the
// motor allows.
pub fn stopping_distance(speed: Speed) -> Int { speed * (speed + 1) / 2 }

pub fn slower(speed: Speed) -> Speed { max(speed - 1, 0) }

pub fn faster(speed: Speed) -> Speed { min(speed + 1, top_speed) }

// Returns the highest speed from which the wire can still stop within `distance`. That's measured
// by the wheel, so whatever the rollers lose by slipping is made up in later cycles.
pub fn approach(speed: Speed, distance: Int) -> Speed {
  require stopping_distance(slower(speed)) <= distance

  claim speed - 1 <= result <= speed + 1

  // The wire doesn't overshoot, and can still stop in time on the next cycle.
  claim result <= distance
  claim stopping_distance(slower(result)) <= distance - result

  // Nor does it stop short.
  claim (result == 0) == (distance == 0)

  if stopping_distance(faster(speed)) <= distance { return faster(speed) }
  if stopping_distance(speed) <= distance { speed } else { slower(speed) }
}
