// How fast sound runs through the ice.

pub const thinnest = 10
pub const thickest = 40

// In centimeters.
pub type Thickness = Int where thinnest <= it <= thickest

// In meters a second, which is also millimeters a millisecond.
pub type Speed = Int where 1 <= it <= 360

pub const fastest_boom = 110

pub type Runner = ping | boom

// A bending wave's speed goes with the square root of its pitch times the ice's thickness.
pub fn speed(runner: Runner, thickness: Thickness) -> Speed {
  // The ranges don't meet, so no change of ice in mid-race lets a boom cover a stretch as quickly
  // as its ping did.
  claim if runner == :ping { result >= 180 } else { 55 <= result <= fastest_boom }

  pitch = match runner {
    :ping => 3240
    :boom => 303
  }

  (pitch * thickness).isqrt()
}

// The least that a ping gains on its boom in a millisecond, in millimeters.
pub const least_gain = 120

pub proof fn ping_gains_on_boom(thickness: Thickness) {
  claim speed(:ping, thickness) - speed(:boom, thickness) >= least_gain
}

expect [speed(:ping, 10), speed(:ping, 20), speed(:ping, 40)] == [180, 254, 360]
expect [speed(:boom, 10), speed(:boom, 20), speed(:boom, 40)] == [55, 77, 110]

test "thicker ice is a faster track for both runners" {
  (runner, thickness) = (each(Runner.ping, Runner.boom), each(thinnest..thickest))
  expect speed(runner, thickness + 1) > speed(runner, thickness)
}
