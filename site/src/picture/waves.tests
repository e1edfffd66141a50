import ../rules/course { Point, distance }
import ../rules/crack { clearance }
import ../rules/ice { Thickness }
import ./plate { Area }

const still_ice = 0.2

fn tone_under(listener: Point, crack: Crack, runner: Runner) -> F64 {
  (x, y) = camera.project(listener)
  var picture = camera.blank_plate()
  picture.shade(Area.around(x, y, 6.0, 6.0), (_, _, _) => still_ice)
  paint(edit picture, [crack], (_, other) => other == runner)
  picture.tone_at(x, y)
}

// A dot may be four meters from the listener's boots, which is as exact as the picture can be.
test "a wave darkens the ice under the listener when it's timed as arriving, and no sooner" {
  origin = each(Point.in_meters(60, 250), Point.in_meters(500, 530))
  listener = each(Point.in_meters(131, 322), Point.in_meters(487, 0), Point.in_meters(919, 271))
  (runner, thickness) = (each(Runner.ping, Runner.boom), each(Thickness(10), Thickness(40)))
  to_listener = max(distance(origin, listener), clearance)

  var crack = Crack(1, origin, to_listener)
  while crack.wave(runner).front < to_listener - 4500 { _ = crack.run(thickness, to_listener) }
  expect tone_under(listener, crack, runner) == still_ice

  while crack.run(thickness, to_listener) != runner {}
  var darkest = tone_under(listener, crack, runner)
  for millimeters in [3000, 6000] {
    while crack.wave(runner).front < to_listener + millimeters {
      _ = crack.run(thickness, to_listener)
    }

    darkest = max(darkest, tone_under(listener, crack, runner))
  }

  expect darkest > still_ice + 0.12
}

// The widths in meters of the dark bands in a wave.
fn crests(runner: Runner) -> List<Int> {
  var bands = ""
  for behind in 0..200 {
    bands.push(if darkening(runner, F64(behind) + 0.1) > 0.0 { '#' } else { ' ' })
  }

  bands.words().list().map(band => band.size)
}

test "a ping is several fine ripples, and a boom is two fat swells" {
  expect crests(:ping) == [8, 8, 8, 8]
  expect crests(:boom) == [31, 31]
}
