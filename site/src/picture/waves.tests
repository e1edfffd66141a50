import ../rules/course { Distance, Point, distance, meter }
import ../rules/crack { clearance }
import ../rules/ice { Thickness }
import ./plate { Area }

const still_ice = 0.2

fn tone_under(listener: Point, crack: Crack, runner: Runner) -> F64 {
  (x, y) = camera.project(listener)
  var picture = camera.blank_plate()
  picture.shade(Area.around(x, y, 6.0, 6.0), (_, _, _) => still_ice)
  paint(edit picture, [crack], (_, other) => other == runner)
  picture.tone_at(x, y)
}

// A dot may be four meters from the listener's boots, which is as exact as the picture can be.
test "a wave darkens the ice under the listener when it's timed as arriving, and no sooner" {
  origin = each(Point.in_meters(60, 250), Point.in_meters(500, 530))
  listener = each(Point.in_meters(131, 322), Point.in_meters(487, 0), Point.in_meters(919, 271))
  (runner, thickness) = (each(Runner.ping, Runner.boom), each(Thickness(10), Thickness(40)))
  to_listener = max(distance(origin, listener), clearance)

  var crack = Crack(1, origin, to_listener)
  while crack.wave(runner).front < to_listener - 4500 { _ = crack.run(thickness, to_listener) }
  expect tone_under(listener, crack, runner) == still_ice

  while crack.run(thickness, to_listener) != runner {}
  var darkest = tone_under(listener, crack, runner)
  for millimeters in [3000, 6000] {
    while crack.wave(runner).front < to_listener + millimeters {
      _ = crack.run(thickness, to_listener)
    }

    darkest = max(darkest, tone_under(listener, crack, runner))
  }

  expect darkest > still_ice + 0.12
}

// The widths in meters of the dark bands in a wave.
fn crests(runner: Runner) -> List<Int> {
  var bands = ""
  for behind in 0..200 {
    bands.push(if darkening(runner, F64(behind) + 0.1) > 0.0 { '#' } else { ' ' })
  }

  bands.words().list().map(band => band.size)
}

test "a ping is several fine ripples, and a boom is two fat swells" {
  expect crests(:ping) == [8, 8, 8, 8]
  expect crests(:boom) == [31, 31]
}

// This is on the far shore, so a few rows of dots can hold a wave from it however far that runs.
const far_corner = Point { x: 0, y: 0 }

fn strip_of_ice() -> Plate { Plate(1500.0, 246.0, 6.0) }

// The share of its crest's darkness that a wave from the far corner puts on a dot of that crest.
fn strength_on(edit picture: Plate, crack: Crack, runner: Runner) -> F64 {
  front = camera.meters(crack.wave(runner).front)
  x = 6.0 * ((front - 3.75) / 6.0).round()
  picture.shade(Area.around(x, 246.0, 6.0, 6.0), (_, _, _) => 0.0)
  paint(edit picture, [crack], (_, other) => other == runner)
  picture.tone_at(x, 246.0) / darkening(runner, front - plate.length(x, camera.depth_at(246.0)))
}

fn faintest_unfinished(runner: Runner) -> F64 {
  var crack = Crack(1, far_corner, 2000 * meter), picture = strip_of_ice()
  while crack.wave(runner).front < 1000 * meter { _ = crack.run(40, 2000 * meter) }
  strength_on(edit picture, crack, runner)
}

type Meters = Int where 32 <= it <= 880
type Milliseconds = Int where 0 <= it <= 300

table Heading | stride: Int {
  inward      | -900
  still       | 0
  outward     | 900
}

type Legs = List<(Heading, Milliseconds)> where it.size <= 4

// Runs a wave home, and has the listener skate these legs. Its twin's listener is out of reach, so
// the twin shows what full strength is.
fn expect_fade(runner: Runner, thickness: Thickness, meters: Meters, legs: Legs) {
  var to_listener = Distance(max(meters * meter, clearance)), picture = strip_of_ice()
  var crack = Crack(1, far_corner, to_listener), twin = Crack(2, far_corner, 2000 * meter)
  while not crack.wave(runner).is_home {
    _ = (crack.run(thickness, to_listener), twin.run(thickness, 2000 * meter))
    if crack.age % 100 == 0 or crack.wave(runner).is_home {
      expect strength_on(edit picture, crack, runner) == strength_on(edit picture, twin, runner)
    }
  }

  faintest = faintest_unfinished(runner)
  var before = 1.0, has_got_ahead = false
  strides = legs.flat_map(((heading, time)) => List.filled(time, heading.stride))
  for time in 1..=max(strides.size, 600) {
    to_listener = max(to_listener + (strides.get(time - 1) else 0), 0)
    _ = (crack.run(thickness, to_listener), twin.run(thickness, 2000 * meter))
    if to_listener > crack.wave(runner).front { has_got_ahead = true }
    now = strength_on(edit picture, crack, runner)
    if has_got_ahead or time >= 500 {
      expect faintest / 3.0 <= now <= faintest / 2.0
    } else if time <= 100 {
      expect now == strength_on(edit picture, twin, runner)
    }

    // The allowance is for rounding in the reading.
    expect now <= before + 1e-9
    before = now
  }
}

test "however the listener skates, a wave is at full strength until it's home, and then fades" (
  runner: Runner,
  thickness: Thickness,
  meters: Meters,
  legs: Legs,
) {
  set_time_limit(2m)
  expect_fade(runner, thickness, meters, legs)
}

test "a wave that's outrun for a single millisecond stays pale" {
  runner = each(Runner.ping, Runner.boom)
  expect_fade(runner, 20, 100, [(:outward, 1), (:inward, 1)])
}
