// Proves that a ping wins by more time the farther off the listener stands. That compares two
// races, so this file runs them with the real `Crack.run`. The page never calls it.
import ../course { Distance, Point, meter }
import ../crack { Crack, clearance }
import ../ice { Runner, Thickness, speed }

// `weather` has the ice's thickness in each millisecond after the crack fires.
spec fn covered(runner: Runner, weather: [Thickness], time: Int) -> Int {
  require 0 <= time <= weather.size

  weather[..time].sum(thickness => speed(runner, thickness))
}

spec fn arrives_at(time: Int, runner: Runner, weather: [Thickness], length: Int) -> Bool {
  1 <= time <= weather.size
    and covered(runner, weather, time - 1) < length <= covered(runner, weather, time)
}

// How long the runner takes to reach a listener who stands still, or none if the weather runs out.
fn time_taken(runner: Runner, weather: [Thickness], length: Distance) -> Int? {
  proved require length >= clearance

  claim if result is some(time) {
    arrives_at(time, runner, weather, length)
  } else {
    covered(runner, weather, weather.size) < length
  }

  var race = Crack(1, Point.in_meters(0, 0), length)
  for time, thickness in weather {
    invariant race.age == time and race.to_listener == length and not race.wave(runner).is_home
    invariant race.wave(runner).front == covered(runner, weather, time)

    if race.run(thickness, length) == runner { return race.age }
  }

  none
}

// A clock that counts whole milliseconds can't show the gain over a few centimeters, hence the
// meter.
pub fn wins_by_more_from_farther(weather: [Thickness], near: Distance, far: Distance) -> Bool {
  proved require near >= clearance and far >= near + meter

  // That's long enough for the slowest boom to cross the map.
  proved require weather.size >= 40_000

  claim result

  proof keeps_its_pace(:boom, weather, 0, weather.size)
  near_ping = time_taken(:ping, weather, near) else return false
  near_boom = time_taken(:boom, weather, near) else return false
  far_ping = time_taken(:ping, weather, far) else return false
  far_boom = time_taken(:boom, weather, far) else return false

  // The ping covers the extra stretch at 180 m/s or more, and the boom at 110 or less.
  proof keeps_its_pace(:ping, weather, near_ping, far_ping - 1)
  proof keeps_its_pace(:boom, weather, near_boom - 1, far_boom)
  far_boom - far_ping > near_boom - near_ping
}

proof fn keeps_its_pace(runner: Runner, weather: [Thickness], from: Int, to: Int) {
  require 0 <= from <= weather.size and 0 <= to <= weather.size

  spec stretch = covered(runner, weather, to) - covered(runner, weather, from)
  spec time = to - from
  claim if time >= 0 {
    if runner == :ping { stretch >= 180 * time } else { 55 * time <= stretch <= 110 * time }
  }

  if from < to { keeps_its_pace(runner, weather, from, to - 1) }
}

test "a trial over 500 m of steady ice gives the times that the speeds predict" {
  weather = List.filled(7000, Thickness(20))
  expect time_taken(:ping, weather, 500 * meter) == 1969
  expect time_taken(:boom, weather, 500 * meter) == 6494
}
