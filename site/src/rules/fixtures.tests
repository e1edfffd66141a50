// What the tests of the rules and the picture share.
import ./coverage { Coverage }
import ./judge { Arrival }
import ./lake { Lake }

// The tests give times in milliseconds from the page's opening, as a reader would see them. A
// lake's own clock starts this much earlier.
const opening = 2000

expect now(Lake.at_sunrise()) == 0

pub fn since_opening(lake_time: Int) -> Int { lake_time - opening }

// A lake, with or without the paper's coverage of it.
pub trait Racing {
  lake_time(self) -> Int
  step(edit self) -> List<Arrival>
}

Lake is Racing {
  fn lake_time(self) -> Int { @time }
  fn step(edit self) -> List<Arrival> { @tick() }
}

Coverage is Racing {
  fn lake_time(self) -> Int { @scene.time }
  fn step(edit self) -> List<Arrival> { @tick() }
}

pub fn now<T: Racing>(race: T) -> Int { since_opening(race.lake_time()) }

// Returns the waves that reached the listener meanwhile.
pub fn run_until<T: Racing>(edit race: T, time: Int) -> ignorable List<Arrival> {
  var arrivals = List<Arrival>()
  while now(race) < time { arrivals.append(race.step()) }
  arrivals
}

// The page's lake, left alone until this time.
pub fn lake_at(time: Int) -> Lake {
  var scene = Lake.at_sunrise()
  run_until(edit scene, time)
  scene
}
