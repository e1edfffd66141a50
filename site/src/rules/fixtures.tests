// What the tests of the rules and the picture share.
import ./course { Coordinate, Point }
import ./coverage { Coverage }
import ./ice { Runner, Thickness }
import ./judge { Arrival, PhotoFinish }
import ./lake { Lake }

// The tests give times in milliseconds from the page's opening, as a reader would see them. A
// lake's own clock starts this much earlier.
const opening = 2000

expect now(Lake.at_sunrise()) == 0

pub fn since_opening(lake_time: Int) -> Int { lake_time - opening }

// A lake, with or without the paper's coverage of it.
pub trait Racing {
  lake_time(self) -> Int
  step(edit self) -> List<Arrival>
}

Lake is Racing {
  fn lake_time(self) -> Int { @time }
  fn step(edit self) -> List<Arrival> { @tick() }
}

Coverage is Racing {
  fn lake_time(self) -> Int { @scene.time }
  fn step(edit self) -> List<Arrival> { @tick() }
}

pub fn now<T: Racing>(race: T) -> Int { since_opening(race.lake_time()) }

// Returns the waves that reached the listener meanwhile.
pub fn run_until<T: Racing>(edit race: T, time: Int) -> ignorable List<Arrival> {
  var arrivals = List<Arrival>()
  while now(race) < time { arrivals.append(race.step()) }
  arrivals
}

// The page's lake, left alone until this time.
pub fn lake_at(time: Int) -> Lake {
  var scene = Lake.at_sunrise()
  run_until(edit scene, time)
  scene
}

// What a reader can do to the race, and how many milliseconds they may wait between two such moves.
pub type Move = push_sun(Coordinate) | set_ice(Thickness) | drag(Point) | fire_every_cross
pub type Pause = Int where 0 <= it <= 1500

pub const corner = Point { x: 0, y: 0 }

// An arrival that no lake has made. A test gives just the facts that matter to it.
pub fn made_up_arrival(
  runner: Runner,
  time: Int,
  crack: Int = 1,
  origin: Point = corner,
  finish_line: Point = corner,
  fired_at: Int = 0,
) -> Arrival {
  Arrival { runner, crack, origin, finish_line, fired_at, time }
}

// The two may be given in either order. In a dead heat, `one` is written down first.
pub fn finish_between(one: Arrival, other: Arrival) -> PhotoFinish {
  PhotoFinish.between(one, other) else PhotoFinish.between(other, one) else panic("it isn't close")
}
