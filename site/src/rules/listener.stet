// The listener is the finish line. They skate to where they're dragged and never jump there, so no
// wave can get from one side of them to the other without touching their boots.
import ./course { Point, distance }

// In millimeters a millisecond.
pub const skating_speed = 900

// A bound on how much nearer to any place one stride can bring the listener.
pub const longest_approach = 2 * skating_speed

pub type Listener { pub readonly at: Point, pub readonly goal: Point }

pub fn Listener.new(point: Point) -> Listener {
  at = course.nearest_on_course(point)
  Listener { at, goal: at }
}

pub fn Listener.head_for(edit self, point: Point) { @goal = course.nearest_on_course(point) }

// Skates for a millisecond.
pub fn Listener.stride(edit self) {
  claim every place: Point {
    distance(place, @at) >= distance(place, old @at) - longest_approach
  }

  spec start = @at
  @at = @at.toward(@goal, skating_speed)
  prove every place: Point {
    distance(place, @at) >= distance(place, start) - longest_approach
  } by {
    course.short_step_comes_little_nearer(place, start, @at, skating_speed)
  }
}

// Where a listener is in each millisecond of a skate, from the start to the goal.
pub type Route { pub readonly places: List<Point> }
  claim @places.size > 0
  claim every stride in 1..@places.size {
    @places[stride] == @places[stride - 1].toward(@places[@places.size - 1], skating_speed)
  }

pub fn Route.new(from: Point, to: Point) -> Route {
  claim result.places[0] == from and result.goal() == to

  var here = from, places: List<Point> = [from]
  while here != to {
    invariant places.size > 0 and places[0] == from and places[places.size - 1] == here
    invariant every stride in 1..places.size {
      places[stride] == places[stride - 1].toward(to, skating_speed)
    }

    here = here.toward(to, skating_speed)
    places.push(here)
  }

  Route { places }
}

pub spec fn Route.goal(self) -> Point { @places[@places.size - 1] }

pub fn Route.strides(self) -> Int { @places.size - 1 }

// The listener waits at the start until they set off, and afterward at the goal.
pub fn Route.place_after(self, milliseconds: Int) -> Point {
  @places[milliseconds.clamp(0, @strides())]
}

test "the listener takes time to skate to a goal, and stops at the edge of the ice" {
  var listener = Listener(Point.in_meters(500, 100))
  listener.head_for(Point.in_meters(500, 800))
  for _ in 0..100 { listener.stride() }
  expect listener.at == Point.in_meters(500, 190)
  for _ in 0..1000 { listener.stride() }
  expect listener.at == Point.in_meters(500, 540)
}

// Strides are rounded to millimeters, so one along the very edge can stray by a few.
test "the listener never leaves the ice, wherever they're called" (
  start: Point,
  calls: List<(Point, u8)>,
) {
  var listener = Listener(start)
  for (goal, strides) in calls {
    listener.head_for(goal)
    for _ in 0..4 * Int(strides) {
      listener.stride()
      expect course.meters_outside(F64(listener.at.x) / 1000.0, F64(listener.at.y) / 1000.0) < 0.01
    }
  }
}
