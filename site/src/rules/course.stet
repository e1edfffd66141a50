// The course is the part of the lake where cracks fire and the listener can stand. From above it
// has the shape of a running track. Lengths are whole millimeters, so that the rules are exact.

pub const meter = 1000

// The course is everything within `radius` of a line that runs from east to west.
pub const radius = 270 * meter
const east_end = 310 * meter
const west_end = 650 * meter

pub type Coordinate = Int where 0 <= it <= 1000 * meter
pub type Distance = Int where 0 <= it <= 2000 * meter

// The camera faces south, so x runs from east to west, and y from the far shore to the near one.
pub data Point { x: Coordinate, y: Coordinate }

// A place that's off the map is moved to its edge.
pub fn Point.clamped(x: Int, y: Int) -> Point {
  Point { x: x.clamp(0, 1000 * meter), y: y.clamp(0, 1000 * meter) }
}

pub fn Point.in_meters(x: Int, y: Int) -> Point { Point.clamped(x * meter, y * meter) }

// A length as the paper prints it.
pub fn whole_meters(millimeters: Int) -> Int { (millimeters + meter / 2) / meter }

// Whether one run is at least one and a half times another, as the paper prints them. Tips and
// headlines both go by this, so they agree on what an upset is.
pub fn is_half_as_far_again(longer: Int, shorter: Int) -> Bool {
  2 * whole_meters(longer) >= 3 * whole_meters(shorter)
}

spec fn squared_distance(a: Point, b: Point) -> Int {
  (a.x - b.x) * (a.x - b.x) + (a.y - b.y) * (a.y - b.y)
}

pub fn distance(a: Point, b: Point) -> Distance {
  claim result * result <= squared_distance(a, b) < (result + 1) * (result + 1)
  claim (a.x - b.x).abs() <= result and (a.y - b.y).abs() <= result

  ((a.x - b.x) * (a.x - b.x) + (a.y - b.y) * (a.y - b.y)).isqrt()
}

// Goes straight toward the goal, and stops there if it's within the step.
pub fn Point.toward(self, goal: Point, step: Distance) -> Point {
  claim (result.x - @x).abs() <= step and (result.y - @y).abs() <= step

  length = distance(goal, self)
  if length <= step { return goal }
  Point { x: @x + (goal.x - @x) * step / length, y: @y + (goal.y - @y) * step / length }
}

pub proof fn short_step_comes_little_nearer(place: Point, from: Point, to: Point, step: Distance) {
  require (to.x - from.x).abs() <= step and (to.y - from.y).abs() <= step
  claim distance(place, to) >= distance(place, from) - 2 * step

  near = distance(place, to)
  square_grows_little(place.x - to.x, place.x - from.x, near, step)
  square_grows_little(place.y - to.y, place.y - from.y, near, step)
}

proof fn square_grows_little(side: Int, longer_side: Int, limit: Int, step: Int) {
  require side.abs() <= limit and (longer_side - side).abs() <= step
  claim longer_side * longer_side <= side * side + 2 * limit * step + step * step
}

fn nearest_on_center_line(point: Point) -> Point {
  Point { x: point.x.clamp(east_end, west_end), y: radius }
}

pub fn nearest_on_course(point: Point) -> Point {
  nearest_on_center_line(point).toward(point, radius)
}

// The distance to the farthest point of the course.
pub fn longest_run_from(point: Point) -> Int {
  (east, west) = (Point { x: east_end, y: radius }, Point { x: west_end, y: radius })
  max(distance(point, east), distance(point, west)) + radius
}

// How many meters a place lies outside the course, which is negative inside it. This is for
// drawing the shore, so it takes meters, and places that are off the map.
pub fn meters_outside(x: F64, y: F64) -> F64 {
  along = x - x.clamp(F64(east_end / meter), F64(west_end / meter))
  along.hypot(y - F64(radius / meter)) - F64(radius / meter)
}
