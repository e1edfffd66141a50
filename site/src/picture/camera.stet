// Where things on the lake appear in the photograph. A meter from east to west is one unit of the
// picture, and distances toward the camera are foreshortened.
import ../rules/course { Point, meter }
import ./plate { Plate }

pub const width = 960.0
pub const height = 640.0
pub const pitch = 6.0
pub const horizon = 204.0
pub const far_shore = 218.0
pub const foreshortening = 0.6

const far_edge_of_course = 244.0

pub fn blank_plate() -> Plate { Plate(width, height, pitch) }

pub fn meters(millimeters: Int) -> F64 { F64(millimeters) / F64(meter) }

pub fn project(point: Point) -> (F64, F64) {
  (meters(point.x), far_edge_of_course + meters(point.y) * foreshortening)
}

// How many meters down the course this height in the picture is.
pub fn depth_at(y: F64) -> F64 { (y - far_edge_of_course) / foreshortening }

pub fn point_at(x: F64, y: F64) -> Point { Point { x: coordinate(x), y: coordinate(depth_at(y)) } }

fn coordinate(in_meters: F64) -> course.Coordinate {
  (in_meters * F64(meter) + 0.5).to_int_clamped(0, 1000 * meter)
}

test "the point under a projected point is that point" (point: Point) {
  (x, y) = project(point)
  expect point_at(x, y) == point
}
