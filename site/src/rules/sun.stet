// The sun crosses from east to west, and lays a widening beam over the lake. The picture lights
// the ice by the same `warmth` that cracks it.
import ./course { Point, meter }

const sky_width = 960 * meter

// The sun is behind the hills at either end of the sky, and clears them over this distance.
const twilight = 40 * meter

// The clock is in minutes after midnight, and runs from 8:00 to 16:00.
const dawn = 8 * 60
const travel_a_minute = 2 * meter
pub const earliest_push = dawn + twilight / travel_a_minute
pub const latest_push = dawn + (sky_width - twilight) / travel_a_minute

pub type Percent = Int where 0 <= it <= 100
type Position = Int where 0 <= it < sky_width

pub type Sun { pub readonly x: Position }

// The sun can't be pushed out of sight, where nobody could take hold of it again.
pub fn Sun.above(x: Int) -> Sun { Sun { x: x.clamp(twilight, sky_width - twilight) } }

pub fn Sun.at_minute(minute: Int) -> Sun { Sun.above((minute - dawn) * travel_a_minute) }

pub fn Sun.minute(self) -> Int { dawn + @x / travel_a_minute }

pub fn Sun.daylight(self) -> Percent { min(min(@x, sky_width - @x) * 100 / twilight, 100) }

// Moves on by a millisecond. Dusk leads straight to dawn, and both are hurried.
pub fn Sun.drift(edit self) {
  @x = (@x + if @daylight() == 100 { 8 } else { 20 }) % sky_width
}

pub spec fn Sun.drifted(self) -> Sun {
  var later = self
  later.drift()
  later
}

pub fn Sun.warmth(self, point: Point) -> Percent {
  // So a sun that's behind the hills fires no cracks.
  claim result <= @daylight()

  beam_center = @x + (sky_width / 2 - @x) * point.y / (1100 * meter)
  half_width = 60 * meter + point.y / 5
  soft_edge = 50 * meter
  depth = (half_width - (point.x - beam_center).abs()).clamp(0, soft_edge)
  depth * @daylight() / soft_edge
}

test "the beam lies under the sun, and leaves the rest of the lake in shade" {
  (east, middle) = (Point.in_meters(200, 270), Point.in_meters(480, 270))
  (morning, noon) = (Sun.at_minute(9 * 60), Sun.at_minute(12 * 60))
  expect (morning.warmth(east), morning.warmth(middle)) == (100, 0)
  expect (noon.warmth(east), noon.warmth(middle)) == (0, 100)
}

test "a sun that's pushed anywhere is fully up" (x: Int) { expect Sun.above(x).daylight() == 100 }

test "the sun sets, and is up again four seconds later" {
  var sun = Sun.at_minute(latest_push)
  for _ in 0..2000 { sun.drift() }
  expect sun.daylight() == 0
  for _ in 0..2001 { sun.drift() }
  expect sun.daylight() == 100 and sun.minute() == earliest_push
}
