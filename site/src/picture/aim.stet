// What a press on the photograph takes hold of.
import ../rules/course { Point }
import ../rules/lake { Lake }
import ../rules/results { Results }
import ./camera
import ./clearing
import ./light
import ./plate { length }
import ./skater
import ./tip_mark

// However small the picture, a tip's mark takes a press this many pixels to each side.
const finger_reach = 23.0

// A cross takes a press this many pixels from its middle.
const cross_reach = 16.0

// This near to a cross in plain sight, only what's drawn in front can take the press instead.
const sure_reach = 8.0

pub type Handle = sun | listener

// The offset is from the pointer to what it holds, which therefore doesn't jump when it's grabbed.
pub data Grip { handle: Handle, offset_x: F64 = 0.0, offset_y: F64 = 0.0 }

pub type Target = mark | cross(Point) | grip(Grip)

// `tipped` is where the tip's mark is, and `pixel` is the size of one of the screen's, in the
// picture.
pub fn target_at(
  lake: Lake,
  results: Results,
  tipped: Point?,
  x: F64,
  y: F64,
  pixel: F64,
) -> Target {
  // So a press that's taken as a shot never comes to nothing.
  claim if result is :cross(cross) { lake.crosses().has(cross) }

  // What the reader can see comes first.
  if in_front_at(lake, results, tipped, x, y) is some(target) { return target }
  in_plain_sight = crosses_within(lake, x, y, sure_reach * pixel).filter(cross => {
    (cross_x, cross_y) = camera.project(cross)
    in_front_at(lake, results, tipped, cross_x, cross_y) is none
  })

  if in_plain_sight.min_by(cross => gap_to(cross, x, y)) is some(cross) { return :cross(cross) }

  // Then each thing takes a near miss.
  if is_by_listener(lake, x, y) { return :grip(grip_on_listener(lake, x, y)) }
  if tipped is some(spot) and is_by_mark(spot, x, y, pixel) { return :mark }
  in_reach = crosses_within(lake, x, y, cross_reach * pixel)
  if in_reach.min_by(cross => gap_to(cross, x, y)) is some(cross) { return :cross(cross) }
  :grip(grip_in_the_open(lake, x, y))
}

// The listener or the mark, if either is drawn here. Both are in front of the crosses.
fn in_front_at(lake: Lake, results: Results, tipped: Point?, x: F64, y: F64) -> Target? {
  claim result is not some(:cross(_))

  if skater.covers(lake.listener, results, lake.time, (x, y)) {
    return :grip(grip_on_listener(lake, x, y))
  }

  is_on_mark = gap_to(try tipped, x, y) <= tip_mark.radius
  if is_on_mark and not clearing.contains(lake.listener.at, (x, y)) { :mark } else { none }
}

fn grip_on_listener(lake: Lake, x: F64, y: F64) -> Grip {
  (skate_x, skate_y) = camera.project(lake.listener.at)
  Grip { handle: :listener, offset_x: skate_x - x, offset_y: skate_y - y }
}

// A press on the open sky fetches the sun, and one on the open ice calls the listener.
fn grip_in_the_open(lake: Lake, x: F64, y: F64) -> Grip {
  (sun_x, sun_y) = light.sun_center(lake.sun)
  if length(x - sun_x, y - sun_y) <= light.sun_radius {
    return Grip { handle: :sun, offset_x: sun_x - x }
  }

  Grip { handle: if y < camera.horizon { :sun } else { :listener } }
}

fn is_by_listener(lake: Lake, x: F64, y: F64) -> Bool {
  (skate_x, skate_y) = camera.project(lake.listener.at)
  (x - skate_x).abs() <= 34.0 and 0.0 <= skate_y - y <= skater.height
}

fn is_by_mark(spot: Point, x: F64, y: F64, pixel: F64) -> Bool {
  (mark_x, mark_y) = camera.project(spot)
  (across, down) = ((x - mark_x).abs(), (y - mark_y).abs())
  length(across, down) <= tip_mark.radius or max(across, down) <= finger_reach * pixel
}

fn crosses_within(lake: Lake, x: F64, y: F64, reach: F64) -> List<Point> {
  lake.crosses().filter(cross => gap_to(cross, x, y) <= reach)
}

fn gap_to(place: Point, x: F64, y: F64) -> F64 {
  (place_x, place_y) = camera.project(place)
  length(x - place_x, y - place_y)
}
