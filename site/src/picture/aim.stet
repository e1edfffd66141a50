// What a press on the photograph takes hold of.
import ../rules/course { Point }
import ../rules/lake { Lake }
import ./camera
import ./light
import ./plate { length }
import ./skater
import ./tip_mark

// However small the picture, a tip's mark takes a press this many pixels to each side.
const finger_reach = 23.0

// A cross takes a press this many pixels from its middle.
const cross_reach = 16.0

pub type Handle = sun | listener

// The offset is from the pointer to what it holds, which therefore doesn't jump when it's grabbed.
pub data Grip { handle: Handle, offset_x: F64 = 0.0, offset_y: F64 = 0.0 }

pub type Target = mark | cross(Point) | grip(Grip)

// `tipped` is where the tip's mark is, and `pixel` is the size of one of the screen's, in the
// picture.
pub fn target_at(lake: Lake, tipped: Point?, x: F64, y: F64, pixel: F64) -> Target {
  // So a press that's taken as a shot never comes to nothing.
  claim if result is :cross(cross) { lake.about_to_crack().has(cross) }

  if tipped is some(spot) and is_on_mark(lake, spot, x, y, pixel) { return :mark }
  if cross_at(lake, x, y, pixel) is some(cross) { return :cross(cross) }
  :grip(grip_at(lake, x, y))
}

// A press on the open sky fetches the sun, and one on the open ice calls the listener.
fn grip_at(lake: Lake, x: F64, y: F64) -> Grip {
  if is_on_listener(lake, x, y) {
    (skate_x, skate_y) = camera.project(lake.listener.at)
    return Grip { handle: :listener, offset_x: skate_x - x, offset_y: skate_y - y }
  }

  (sun_x, sun_y) = light.sun_center(lake.sun)
  if length(x - sun_x, y - sun_y) <= light.sun_radius {
    return Grip { handle: :sun, offset_x: sun_x - x }
  }

  Grip { handle: if y < camera.horizon { :sun } else { :listener } }
}

fn is_on_listener(lake: Lake, x: F64, y: F64) -> Bool {
  (skate_x, skate_y) = camera.project(lake.listener.at)
  (x - skate_x).abs() <= 34.0 and 0.0 <= skate_y - y <= skater.height
}

// The listener is in front of the mark.
fn is_on_mark(lake: Lake, spot: Point, x: F64, y: F64, pixel: F64) -> Bool {
  (mark_x, mark_y) = camera.project(spot)
  (across, down) = ((x - mark_x).abs(), (y - mark_y).abs())
  (length(across, down) <= tip_mark.radius or max(across, down) <= finger_reach * pixel)
    and not is_on_listener(lake, x, y)
}

// The nearest cross that's within reach of the press. The listener is in front of the crosses.
fn cross_at(lake: Lake, x: F64, y: F64, pixel: F64) -> Point? {
  if is_on_listener(lake, x, y) { return none }
  lake.about_to_crack()
    .filter(cross => gap_to(cross, x, y) <= cross_reach * pixel)
    .min_by(cross => gap_to(cross, x, y))
}

fn gap_to(place: Point, x: F64, y: F64) -> F64 {
  (place_x, place_y) = camera.project(place)
  length(x - place_x, y - place_y)
}
