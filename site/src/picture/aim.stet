// What a press on the photograph takes hold of.
import ../rules/lake { Lake }
import ./camera
import ./light
import ./plate { length }
import ./skater

pub type Handle = sun | listener

// The offset is from the pointer to what it holds, which therefore doesn't jump when it's grabbed.
pub data Grip { handle: Handle, offset_x: F64 = 0.0, offset_y: F64 = 0.0 }

// A press on the open sky fetches the sun, and one on the open ice calls the listener.
pub fn grip_at(lake: Lake, x: F64, y: F64) -> Grip {
  (skate_x, skate_y) = camera.project(lake.listener.at)
  if (x - skate_x).abs() <= 34.0 and 0.0 <= skate_y - y <= skater.height {
    return Grip { handle: :listener, offset_x: skate_x - x, offset_y: skate_y - y }
  }

  (sun_x, sun_y) = light.sun_center(lake.sun)
  if length(x - sun_x, y - sun_y) <= light.sun_radius {
    return Grip { handle: :sun, offset_x: sun_x - x }
  }

  Grip { handle: if y < camera.horizon { :sun } else { :listener } }
}
