// The sky, the sun, and the sunlight on the ice.
import ../rules/sun { Sun }
import ./camera
import ./plate { Plate, length, mix, ramp }

pub const sun_radius = 36.0

// The ice is never bare paper, so that a wave can lighten it as well as darken it.
const sunlit_ice = 0.06
const shaded_ice = 0.24

pub fn sun_center(sun: Sun) -> (F64, F64) {
  x = camera.meters(sun.x)
  from_noon = 2.0 * x / camera.width - 1.0
  (x, 58.0 + 78.0 * from_noon * from_noon + 90.0 * dusk(sun) * dusk(sun))
}

fn dusk(sun: Sun) -> F64 { 1.0 - F64(sun.daylight()) / 100.0 }

pub fn paint_sky(edit plate: Plate, sun: Sun) {
  (sun_x, sun_y) = sun_center(sun)
  gloom = 0.15 * dusk(sun)
  fading = ramp(dusk(sun), 0.6, 1.0)
  plate.shade(plate.band(0.0, camera.horizon), (x, y, _) => {
    open_sky = gloom + mix(0.44, 0.12, y / camera.horizon)
    mix(tone_near_sun(x - sun_x, y - sun_y, open_sky, sun_x / 12.0), open_sky, fading)
  })
}

// The sun is a pale disc with a dark rim, and its rays turn as it rolls across the sky.
fn tone_near_sun(dx: F64, dy: F64, open_sky: F64, turn: F64) -> F64 {
  from_rim = length(dx, dy) - sun_radius
  if from_rim > 330.0 { return open_sky }
  ray = ramp((dy.atan2(dx) * 16.0 - turn).sin(), -0.35, 0.35)
  rays = mix(0.5, 0.03, ray) * ramp(from_rim, 6.0, 16.0)
  sky = mix(max(rays, 0.03), open_sky, ramp(from_rim, -90.0, 330.0) * ramp(from_rim, 0.0, 30.0))
  mix(0.95, sky, ramp(from_rim.abs(), 1.5, 4.5))
}

pub fn paint_ice(edit plate: Plate, sun: Sun) {
  plate.shade(plate.band(camera.horizon, camera.height), (x, y, _) => {
    mix(shaded_ice, sunlit_ice, F64(sun.warmth(camera.point_at(x, y))) / 100.0)
  })
}

test "the ice is bright where it's being warmed" {
  var picture = camera.blank_plate()
  paint_ice(edit picture, Sun.at_minute(9 * 60))
  expect picture.tone_at(200.0, 406.0) < 0.1 and picture.tone_at(480.0, 406.0) > 0.2
}
