// The cracks themselves: a cross before the start, a burst as one fires, and a scar that fades.
import math { tau }
import random
import ../rules/course { Point }
import ../rules/crack { Crack }
import ./camera
import ./plate { Plate, ramp }
import ./shapes { Spot, Stroke }

// In milliseconds.
const burst_time = 700
const scar_time = 6000

pub fn paint_cross(edit plate: Plate, place: Point, time: Int) {
  (x, y) = camera.project(place)
  size = 7.5 + 2.0 * (F64(time) / 130.0 + x).sin()
  shapes.line(edit plate, [(x - size, y), (x + size, y)], 3.5, 0.9)
  shapes.line(edit plate, [(x, y - size), (x, y + size)], 3.5, 0.9)
}

pub fn paint_scar(edit plate: Plate, crack: Crack) {
  if crack.age >= scar_time { return }
  age = F64(crack.age)
  reach = 40.0 * ramp(age, -60.0, 120.0) * ramp(age, F64(scar_time), 3000.0)
  (x, y) = camera.project(crack.origin)

  // The crack's number is the seed, so it has the same shape in every frame.
  var luck = random.new(crack.number)
  for arm in 0..5 {
    var spots: List<Spot> = [(x, y)]
    for joint in 1..=3 {
      angle = F64(crack.number) + tau * (F64(arm) + 0.55 * luck.float()) / 5.0
      out = reach * F64(joint) / 3.0
      spots.push((x + out * angle.cos(), y + out * angle.sin() * camera.foreshortening))
    }

    shapes.line(edit plate, spots, min(reach / 4.0, 3.4), 1.0)
  }
}

// Sparks fly up from the crack, under a puff of smoke.
pub fn paint_burst(edit plate: Plate, crack: Crack) {
  if crack.age >= burst_time { return }
  spread = (F64(crack.age) / F64(burst_time)).sqrt()
  left = ramp(spread, 1.0, 0.6)
  var strokes = List<Stroke>()
  for spark in [-3.0, -2.0, -1.0, 1.0, 2.0, 3.0] {
    (across, up) = ((0.4 * spark).sin(), -(0.4 * spark).cos())
    (near, far) = (8.0 + 52.0 * spread * spread, 20.0 + 42.0 * spread)
    strokes.push(Stroke([(near * across, near * up), (far * across, far * up)], 4.5 * left))
  }

  for (rim, tone) in [(7.0, 1.0), (0.0, 0.0)] {
    for (across, up) in [(-11.0, -46.0), (0.0, -56.0), (11.0, -47.0), (0.0, -42.0)] {
      width = (6.0 + 16.0 * spread + rim) * left
      strokes.push(Stroke([(across * spread, up * spread)], width, tone: tone))
    }
  }

  shapes.figure(edit plate, camera.project(crack.origin), strokes, 2.0 * left)
}

test "a scar shows the crack's origin, and then heals" {
  origin = Point.in_meters(300, 100)
  var fired = Crack(1, origin, 500_000), fresh = camera.blank_plate(), healed = camera.blank_plate()
  for _ in 0..1000 { _ = fired.run(20, 500_000) }
  paint_scar(edit fresh, fired)
  expect fresh.tone_at(300.0, 304.0) > 0.3
  for _ in 0..5000 { _ = fired.run(20, 500_000) }
  paint_scar(edit healed, fired)
  paint_burst(edit healed, fired)
  expect healed.tones.all(tone => tone == 0.0)
}
