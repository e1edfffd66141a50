// The land around the lake. It never moves, so it's painted once and laid over each frame.
import random
import ../rules/course
import ../rules/ice { Thickness }
import ../rules/sun { Sun }
import ./camera
import ./crowd
import ./plate { Plate, mix, ramp }
import ./shapes { Spot }

pub type Shore {
  morning_mountains: Plate,
  evening_mountains: Plate,
  banks: Plate,
  // The y of the near shoreline under each column of dots, if the lake reaches that far across.
  shoreline: List<F64?>,
  land: Plate,
}

pub fn Shore.new() -> Shore {
  var banks = camera.blank_plate(), land = camera.blank_plate(), luck = random.new(7)
  paint_banks(edit banks)
  paint_forest(edit land, edit luck)
  paint_timekeepers_hut(edit land, (850.0, 250.0))
  for (x, y, height) in lone_pines { paint_pine(edit land, (x, y), height) }
  crowd.paint(edit land, edit luck)
  Shore {
    morning_mountains: mountains(1.0),
    evening_mountains: mountains(-1.0),
    banks,
    shoreline: List.filled_by(
      2 * Int(banks.columns),
      step => near_shoreline(F64(step) * camera.pitch / 2.0),
    ),
    land,
  }
}

pub fn Shore.lay_over(self, edit plate: Plate, sun: Sun, thickness: Thickness) {
  plate.overlay(@morning_mountains)
  plate.overlay(@evening_mountains, opacity: ramp(camera.meters(sun.x), 400.0, 720.0))
  plate.overlay(@banks)
  @paint_edge_of_ice(edit plate, thickness)
  plate.overlay(@land)
}

// The x and y of each summit, with the farthest first.
const summits = [
  (330.0, 150.0), (700.0, 134.0), (950.0, 158.0), (-6.0, 166.0), (236.0, 158.0),
  (590.0, 146.0), (440.0, 124.0), (800.0, 152.0),
]

// The x and y of each one's foot, and its height.
const lone_pines = [
  (98.0, 256.0, 62.0), (54.0, 276.0, 84.0), (12.0, 312.0, 124.0),
  (914.0, 274.0, 80.0), (952.0, 316.0, 132.0),
]

// `shaded_side` is 1 for the right, or -1 for the left.
fn mountains(shaded_side: F64) -> Plate {
  var range = camera.blank_plate()
  for (summit_x, summit_y) in summits {
    range.paint(
      range.band(summit_y - 10.0, camera.horizon + 6.0),
      (x, y) => summit_y + 0.56 * (x - summit_x).abs() + 2.5 * wobble(x / 11.0) - y,
      (x, y) => {
        ridge = summit_x + 0.3 * (y - summit_y) + 6.0 * wobble(y / 6.0 + summit_x)
        gullies = 0.14 * wobble((x + 1.2 * y) / 9.0)
        shade = ramp((x - ridge) * shaded_side, -2.0, 2.0)
        mix(mix(0.03 + max(gullies, 0.0), 0.7 + gullies, shade), 0.16, ramp(y, 165.0, 212.0))
      },
    )
  }

  range
}

// How many meters inland a place in the picture is. The bays all lie outside the course.
fn inland(x: F64, y: F64) -> F64 {
  depth = camera.depth_at(y)
  course.meters_outside(x, depth) - 23.0 - 7.0 * (wobble(x / 39.0) + wobble(depth / 33.0))
}

fn paint_banks(edit land: Plate) {
  land.paint(
    land.band(camera.horizon, camera.height),
    (x, y) => -inland(x, y),
    (x, y) => {
      snow = 0.04 + 0.06 * wobble(x / 60.0 + y / 7.0)
      mix(0.85, snow, ramp(inland(x, y), 2.0, 11.0))
    },
  )
}

// This walks up from the foot of the picture, in strides that shrink as it nears the ice.
fn near_shoreline(x: F64) -> F64? {
  var y = camera.height
  while y > camera.horizon {
    to_go = inland(x, y) - 2.0
    if to_go < 0.1 { return y }
    y -= to_go / 3.0
  }

  none
}

// The ice is a slab, whose side shows all along the near shore, a unit tall for each centimeter.
// The side covers only the bank, so it takes nothing from the waves.
fn Shore.paint_edge_of_ice(self, edit plate: Plate, thickness: Thickness) {
  plate.shade(plate.band(camera.height / 2.0, camera.height), (x, y, tone) => {
    top = @shoreline[(2.0 * x / camera.pitch).to_int_clamped()] else return tone
    (down, up) = (y - top, top + F64(thickness) - y)
    if down < 0.0 or up < 0.0 { return tone }
    icicles = 0.5 + 0.25 * wobble(x / 3.0)
    mix(tone, mix(0.9, icicles, ramp(min(down, up - 2.0), 0.5, 4.5)), ramp(up, 0.0, 2.0))
  })
}

fn paint_forest(edit land: Plate, edit luck: random.Rng) {
  for (foot, tone) in [(209.0, 0.55), (217.0, 0.95)] {
    for step in 0..108 {
      x = 9.0 * F64(step) + 6.0 * luck.float()
      height = 15.0 + 13.0 * luck.float() + 9.0 * wobble(x / 50.0 + foot)
      shapes.peak(edit land, (x, foot - height), 0.55 * height, height, tone)
    }
  }
}

// Each tier of boughs has snow on it.
fn paint_pine(edit land: Plate, foot: Spot, height: F64) {
  (x, y) = foot
  shapes.line(edit land, [foot, (x, y - height / 2.0)], height / 14.0, 1.0)
  for tier in reverse 0..4 {
    tip = y - height + F64(tier) * height * 0.18
    width = height * (0.24 + 0.09 * F64(tier))
    shapes.peak(edit land, (x, tip - 5.0), width + 6.0, height * 0.34 + 8.0, 0.0)
    shapes.peak(edit land, (x, tip), width, height * 0.34, 1.0)
  }
}

fn paint_timekeepers_hut(edit land: Plate, foot: Spot) {
  (x, y) = foot
  shapes.box(edit land, (x, y - 13.0), 46.0, 26.0, 0.85)
  shapes.peak(edit land, (x, y - 56.0), 76.0, 32.0, 0.0)
  shapes.peak(edit land, (x, y - 47.0), 56.0, 24.0, 0.85)
  shapes.box(edit land, (x - 10.0, y - 16.0), 12.0, 10.0, 0.0)
  shapes.box(edit land, (x + 11.0, y - 10.0), 9.0, 20.0, 0.15)
}

// An uneven wave between -1 and 1, for edges that should look natural.
fn wobble(t: F64) -> F64 {
  0.55 * t.sin() + 0.3 * (2.3 * t + 1.0).sin() + 0.15 * (4.1 * t).sin()
}

test "no land or spectator hides any part of the course" {
  var picture = camera.blank_plate()
  picture.shade(picture.band(0.0, camera.height), (_, _, _) => 0.123)
  Shore().lay_over(edit picture, Sun.above(0), ice.thickest)
  var hidden = 0
  picture.shade(picture.band(0.0, camera.height), (x, y, tone) => {
    if course.meters_outside(x, camera.depth_at(y)) <= 0.0 and tone != 0.123 { hidden += 1 }
    tone
  })

  expect hidden == 0
}
