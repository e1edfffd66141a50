import ../rules/coverage { Coverage }
import ../rules/fixtures { lake_at, run_until }
import ./plate { Plate }

fn is_on_mark(scene: Lake, spot: Point, x: F64, y: F64, pixel: F64) -> Bool {
  target_at(scene, Results(), spot, x, y, pixel) == :mark
}

fn cross_at(scene: Lake, x: F64, y: F64, pixel: F64) -> Point? {
  if target_at(scene, Results(), none, x, y, pixel) is :cross(cross) { cross } else { none }
}

test "in a picture 300 pixels wide, a tip's mark has 44 by 44 of them, but for a cross outside it" {
  set_time_limit(2m)
  pixel = camera.width / 300.0
  var paper = Coverage(Lake.at_sunrise()), taken = 0
  while taken < 25 {
    _ = paper.tick()
    tip = paper.tips.offer() else continue
    (mark_x, mark_y) = camera.project(tip.spot)
    for across in -22..=22 {
      for down in -22..=22 {
        (x, y) = (mark_x + pixel * F64(across), mark_y + pixel * F64(down))
        expect 0.0 <= x <= camera.width and y <= camera.height
        match target_at(paper.scene, paper.desk, tip.spot, x, y, pixel) {
          :cross(cross) => {
            expect gap_to(cross, x, y) <= 8.0 * pixel
            expect gap_to(tip.spot, x, y) > 56.0
          }
          other => expect other == :mark
        }
      }
    }

    paper.take_tip()
    taken += 1
  }
}

test "in a large picture, the mark takes a press just where it shows, unless the listener is there" {
  (scene, spot) = (Lake.at_sunrise(), Point.in_meters(450, 300))
  expect is_on_mark(scene, spot, 505.0, 424.0, 1.0) and is_on_mark(scene, spot, 420.0, 430.0, 1.0)
  expect not is_on_mark(scene, spot, 495.0, 469.0, 1.0)
  expect not is_on_mark(scene, spot, 420.0, 420.0, 1.0)
}

test "a cross takes a press up to 16 screen pixels away in any direction, at any size" {
  (scene, pixel) = (lake_at(4000), camera.width / each(300.0, 960.0, 1248.0))
  cross = scene.crosses()[0]
  (cross_x, cross_y) = camera.project(cross)
  for step in 0..16 {
    (across, down) = (pixel * (0.4 * F64(step)).cos(), pixel * (0.4 * F64(step)).sin())
    expect cross_at(scene, cross_x + 5.0 * across, cross_y + 5.0 * down, pixel) == cross
    expect cross_at(scene, cross_x + 15.99 * across, cross_y + 15.99 * down, pixel) is not none
    expect cross_at(scene, cross_x + 16.01 * across, cross_y + 16.01 * down, pixel) != cross
  }
}

test "of two crosses within reach, a press takes the nearer" {
  scene = lake_at(14_000)
  [_, upper, lower] = scene.crosses() else panic("there are three crosses")

  // They're at 514.5 and 538.9 pixels down.
  expect cross_at(scene, 457.0, 526.0, 1.0) == upper and cross_at(scene, 457.0, 527.0, 1.0) == lower
}

test "the listener keeps a press on a cross that's behind them" {
  var scene = lake_at(4000)
  cross = scene.crosses()[0]
  scene.call_listener(Point.in_meters(242, 260))
  run_until(edit scene, 4200)
  (x, y) = camera.project(cross)
  expect scene.crosses().has(cross) and cross_at(scene, x, y, 1.0) is none
  expect target_at(scene, Results(), none, x, y, 1.0) == :grip(grip_on_listener(scene, x, y))
}

// Something that's drawn, painted once on white and once on black.
type Drawing { on_white: Plate, on_black: Plate }

fn Drawing.new(paint: fn(edit Plate)) -> Drawing {
  var on_white = camera.blank_plate(), on_black = camera.blank_plate()
  on_black.shade(on_black.band(0.0, camera.height), (_, _, _) => 1.0)
  paint(edit on_white)
  paint(edit on_black)
  Drawing { on_white, on_black }
}

// Whether it covers this place, or none if its edge is within about a dot.
fn Drawing.covers(self, x: F64, y: F64) -> Bool? {
  around = List.filled_by(9, step => (F64(step % 3 * 5 - 5), F64(step / 3 * 5 - 5)))
  showing_through = around.map(((across, down)) => {
    @on_black.tone_at(x + across, y + down) - @on_white.tone_at(x + across, y + down)
  })

  if showing_through.all(share => share < 0.01) { return true }
  if showing_through.all(share => share > 0.99) { false } else { none }
}

// What the rules say that a press lands on, going by the dots. It's none if that's too near to
// call.
fn expected_target(
  scene: Lake,
  spot: Point,
  drawn: (Drawing, Drawing),
  x: F64,
  y: F64,
  pixel: F64,
) -> Target? {
  (figure, mark) = drawn
  (skate_x, skate_y) = camera.project(scene.listener.at)
  on_listener =
    Target.grip(Grip { handle: :listener, offset_x: skate_x - x, offset_y: skate_y - y })
  if try figure.covers(x, y) { return on_listener }
  if try mark.covers(x, y) { return :mark }

  nearest_first = scene.crosses().sorted_by(cross => gap_to(cross, x, y))
  for cross in nearest_first.filter(cross => gap_to(cross, x, y) <= 8.0 * pixel) {
    (cross_x, cross_y) = camera.project(cross)
    is_hidden = (try figure.covers(cross_x, cross_y)) or (try mark.covers(cross_x, cross_y))
    if not is_hidden { return :cross(cross) }
  }

  if (x - skate_x).abs() <= 34.0 and skate_y - 118.0 <= y <= skate_y { return on_listener }
  (mark_x, mark_y) = camera.project(spot)
  is_near_mark = max((x - mark_x).abs(), (y - mark_y).abs()) <= 23.0 * pixel
  if is_near_mark or gap_to(spot, x, y) <= 56.0 { return :mark }
  if nearest_first.first() is some(cross) and gap_to(cross, x, y) <= 16.0 * pixel {
    return :cross(cross)
  }

  :grip(Grip { handle: :listener })
}

type Offset = Int where -70 <= it <= 70

// The listener and the mark are put at these many meters from a pair of crosses.
test "a press goes to what's drawn there, or else to a cross in plain sight, or else to what's near" (
  listener: (Offset, Offset),
  mark: (Offset, Offset),
  is_mark_at_skate: Bool,
  is_leaning: Bool,
) {
  set_time_limit(2m)
  var scene = lake_with_close_crosses
  stand = Point.in_meters(456 + listener.0, 470 + listener.1)
  scene.call_listener(stand)
  while scene.listener.at != scene.listener.goal { _ = scene.tick() }
  if is_leaning {
    scene.call_listener(Point.in_meters(if mark.0 < 0 { 100 } else { 800 }, 300))
  }

  spot = if is_mark_at_skate { stand } else { Point.in_meters(456 + mark.0, 450 + 2 * mark.1) }
  drawn = (
    Drawing((edit dots) => skater.paint(edit dots, scene.listener, Results(), scene.time)),
    Drawing((edit dots) => {
      clearing.paint_outside(
        scene.listener.at,
        edit dots,
        (edit top) => tip_mark.paint(edit top, spot),
      )
    }),
  )

  for pixel in [1.0, 3.2] {
    for across in 340..580 by 5 {
      for down in 370..600 by 5 {
        (x, y) = (F64(across), F64(down))
        expected = expected_target(scene, spot, drawn, x, y, pixel) else continue
        expect (x, y, target_at(scene, Results(), spot, x, y, pixel)) == (x, y, expected)
      }
    }
  }
}

const lake_with_close_crosses = lake_at(14_000)
