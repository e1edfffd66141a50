import ../rules/coverage { Coverage }
import ../rules/rehearsal { lake_at }

test "in a picture 300 pixels wide, each tip's mark has 44 by 44 of them to itself" {
  set_time_limit(2m)
  pixel = camera.width / 300.0
  var paper = Coverage(Lake.at_sunrise()), taken = 0
  while taken < 25 {
    _ = paper.tick()
    tip = paper.tips.offer() else continue
    (mark_x, mark_y) = camera.project(tip.spot)
    for across in -22..=22 {
      for down in -22..=22 {
        (x, y) = (mark_x + pixel * F64(across), mark_y + pixel * F64(down))
        expect 0.0 <= x <= camera.width and y <= camera.height
        expect is_on_mark(paper.scene, tip.spot, x, y, pixel)
      }
    }

    paper.take_tip()
    taken += 1
  }
}

test "in a large picture, the mark takes a press just where it shows, unless the listener is there" {
  (scene, spot) = (Lake.at_sunrise(), Point.in_meters(450, 300))
  expect is_on_mark(scene, spot, 505.0, 424.0, 1.0) and is_on_mark(scene, spot, 420.0, 430.0, 1.0)
  expect not is_on_mark(scene, spot, 495.0, 469.0, 1.0)
  expect not is_on_mark(scene, spot, 420.0, 420.0, 1.0)
}

test "a cross takes a press up to 16 screen pixels away in any direction, at any size" {
  (scene, pixel) = (lake_at(4000), camera.width / each(300.0, 960.0, 1248.0))
  cross = scene.about_to_crack()[0]
  (cross_x, cross_y) = camera.project(cross)
  for step in 0..16 {
    (across, down) = (pixel * (0.4 * F64(step)).cos(), pixel * (0.4 * F64(step)).sin())
    expect cross_at(scene, cross_x + 5.0 * across, cross_y + 5.0 * down, pixel) == cross
    expect cross_at(scene, cross_x + 15.99 * across, cross_y + 15.99 * down, pixel) is not none
    expect cross_at(scene, cross_x + 16.01 * across, cross_y + 16.01 * down, pixel) != cross
  }
}

test "of two crosses within reach, a press takes the nearer" {
  scene = lake_at(14_000)
  [_, upper, lower] = scene.about_to_crack() else panic("there are three crosses")

  // They're at 514.5 and 538.9 pixels down.
  expect cross_at(scene, 457.0, 526.0, 1.0) == upper and cross_at(scene, 457.0, 527.0, 1.0) == lower
}

test "the listener keeps a press on a cross that's behind them" {
  var scene = lake_at(4000)
  cross = scene.about_to_crack()[0]
  scene.call_listener(Point.in_meters(242, 260))
  for _ in 0..200 { _ = scene.tick() }
  (x, y) = camera.project(cross)
  expect scene.about_to_crack().has(cross) and cross_at(scene, x, y, 1.0) is none
  expect grip_at(scene, x, y).handle == :listener
}
