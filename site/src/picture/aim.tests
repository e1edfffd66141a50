import ../rules/coverage { Coverage }

test "in a picture 300 pixels wide, each tip's mark has 44 by 44 of them to itself" {
  set_time_limit(2m)
  pixel = camera.width / 300.0
  var paper = Coverage(Lake.at_sunrise()), taken = 0
  while taken < 25 {
    _ = paper.tick()
    tip = paper.tips.offer() else continue
    (mark_x, mark_y) = camera.project(tip.spot)
    for across in -22..=22 {
      for down in -22..=22 {
        (x, y) = (mark_x + pixel * F64(across), mark_y + pixel * F64(down))
        expect 0.0 <= x <= camera.width and y <= camera.height
        expect is_on_mark(paper.scene, tip.spot, x, y, pixel)
      }
    }

    paper.take_tip()
    taken += 1
  }
}

test "in a large picture, the mark takes a press just where it shows, unless the listener is there" {
  (scene, spot) = (Lake.at_sunrise(), Point.in_meters(450, 300))
  expect is_on_mark(scene, spot, 505.0, 424.0, 1.0) and is_on_mark(scene, spot, 420.0, 430.0, 1.0)
  expect not is_on_mark(scene, spot, 495.0, 469.0, 1.0)
  expect not is_on_mark(scene, spot, 420.0, 420.0, 1.0)
}
