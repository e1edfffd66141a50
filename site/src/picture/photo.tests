import ../rules/course { Point }
import ../rules/judge { Arrival }

// The darkest tone along the leading crest of a ring that's centered on the crack and passes
// through the listener's skate. It's read to either side of the listener, clear of their body.
fn crest_beside_listener(picture: Plate, arrival: Arrival) -> F64 {
  (center_x, center_y) = camera.project(arrival.origin)
  (skate_x, skate_y) = camera.project(arrival.finish_line)
  bearing = ((skate_y - center_y) / 0.6).atan2(skate_x - center_x)
  radius = camera.meters(arrival.distance()) - if arrival.runner == :ping { 4.0 } else { 12.0 }
  var darkest = 0.0
  for step in -16..=16 {
    angle = bearing + 4.0 * F64(step) / radius
    (x, y) = (center_x + radius * angle.cos(), center_y + 0.6 * radius * angle.sin())
    if y > skate_y + 4.0 or (x - skate_x).abs() > 44.0 {
      darkest = max(darkest, picture.tone_at(x, y))
    }
  }

  darkest
}

test "at every arrival, the finished photograph has that wave's crest at the listener's skate" {
  set_time_limit(2m)
  var scene = Lake.at_sunrise(), picture = Photo(), seen = 0
  for time in 0..20_000 {
    if time % 2300 == 0 {
      scene.call_listener(Point.in_meters(200 + time % 570, 100 + time % 330))
    }

    if time % 3100 == 0 { scene.thickness = 10 + time / 100 % 30 * 5 }
    for arrival in scene.tick() {
      picture.expose(scene, Results())
      seen += 1

      // Still ice is never darker than 0.24.
      expect crest_beside_listener(picture.plate, arrival) > 0.27
    }
  }

  expect seen > 20
}

test "a finish photograph shows the two rivals by name, and no other wave" {
  var scene = Lake.at_sunrise(), desk = Results(), picture = Photo(), at_the_line = scene
  while desk.stories.is_empty() {
    for arrival in scene.tick() { desk.record(arrival, 0) }
    if scene.time == 4908 { at_the_line = scene }
  }

  picture.expose_finish(Evidence { story: desk.stories[0], lake: at_the_line })

  // The boom is 324 m out from (141, 307) in the picture, and the ping 180 m out from (268, 512).
  // Another boom is 293 m out from (283, 468).
  expect picture.plate.tone_at(453.0, 307.0) > 0.4 and picture.plate.tone_at(444.0, 510.0) > 0.6
  expect picture.plate.tone_at(564.0, 468.0) < 0.25

  // Only the boom's name is long enough to have ink this far to the right of its crack.
  expect picture.plate.tone_at(183.0, 273.0) > 0.8 and picture.plate.tone_at(310.0, 546.0) < 0.25
}
