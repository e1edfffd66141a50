import ../rules/course { Point, meter }
import ../rules/fixtures { finish_between, made_up_arrival }

// Each crack is given as meters across and down from the listener.
fn names_for(line: Point, ping_from: (i8, i8), boom_from: (i8, i8)) -> Plate {
  runs = [(Runner.ping, ping_from), (Runner.boom, boom_from)].map(((runner, (across, down))) => {
    place = Point.clamped(line.x + Int(across) * meter, line.y + Int(down) * meter)
    origin = course.nearest_on_course(place)
    made_up_arrival(runner, 0, crack: Int(runner), origin: origin, finish_line: line)
  })

  // On gray ice, a name's white outline shows too.
  var picture = camera.blank_plate()
  picture.shade(picture.band(0.0, camera.height), (_, _, _) => 0.5)
  paint_names(edit picture, finish_between(runs[0], runs[1]))
  picture
}

fn is_bare_around(picture: Plate, line: Point) -> Bool {
  (x, y) = camera.project(line)
  for across in -30..=30 by 3 {
    for down in -110..=18 by 3 {
      if picture.tone_at(x + F64(across), y + F64(down)) != 0.5 { return false }
    }
  }

  true
}

test "the name of a crack just in front of the listener doesn't hide the finish" {
  line = Point.in_meters(400, 300)
  expect is_bare_around(names_for(line, (100, 120), (0, 60)), line)
}

test "wherever the cracks are, both names are printed clear of the listener" (
  place: Point,
  ping_from: (i8, i8),
  boom_from: (i8, i8),
) {
  line = course.nearest_on_course(place)
  picture = names_for(line, ping_from, boom_from)
  expect is_bare_around(picture, line)

  // BOOM has about 120 dark dots and PING about 70, as they happen to fall on the screen.
  expect picture.tones.count(tone => tone > 0.5) > 150
}
