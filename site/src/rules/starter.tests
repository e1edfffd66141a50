const morning = Sun.at_minute(9 * 60)
const noon = Sun.at_minute(12 * 60)
const bystander = Point.in_meters(900, 270)

fn Starter.cracks_in(edit self, seconds: Int, sun: Sun, thickness: Thickness) -> List<Point> {
  var origins = List<Point>()
  for _ in 0..seconds * 1000 / inspection_interval {
    if @inspect(sun, thickness, bystander) is some(origin) { origins.push(origin) }
  }

  origins
}

test "a steady sun cracks the whole length of its beam" (seed: u8) {
  var starter = Starter(seed, noon)
  origins = starter.cracks_in(60, noon, 20)
  expect origins.size >= 25
  for band in 0..4 {
    expect origins.any(origin => origin.y / (135 * meter) == band)
  }
}

test "thin ice cracks more often than thick" (seed: u8) {
  var thin = Starter(seed, noon), thick = Starter(seed, noon)
  expect thin.cracks_in(60, noon, 10).size > thick.cracks_in(60, noon, 40).size
}

test "pushing the sun onto cold ice sets off a volley" {
  var when_pushed = 0, when_steady = 0
  for seed in 0..20 {
    var pushed = Starter(seed, morning), steady = Starter(seed, noon)
    when_pushed += pushed.cracks_in(2, noon, 20).size
    when_steady += steady.cracks_in(2, noon, 20).size
  }

  expect when_pushed > 2 * when_steady
}

test "under a steady sun, a seam has a cross before it fires" (seed: u8) {
  var starter = Starter(seed, noon)
  for _ in 0..10 {
    crosses = starter.crosses(noon, 20, bystander)
    expect starter.cracks_in(1, noon, 20).all(origin => crosses.has(origin))
  }
}

test "no crack fires ashore, at any hour" (seed: u8) {
  var starter = Starter(seed, morning)
  for hour in 8..=16 {
    for origin in starter.cracks_in(20, Sun.at_minute(hour * 60), 10) {
      expect course.meters_outside(F64(origin.x) / 1000.0, F64(origin.y) / 1000.0) < 0.002
    }
  }
}

// Pushes the sun across the sky and back, each trip taking this many inspections.
fn Starter.cracks_in_a_sweep(
  edit self,
  minutes: Int,
  trip: Int,
  thickness: Thickness,
) -> List<Point> {
  var origins = List<Point>()
  for step in 0..minutes * 60_000 / inspection_interval {
    sun = Sun.above((2 * (step % trip) - trip).abs() * 960 * meter / trip)
    if @inspect(sun, thickness, bystander) is some(origin) { origins.push(origin) }
  }

  origins
}

test "a sun that's pushed to and fro cracks the ice by the near shore too" {
  var starter = Starter(1, morning)
  expect starter.cracks_in_a_sweep(1, 60, 20).count(origin => origin.y > 405 * meter) >= 15
}

// From a second to a minute.
type Trip = Int where 20 <= it <= 1200

test "however fast the sun is pushed, each quarter of the lake gets its share of the cracks" (
  seed: u8,
  trip: Trip,
  thickness: Thickness,
) {
  set_time_limit(2m)
  var starter = Starter(seed, morning)
  origins = starter.cracks_in_a_sweep(5, trip, thickness)
  for band in 0..4 {
    expect origins.count(origin => origin.y / (135 * meter) == band) > origins.size / 20
  }
}

test "a cross that the listener stands on doesn't go on promising a crack" {
  var starter = Starter(1, noon)
  listener = starter.crosses(noon, 20, bystander)[0]
  for _ in 0..60_000 / inspection_interval { _ = starter.inspect(noon, 20, listener) }
  expect not starter.crosses(noon, 20, listener).has(listener)
}

test "a cross at the beam's dim edge is followed by its crack" {
  var starter = Starter(each(0..20), noon)
  crosses = starter.crosses(noon, 40, bystander)
  origins = starter.cracks_in(30, noon, 40)
  expect crosses.all(place => origins.has(place))
}

test "ice that's fired by hand starts afresh, just as if the sun had fired it" {
  var by_sun = Starter(1, noon)
  while by_sun.pick(by_sun.overstrained(), noon, bystander) is none { _ = by_sun.warm(noon, 20) }
  var by_hand = copy by_sun
  origin = by_sun.fire(noon, bystander) else panic("a seam was ready")
  expect by_hand.fire_by_hand(origin, noon, 20, bystander) and by_hand.seams == by_sun.seams
}

test "a shot neither waits for the starter to reload, nor makes the starter wait" {
  var starter = Starter(1, noon)
  starter.reload_left = each(0, 3, reload_time)
  left = starter.reload_left
  cross = starter.crosses(noon, 20, bystander)[0]
  expect starter.fire_by_hand(cross, noon, 20, bystander) and starter.reload_left == left
}
